// What the boats land each morning.
import random { Rng }
import ./auction { Lot }
import ./fish { Fish }

// There are about three lots for each restaurant. They're dealt from a pack with a little more of
// each fish than an even share, so that some fish are scarce and none floods the market.
pub fn land_catch(restaurants: Size, edit rng: Rng) -> List<Lot> {
  size = 3 * restaurants + 2
  pack = Fish.all.flat_map(kind => List.filled(size / Fish.all.size + 1, kind))
  rng.sample(pack, size).sorted_by(kind => Int(kind)).map(kind => Lot {
    fish: kind,
    opening: 18 + rng.below(9),
    floor: 4 + rng.below(5),
    pace: 1 + rng.below(4),
  })
}

test "the catch grows with the market" (seed: u32) {
  var rng = random.new(seed)
  expect [2, 6].map(restaurants => land_catch(restaurants, edit rng).size) == [8, 20]
}

test "lots open at 18 to 26, have floors of 4 to 8, and drop every 1 to 4 ticks" {
  var rng = random.new(1)
  lots = List.filled_by(20, _ => land_catch(6, edit rng)).join([])
  expect Set.of(lots.map(lot => Int(lot.opening))) == Set.of([18, 19, 20, 21, 22, 23, 24, 25, 26])
  expect Set.of(lots.map(lot => Int(lot.floor))) == Set.of([4, 5, 6, 7, 8])
  expect Set.of(lots.map(lot => Int(lot.pace))) == Set.of([1, 2, 3, 4])
}
