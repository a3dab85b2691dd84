// What the boats land each morning.
import random { Rng }
import ./auction { Lot }
import ./fish { Fish }

// There are about three lots for each restaurant. They're dealt from a pack with a little more of
// each fish than an even share, so that some fish are scarce and none floods the market.
pub fn land_catch(restaurants: Size, edit rng: Rng) -> List<Lot> {
  size = 3 * restaurants + 2
  pack = Fish.all.flat_map(kind => List.filled(size / Fish.all.size + 1, kind))
  rng.sample(pack, size).sorted_by(kind => Int(kind)).map(kind => Lot {
    fish: kind,
    opening: 18 + rng.below(9),
    floor: 4 + rng.below(5),
    pace: 1 + rng.below(4),
  })
}

test "the catch grows with the market" (seed: u32) {
  var rng = random.new(seed)
  expect [2, 6].map(restaurants => land_catch(restaurants, edit rng).size) == [8, 20]
}
