// How the house writes orders for the restaurants that no player runs. It's given only what a
// player in that seat would know.
import random { Rng }
import ./auction { Lot }
import ./fish { Fish, Price }
import ./kitchen { Menu }
import ./names { Name }
import ./orders { Condition, Order }

pub const chefs: List<Name> = ["marcel", "odile", "bruno", "yuki", "ines", "tomas"]

pub fn write_orders(lots: [Lot], speciality: Menu, purse: Size, edit rng: Rng) -> List<Order> {
  wanted = choose_fish(lots, speciality, if purse >= 48 { 4 } else { 3 }, edit rng)
  var sheet = List<Order>()
  for kind in wanted {
    scarcity = if lots.count(lot => lot.fish == kind) * Fish.all.size < lots.size { 2 } else { 0 }
    sheet.push(Order {
      fish: kind,
      limit: offer(purse / wanted.size + scarcity + rng.between(-3, 1)),
    })
  }

  // In case the plan falls through, pick up anything cheap that makes a pair with what was bought.
  for menu in kitchen.specialities {
    for (held, missing) in [(menu.needs[0], menu.needs[1]), (menu.needs[1], menu.needs[0])] {
      if not wanted.has(held) or wanted.has(missing) or sheet.size >= orders.max_orders { continue }
      conditions: List<Condition> = [
        Condition { sense: :needs, count: 1, fish: held },
        Condition { sense: :forbids, count: 1, fish: missing },
      ]
      sheet.push(Order { fish: missing, limit: offer(rng.between(6, 9)), conditions })
    }
  }

  sheet
}

// The house leaves the highest prices to players who want a lot badly.
fn offer(coins: Int) -> Price { coins.clamp(1, 18) }

// Returns the fish for a few of the better menus, with enough whim that it can't be counted on.
fn choose_fish(lots: [Lot], speciality: Menu, most: Size, edit rng: Rng) -> List<Fish> {
  rated = Menu.all.map(
    menu => (menu, menu.points_for(speciality) * rng.between(70, 130) / menu.needs.size)
  )
  var wanted = List<Fish>()
  for (menu, _) in rated.sorted_by(((_, rating)) => -rating) {
    is_landed = menu.needs.all(
      kind => wanted.count(each => each == kind) < lots.count(lot => lot.fish == kind)
    )
    if is_landed and wanted.size + menu.needs.size <= most { wanted.extend(menu.needs) }
  }

  wanted
}

test "the house keeps to the same limit on orders as a player" (
  lots: List<Lot>,
  speciality: Menu,
  purse: u16,
  seed: u32,
) {
  var rng = random.new(seed)
  expect write_orders(lots, speciality, purse, edit rng).size <= orders.max_orders
}
