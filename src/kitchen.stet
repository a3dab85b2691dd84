// The menus, and what a basket of fish is worth.
import ./fish { Fish }

pub const speciality_bonus = 5

// A menu takes one lot of each fish that it needs, and a restaurant can serve it once a day.
pub table Menu   | title: Str       | needs: List<Fish>               | points: Int {
  fish_and_chips | "fish and chips" | [:cod]                          | 3
  calamari       | "calamari"       | [:squid]                        | 3
  moules         | "moules frites"  | [:mussels]                      | 3
  fish_pie       | "fish pie"       | [:cod, :hake]                   | 9
  fritto_misto   | "fritto misto"   | [:hake, :squid]                 | 9
  laksa          | "laksa"          | [:squid, :crab]                 | 9
  bisque         | "bisque"         | [:crab, :mussels]               | 9
  sole_normande  | "sole normande"  | [:sole, :mussels]               | 9
  goujons        | "goujons"        | [:cod, :sole]                   | 9
  paella         | "paella"         | [:hake, :squid, :mussels]       | 15
  chowder        | "chowder"        | [:cod, :sole, :crab]            | 15
  bouillabaisse  | "bouillabaisse"  | [:hake, :sole, :crab, :mussels] | 22
}

// Every fish is in exactly two of these, so no speciality is easier to shop for than another.
pub const specialities: List<Menu> = Menu.all.filter(menu => menu.needs.size == 2)

pub fn Menu.points_for(self, speciality: Menu) -> Int {
  if self == speciality { @points + speciality_bonus } else { @points }
}

pub fn points(menus: [Menu], speciality: Menu) -> Int {
  menus.sum(menu => menu.points_for(speciality))
}

fn has_enough(basket: [Fish], menus: [Menu]) -> Bool {
  Fish.all.all(
    fish => menus.count(menu => menu.needs.has(fish)) <= basket.count(held => held == fish)
  )
}

// Returns the menus that score most, of those that the basket can make together.
pub fn cook(basket: [Fish], speciality: Menu) -> List<Menu> {
  // No fish is cooked twice, or cooked without having been bought.
  claim every fish: Fish {
    result.count(menu => menu.needs.has(fish)) <= basket.count(held => held == fish)
  }

  var plans: List<List<Menu>> = [[]]
  for menu in Menu.all {
    invariant every plan in plans { has_enough(basket, plan) }

    plans.append(plans.map(plan => plan + [menu]).filter(plan => has_enough(basket, plan)))
  }

  plans.max_by(plan => points(plan, speciality)) else panic("cooking nothing is always a plan")
}

pub data Dinner { menus: List<Menu>, points: Int }

pub fn Dinner.new(basket: [Fish], speciality: Menu) -> Dinner {
  menus = cook(basket, speciality)
  Dinner { menus, points: points(menus, speciality) }
}
