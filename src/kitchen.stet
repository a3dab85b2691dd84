// The menus, and what a basket of fish is worth.
part kitchen_rules

import ./fish { Fish }

pub const speciality_bonus = 5

// A menu takes one lot of each fish that it needs, and a restaurant can serve it once a day.
pub table Menu   | title: Str       | needs: List<Fish>               | points: Int {
  fish_and_chips | "fish and chips" | [:cod]                          | 3
  calamari       | "calamari"       | [:squid]                        | 3
  moules         | "moules frites"  | [:mussels]                      | 3
  fish_pie       | "fish pie"       | [:cod, :hake]                   | 9
  fritto_misto   | "fritto misto"   | [:hake, :squid]                 | 9
  laksa          | "laksa"          | [:squid, :crab]                 | 9
  bisque         | "bisque"         | [:crab, :mussels]               | 9
  sole_normande  | "sole normande"  | [:sole, :mussels]               | 9
  goujons        | "goujons"        | [:cod, :sole]                   | 9
  paella         | "paella"         | [:hake, :squid, :mussels]       | 15
  chowder        | "chowder"        | [:cod, :sole, :crab]            | 15
  bouillabaisse  | "bouillabaisse"  | [:hake, :sole, :crab, :mussels] | 22
}

// Every fish is in exactly two of these, so no speciality is easier to shop for than another.
pub const specialities: List<Menu> = Menu.all.filter(menu => menu.needs.size == 2)

pub fn Menu.points_for(self, speciality: Menu) -> Int {
  if self == speciality { @points + speciality_bonus } else { @points }
}

pub fn points(menus: [Menu], speciality: Menu) -> Int {
  claim result == worth(menus, speciality)

  menus.sum(menu => menu.points_for(speciality))
}

fn has_enough(basket: [Fish], menus: [Menu]) -> Bool {
  claim result == is_stocked_for(basket, menus)

  prove every fish: Fish { Fish.all[Int(fish)] == fish }
  Fish.all.all(
    fish => menus.count(menu => menu.needs.has(fish)) <= basket.count(held => held == fish)
  )
}

// Returns the menus that score most, of those that the basket can make together.
pub fn cook(basket: [Fish], speciality: Menu) -> List<Menu> {
  // No fish is cooked twice, or cooked without having been bought.
  claim every fish: Fish {
    result.count(menu => menu.needs.has(fish)) <= basket.count(held => held == fish)
  }

  // No menu is served twice, and no other choice of menus would score more.
  claim is_best_dinner(basket, speciality, result)
  claim never panics

  var plans: List<List<Menu>> = [[]]
  for at, menu in Menu.all {
    invariant every plan in plans { has_enough(basket, plan) }
    invariant every plan in plans { is_choice_among(plan, at) and plan.size <= at }
    invariant 1 <= plans.size <= 1 << at
    invariant has_every_choice(plans, basket, at)

    spec before = plans
    plans.append(plans.map(plan => plan + [menu]).filter(plan => has_enough(basket, plan)))
    proof one_more_menu(before, plans, basket, at)
  }

  proof plans_cover_every_dinner(plans, basket, speciality)

  plans.max_by(plan => points(plan, speciality)) else panic("cooking nothing is always a plan")
}

pub data Dinner { menus: List<Menu>, points: Int }

pub fn Dinner.new(basket: [Fish], speciality: Menu) -> Dinner {
  claim is_best_dinner(basket, speciality, result.menus)
  claim result.points == worth(result.menus, speciality)

  menus = cook(basket, speciality)
  Dinner { menus, points: points(menus, speciality) }
}
