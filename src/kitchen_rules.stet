// The kitchen's rules, for `cook` to be proved against. They share only the table of menus with it.
part of kitchen

pub spec fn is_stocked_for(basket: [Fish], menus: [Menu]) -> Bool {
  every fish: Fish {
    menus.count(menu => menu.needs.has(fish)) <= basket.count(held => held == fish)
  }
}

// Whether the basket has the fish for all these menus, and none of them is served twice.
pub spec fn can_serve(basket: [Fish], menus: [Menu]) -> Bool {
  is_stocked_for(basket, menus) and every menu: Menu { menus.count_of(menu) <= 1 }
}

pub spec fn worth(menus: [Menu], speciality: Menu) -> Int {
  menus.sum(menu => menu.points + if menu == speciality { 5 } else { 0 })
}

pub spec fn is_best_dinner(basket: [Fish], speciality: Menu, menus: [Menu]) -> Bool {
  can_serve(basket, menus) and every other: List<Menu> {
    if can_serve(basket, other) { worth(other, speciality) <= worth(menus, speciality) }
  }
}

// ## Why the search misses nothing

// Whether the plan has only the table's first `count` menus, and none twice.
spec fn is_choice_among(plan: [Menu], count: Int) -> Bool {
  every menu: Menu {
    plan.count_of(menu) <= if Int(menu) < count { 1 } else { 0 }
  }
}

// Those of the table's first `count` menus that are `chosen`.
spec fn in_table_order(chosen: [Menu], count: Int) -> [Menu] {
  if count <= 0 { return [] }
  earlier = in_table_order(chosen, count - 1)
  if Menu.all.get(count - 1) is some(menu) and chosen.has(menu) {
    earlier + [menu]
  } else {
    earlier
  }
}

spec fn has_every_choice(plans: [List<Menu>], basket: [Fish], count: Int) -> Bool {
  every chosen: List<Menu> {
    if is_stocked_for(basket, in_table_order(chosen, count)) {
      any plan in plans { plan == in_table_order(chosen, count) }
    }
  }
}

proof fn one_more_menu(before: [List<Menu>], after: [List<Menu>], basket: [Fish], at: Int) {
  require 0 <= at < Menu.all.size and has_every_choice(before, basket, at)
  require every plan in before {
    any kept in after { kept == plan }
  }

  require every plan in before {
    if is_stocked_for(basket, plan + [Menu.all[at]]) {
      any added in after { added == plan + [Menu.all[at]] }
    }
  }

  claim has_every_choice(after, basket, at + 1)
}

proof fn table_order_keeps_the_menus(chosen: [Menu], count: Int, menu: Menu) {
  claim in_table_order(chosen, count).count_of(menu)
    == if chosen.has(menu) and Int(menu) < count { 1 } else { 0 }
}

proof fn order_is_ignored(a: [Menu], b: [Menu], basket: [Fish], speciality: Menu) {
  require is_permutation(a, b)
  claim worth(a, speciality) == worth(b, speciality)
  claim if is_stocked_for(basket, a) { is_stocked_for(basket, b) }
}

proof fn plans_cover_every_dinner(plans: [List<Menu>], basket: [Fish], speciality: Menu) {
  require has_every_choice(plans, basket, Menu.all.size)
  claim every chosen: List<Menu> {
    if can_serve(basket, chosen) {
      any plan in plans { worth(plan, speciality) == worth(chosen, speciality) }
    }
  } by {
    prove every menu: Menu {
      in_table_order(chosen, Menu.all.size).count_of(menu) == chosen.count_of(menu)
    } by {
      table_order_keeps_the_menus(chosen, Menu.all.size, menu)
    }

    order_is_ignored(chosen, in_table_order(chosen, Menu.all.size), basket, speciality)
  }
}
