expect cook([], :laksa) == []
expect cook([:hake, :crab], :laksa) == []
expect cook([:cod, :cod], :laksa) == [:fish_and_chips]
expect cook([:hake, :squid, :mussels], :laksa) == [:paella]

test "a speciality can be worth more than a grander menu" {
  menus = cook([:hake, :squid, :mussels], :fritto_misto)
  expect menus == [:moules, :fritto_misto]
  expect points(menus, :fritto_misto) == 17
}

test "no fish is favored by the specialities" {
  fish = each(Fish.all)
  expect specialities.count(menu => menu.needs.has(fish)) == 2
}

// The kitchen and its claims would both take such a menu to need just one lot.
test "no menu needs two lots of one fish" {
  menu = each(Menu.all)
  expect Set.of(menu.needs).size == menu.needs.size
}

// Tries each menu both ways, taking its fish out of the basket.
fn best_score(basket: [Fish], menus: [Menu], speciality: Menu) -> Int {
  menu = menus.first() else return 0
  without = best_score(basket, menus[1..], speciality)
  var left = copy basket
  for fish in menu.needs { _ = left.remove(left.find(fish) else return without) }
  bonus = if menu == speciality { 5 } else { 0 }
  max(without, menu.points + bonus + best_score(left, menus[1..], speciality))
}

// Checks this basket, and every one that adds up to `room` lots of the kinds from `first` on.
fn check_baskets(basket: [Fish], first: Int, room: Int, speciality: Menu) {
  expect points(cook(basket, speciality), speciality) == best_score(basket, Menu.all, speciality)
  if room == 0 { return }
  for kind in first..Fish.all.size {
    check_baskets(basket + [Fish.all[kind]], kind, room - 1, speciality)
  }
}

test "every basket of up to eight lots gets its best score" {
  check_baskets([], 0, 8, each(specialities))
}
