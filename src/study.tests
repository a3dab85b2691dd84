import server/scenarios
import ./helpers { ann_and_bo, key, loaded_dice, midnight }
import ./market { Length, Market }
import ./scenes { ask, reply_to, send, sit, start_game, with_server }
import ./views

// ## Prices

test "half the prices reach down to the middle one, and fewer than half are below it" (
  paid: List<Price>,
) {
  spread = spread_of(paid) else {
    expect paid.is_empty()
    return
  }

  expect paid.min() == spread.lowest and paid.max() == spread.highest
  expect 2 * paid.count(price => price <= spread.middle) >= paid.size
  expect 2 * paid.count(price => price < spread.middle) < paid.size
}

test "`prices` has a row for each fish, over all past mornings" {
  expect views.prices(ann_and_bo(1)) == """
      fish     landed  sold  lowest  middle  highest
      cod           2     2      11      11       12
      hake          2     1      14      14       14
      sole          1     1       9       9        9
      squid         2     1       7       7        7
      crab          1     0       -       -        -
      mussels       0     0       -       -        -

    """
  expect views.prices(ann_and_bo(2)) == """
      fish     landed  sold  lowest  middle  highest
      cod           3     3      11      12       15
      hake          4     3       8      10       14
      sole          1     1       9       9        9
      squid         4     3       6       7       13
      crab          2     1      12      12       12
      mussels       2     1      10      10       10

    """
}

// ## One restaurant

test "`study` shows what a restaurant has paid, and narrows its speciality down" {
  expect views.study_of(ann_and_bo(1), key(0), "bo")
    .ends_with("could be: fritto misto, laksa, bisque, sole normande.\n")
  expect views.study_of(ann_and_bo(2), key(0), "bo") == """
    What bo has paid, oldest first:
      cod      11
      hake     14, 10
      sole     -
      squid    13
      crab     12
      mussels  10
    Its speciality could be: fritto misto, bisque.

    """
}

test "studying my own restaurant lists just my speciality" {
  game = ann_and_bo(each(1, 2))
  expect views.study_of(game, key(0), "ann").ends_with("could be: goujons.\n")
  expect views.study_of(game, key(1), "bo").ends_with("could be: bisque.\n")
}

test "a speciality isn't ruled out because it would have made a better dinner" {
  // With laksa as a speciality, hake, squid and crab would have made laksa.
  served = [Dinner([:hake, :squid, :crab], :goujons)]
  expect served[0].menus == [:fritto_misto]
  expect possible_specialities(served, :bisque) == [:fish_pie, :laksa, :sole_normande, :goujons]
}

test "however a game goes, a rival's true speciality is never ruled out" (seed: u32) {
  var dice = loaded_dice(seed), game = Market("ann", key(0), midnight)
  for _ in 0..5 { game.add_rival(key(0)) }
  game.start(key(0), Length { mornings: 3 }, midnight, edit dice)
  for _ in 0..3 {
    game.pass(key(0), none, midnight, edit dice)
    for at, papers in market.all_papers(game) {
      expect views.study_of(game, key(0), game.seats[at].name).contains(papers.speciality.title)
    }
  }
}

// ## When there's something to study

test "there's nothing to study before the first dawn" with scenarios {
  with_server(() => {
    _ = sit("cy", "open pier cy")
    _ = start_game("start")
    for line in ["prices", "study nobody", "study ann", "study 9"] {
      for name in ["cy", "ann"] {
        expect ask(name, line) == "no: there are no sales to study yet"
      }
    }
  })
}

test "a game in which everyone passes can be studied, even once it's over" with scenarios {
  with_server(() => {
    _ = start_game("start 2")
    for name in ["ann", "bo"] { _ = send(name, "pass") }
    expect reply_to("ann", "forecast")
      == "against morning 1: 0 points, spending 0\nYou would average 0.0 points.\nok"

    for name in ["ann", "bo"] { _ = send(name, "pass") }
    for line in ["forecast", "rehearse against 1"] {
      expect ask("ann", line) == "no: the game is over; see `scores`"
    }

    rows = reply_to("ann", "prices").lines()[1..7].map(row => row.words().map(word => "{word}"))
    expect rows.sum(row => row[1].to_int() else panic("a count")) == 16
    expect rows.all(row => row[2..].join(" ") == "0 - - -")

    menus = reply_to("ann", "menus").lines().map(line => "{line}")
    others =
      menus.filter(line => line.ends_with(" 9")).map(line => "{line.trim().cut_text("  ").0}")
    expect others.size == 5
    expect reply_to("ann", "study Bo").ends_with("could be: {others.join(", ")}.\nok")
    for name in ["cy", "9"] {
      expect ask("ann", "study {name}") == "no: nobody here has that name"
    }
  })
}

test "a restaurant can be studied after its owner leaves, and its name can't pass for `ok`"
    with scenarios {
  with_server(() => {
    _ = sit("ann", "open quay ann")
    _ = sit("bo", "join quay okra")
    _ = send("ann", "start\npass")
    _ = send("bo", "leave")
    expect ask("ann", "study okra") == "ok"
  })
}
