// Writing, canceling and changing orders. How an order is worded is tested in orders.tests.
import server/saved_state
import server/scenarios { kill, start }
import ./scenes { ask, reply_to, send, start_game, with_server }
import ./sessions { owner_who_is, say, Situation }
import ./state { database }

test "orders are read back as the runner understands them" with scenarios {
  with_server(() => {
    _ = start_game("start")
    expect reply_to("ann", "buy cod at twelve, unless we already have hake")
      == "  1. buy cod at 12 unless we have hake\nok"
    expect ask("ann", "buy cod at 0") == "no: a price is a whole number from 1 to 99"
    _ = send("ann", "buy hake at 3")
    expect send("ann", "cancel 1") == "  1. buy hake at 3\nok"
    expect send("ann", "rehearse").contains("You would cook nothing, for 0 points.")
    expect send("bo", "orders").ends_with("You have written no orders.\nok")
  })
}

test "a changed price survives a crash, and can't be changed once it's sealed" with scenarios {
  with_server(() => {
    (ann, _) = start_game("start")
    expect ask("ann", "change 1") == "no: the form is `change NUMBER at PRICE`"
    _ = send("ann", "buy crab at 9 unless we have cod")
    sheet = "  1. buy crab at 14 unless we have cod\nok"
    expect reply_to("ann", "change 1 at 14") == sheet

    kill()
    start([])
    _ = send("ann again", ann)
    expect reply_to("ann again", "orders") == sheet
    expect ask("ann again", "seal") == "ok, sealed"
    expect ask("ann again", "change 1 at 9")
      == "no: your orders are sealed, and the runner has left"
  })
}

test "`change` refuses a bad price first, and otherwise just what `cancel` does" with sessions {
  with saved_state.Store = database.open_in("data") {
    var session = owner_who_is(each(Situation.all))
    for number in ["-1", "0", "3", "first", "99999999999999999999", "two", "1"] {
      for price in ["0", "100", "cheap"] {
        expect say(edit session, "change {number} at {price}").text
          == "no: a price is a whole number from 1 to 99"
      }

      changed = say(edit session, "change {number} at 99")
      canceled = say(edit session, "cancel {number}")
      if canceled.text.starts_with("no:") {
        expect changed == canceled
      } else {
        expect changed.text.ends_with(" at 99\nok")
      }
    }
  }
}
