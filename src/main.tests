// Races and failures, in the real main on a simulated network, disk and clock. A command's plain
// replies are tested with its feature, as README.md lists.
import server/scenarios {
  close, kill, move_clock, power_loss, send_sigterm, set_disk_fault, start, wait, write_bytes,
}
import ./scenes { ask, listen, reply_to, resume_line, send, sit, start_game, with_server }

with scenarios

// ## Races for a seat

test "of many who join at once, only five get a seat, and only one gets each name" {
  with_server(() => {
    _ = sit("ann", "open quay ann")
    simulate(only: [], () => {
      twins = tasks.map_index(2, i => ask("twin-{i}", "join quay twin"))
      expect twins.count(reply => reply.starts_with("ok")) == 1
      others = tasks.map_index(6, i => ask("guest-{i}", "join quay guest-{i}"))
      expect others.count(reply => reply.starts_with("ok")) == 4
    })

    expect send("ann", "markets").contains("No market is waiting")
  })
}

test "a guest who races the host's leaving starts the game only once the host has gone" {
  with_server(() => {
    _ = sit("ann", "open quay ann")
    for name in ["bo", "cy"] { _ = sit(name, "join quay {name}") }
    lines = [("ann", "leave"), ("bo", "start"), ("cy", "start")]
    replies = simulate(only: [], () => tasks.map(lines, ((name, line)) => ask(name, line)))
    expect replies[0].starts_with("ok") and replies[2].starts_with("no:")
    expect not reply_to("bo", "scores").contains("ann")
  })
}

// ## Races between guesses at a password

const too_many_guesses = "no: too many wrong passwords; try again later"

test "of 60 wrong guesses at once, 20 are tried, and then even the right word is refused" {
  with_server(() => {
    ann = sit("ann", "open quay ann password zebra")
    _ = sit("di", "open pier di")
    replies = tasks.map_index(60, i => ask("eve-{i}", "join quay eve password guess-{i}"))
    expect replies.count(reply => reply == "no: that isn't the password") == 20
    expect replies.count(reply => reply == too_many_guesses) == 40
    for name in ["eve", "9eve"] {
      reply = write_bytes(name, "join quay {name} password zebra\n", 1s)
      expect reply.bytes().ends_with("\n{too_many_guesses}\n") and reply.is_closed()
    }

    expect ask("phone", ann) == "ok, welcome back, ann"
    expect ask("phone", "join quay eve") == "no: that market needs a password"
    expect ask("phone", "join pier eve password zebra").starts_with("ok, you have a seat")
    wait(3m)
    expect ask("bo", "join quay bo password zebra").starts_with("ok, you have a seat")
  })
}

test "guesses that are sent while the market is still being saved are limited too" {
  with_server(() => {
    set_disk_fault(:slow(2s))
    _ = write_bytes("ann", "open quay ann password zebra\n", 100ms)
    _ = tasks.map_index(30, i => write_bytes("eve-{i}", "join quay eve password no-{i}\n", 100ms))
    set_disk_fault(:ok)
    wait(10s)
    early = List.filled_by(30, i => listen("eve-{i}"))
    late = List.filled_by(30, i => ask("late-{i}", "join quay eve password no"))
    expect (early + late).count(reply => reply.contains("that isn't the password")) == 20
  })
}

test "a join that arrives while a market with a password is being saved finds no market" {
  with_server(() => {
    set_disk_fault(:slow(2s))
    _ = write_bytes("ann", "open quay ann password zebra\n", 100ms)
    _ = write_bytes("bo", "join quay bo{each("", " password no", " password zebra")}\n", 100ms)
    set_disk_fault(:ok)
    wait(10s)
    expect listen("bo") == "no: there's no market with that name\n"
    expect ask("bo", "join quay bo password zebra").starts_with("ok, you have a seat")
  })
}

test "friends with the right word all get in at once, though their address has one guess left" {
  with_server(() => {
    _ = sit("ann", "open quay ann password zebra")
    for i in 0..19 { _ = ask("eve-{i}", "join quay eve password no") }
    set_disk_fault(:slow(1s))
    _ = tasks.map_index(5, i => write_bytes("bo-{i}", "join quay bo-{i} password zebra\n", 100ms))
    set_disk_fault(:ok)
    wait(10s)
    for i in 0..5 { expect listen("bo-{i}").starts_with("ok, you have a seat") }
  })
}

// ## Races with the dawn

test "when everyone seals at once, one auction is held" {
  with_server(() => {
    _ = start_game("start")
    for name in ["ann", "bo"] { _ = send(name, "buy cod at 12") }
    replies = simulate(only: [], () => tasks.map(["ann", "bo"], name => ask(name, "seal")))
    expect replies == ["ok, sealed", "ok, sealed"]
    expect send("ann", "board").contains("Morning 2 of 5")
  })
}

test "a seal that races the deadline doesn't bring a second dawn" {
  with_server(() => {
    _ = start_game("start 3 1")
    _ = send("ann", "pass")
    _ = send("bo", "buy cod at 12")
    simulate(only: [], () => {
      move_clock(1m)
      wait(each(0ms, 500ms, 2s))
      _ = send("bo", "seal")
      wait(3s)
    })

    expect reply_to("bo", "board").starts_with("Morning 2 of 3.")
  })
}

test "an order that just beats the dawn is confirmed, even on the last morning" {
  with_server(() => {
    _ = start_game("start {each(1, 2)} 1")
    _ = send("ann", "buy hake at 3")
    wait(57s)
    set_disk_fault(:slow(4s))

    // While the first line is being saved, the second and the dawn queue up and are saved together.
    (line, sheet) = each(
      ("buy cod at 3", "  1. buy hake at 3\n  2. buy cod at 3\n"),
      ("cancel 1", "You have written no orders.\n"),
    )
    _ = write_bytes("bo", "buy sole at 3\n", 100ms)
    _ = write_bytes("ann", "{line}\n", 100ms)
    wait(20s)
    heard = listen("ann")
    expect heard.starts_with("{sheet}ok\n* The sales of morning 1:")
    expect heard.contains("2. buy cod at 3: ") or heard.contains("*   no orders")
  })
}

test "a new price that just beats the dawn is confirmed, and is the one that the runner follows" {
  with_server(() => {
    _ = start_game("start {each(1, 2)} 1")
    _ = send("ann", "buy hake at 3")
    wait(57s)
    set_disk_fault(:slow(4s))
    _ = write_bytes("bo", "buy sole at 3\n", 100ms)
    _ = write_bytes("ann", "change 1 at 2\n", 100ms)
    wait(20s)
    heard = listen("ann")
    expect heard.starts_with("  1. buy hake at 2\nok\n* The sales of morning 1:")
    expect heard.contains("1. buy hake at 2: ")
  })
}

test "a pass that just misses the dawn doesn't waste the next morning" {
  with_server(() => {
    _ = start_game("start 3 1")
    set_disk_fault(:slow(4s))
    move_clock(1m)
    wait(2s)

    // The dawn is still being saved, so nobody has been told of it.
    expect write_bytes("ann", "pass\n", 100ms).bytes().is_empty()
    set_disk_fault(:ok)
    wait(10s)
    heard = listen("ann")
    expect heard.starts_with("no: a new morning has just begun")
    expect heard.contains("* Morning 2 of 3.")
    expect ask("ann", "buy cod at 12") == "ok"
  })
}

test "a pass for morning 1 that races its deadline leaves morning 2 open" {
  with_server(() => {
    _ = start_game("start 3 1")
    simulate(only: [], () => {
      move_clock(1m)
      wait(each(0ms, 500ms, 2s))
      expect ask("ann", "pass 1") is "ok, your runner stays in bed" | "no: that isn't this morning"
      wait(3s)
    })

    expect reply_to("ann", "board").starts_with("Morning 2 of 3.")
    expect ask("ann", "buy cod at 12") == "ok"
  })
}

// ## Failures

test "a market's name stays taken after a power failure" {
  with_server(() => {
    expect send("ann", "open quay ann").contains("ok, you have a seat")
    power_loss()
    start([])
    expect send("bo", "open quay bo").ends_with("no: there's already a market with that name")
  })
}

// This runs many times, with a crash, a power loss, a full disk or a failed sync at each step.
test "whatever fails, confirmed orders are kept, and a dawn happens once or not at all" {
  with_server(() => {
    (ann, bo) = start_game("start")
    _ = send("ann", "buy cod at 12\nbuy hake at 12\nbuy sole at 12\nseal")
    expect ask("bo", "buy crab at 12") == "ok"
    heard = simulate(() => send("bo", "seal"))

    wait(10s)  // A save can outlast the connection that asked for it.
    _ = send("bo again", bo)
    _ = send("ann again", ann)
    if ask("bo again", "sales") == "ok" {
      expect reply_to("ann again", "board").starts_with("Morning 2 of 5.")
      expect reply_to("ann again", "basket").contains("3. buy sole at 12: ")

      // A result that was announced is never drawn again.
      if heard.contains("* Morning 2") {
        expect reply_to("bo again", "board").lines()[..10].all(line => heard.contains(line))
      }
    } else {
      expect not heard.contains("ok, sealed")
      expect reply_to("bo again", "orders") == "  1. buy crab at 12\nok"
      expect ask("ann again", "cancel 1") == "no: your orders are sealed, and the runner has left"
    }
  })
}

test "a seal that outlasts its connection brings one dawn, and the next connection hears of it" {
  with_server(() => {
    (_, bo) = start_game("start")
    _ = send("ann", "pass")
    set_disk_fault(:slow(2s))
    _ = write_bytes("bo", "pass\n", 100ms)
    close("bo")
    expect send("bo again", bo).contains("* Morning 1 of 5.")

    set_disk_fault(:ok)
    wait(10s)
    expect listen("bo again").count("* The sales of morning") == 1
    expect reply_to("bo again", "board").starts_with("Morning 2 of 5.")
  })
}

test "whatever fails at the deadline, it brings one dawn, on the confirmed orders" {
  with_server(() => {
    (ann, _) = start_game("start 3 60")
    expect ask("ann", "buy cod at 12") == "ok"
    simulate(() => {
      move_clock(1h)
      wait(2s)
    })

    wait(15s)
    _ = send("ann again", ann)
    expect reply_to("ann again", "board").starts_with("Morning 2 of 3.")
    expect reply_to("ann again", "basket").contains("1. buy cod at 12: ")
  })
}

test "whatever fails, a player who asks for a seat is told that there's none, or given its key" {
  with_server(() => {
    _ = sit("ann", "open quay ann")
    line = each("open pier bo", "join quay bo")
    reply = simulate(() => ask("bo", line))
    has_seat = send("cy", "markets").contains("bo\n")
    if reply == "no: the server couldn't save that; try again" {
      expect not has_seat
    } else if not reply.is_empty() {
      expect (ask("bo again", resume_line(reply)) == "ok, welcome back, bo") == has_seat
      expect has_seat or not reply.starts_with("ok")
    }
  })
}

test "a player whose seat may not have been saved is given the key to check it" {
  with_server(() => {
    _ = sit("ann", "open quay ann")
    set_disk_fault(:error)
    reply = ask("bo", "join quay bo")
    expect reply.starts_with("no: that may not have been saved")

    // This disk lets the store take the write back. One that didn't would keep the seat.
    set_disk_fault(:ok)
    expect ask("bo again", resume_line(reply)) == "no: that key opens no seat at that market"
  })
}

test "a key doesn't wait for the lines that were pasted after it" {
  with_server(() => {
    _ = sit("ann", "open quay ann")
    set_disk_fault(:slow(2s))
    _ = write_bytes("bo", "open pier bo\nrival\nrival\nstart\n", 100ms)
    wait(3s)
    heard = listen("bo")

    set_disk_fault(:ok)
    kill()
    start([])
    expect send("cy", "markets").contains("pier    bo")
    expect ask("bo again", resume_line(heard).lines()[0]) == "ok, welcome back, bo"
  })
}

test "a dawn that can't be saved isn't announced, and comes once the disk works" {
  with_server(() => {
    _ = start_game("start 3 1")
    _ = listen("bo")
    set_disk_fault(:full)
    expect ask("ann", "buy cod at 12") == "no: the server couldn't save that; try again"
    wait(90s)
    expect listen("bo") == ""

    set_disk_fault(:ok)
    wait(15s)
    expect listen("bo").count("* The sales of morning") == 1
  })
}

test "a shutdown doesn't wait for seated players, and their deadline outlives it" {
  with_server(() => {
    (ann, _) = start_game("start 3 1")
    send_sigterm()
    expect listen("ann") == "* The server is stopping. Your game is saved.\n"
    start([])
    wait(1m)
    expect send("phone", ann).contains("* Morning 2 of 3.")
  })
}
