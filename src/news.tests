// What a seated player is told without asking.
import server/scenarios
import ./scenes { listen, send, sit, start_game, with_server }

test "players hear of each arrival, seal and dawn without asking" with scenarios {
  with_server(() => {
    _ = sit("ann", "open quay ann")
    _ = sit("bo", "join quay bo")
    expect listen("ann") == "* Seated so far: ann, bo. The host is ann, who can `start`.\n"
    _ = send("ann", "start 1")
    expect listen("bo").starts_with("* Morning 1 of 1.")

    _ = send("bo", "buy cod at 3")
    expect listen("ann") == ""
    _ = send("bo", "seal")
    expect listen("ann") == "* Still writing: ann.\n"

    _ = send("ann", "buy hake at 2")
    expect not send("ann", "seal").contains("cod at 3")
    dawn = listen("bo")
    expect dawn.contains("* The sales of morning 1:") and dawn.contains("* The game is over.")
    expect dawn.contains("1. buy cod at 3: ") and not dawn.contains("hake at 2")
  })
}

test "a player who comes back hears of the latest morning" with scenarios {
  with_server(() => {
    (ann, _) = start_game("start")
    for _ in 0..2 {
      for name in ["ann", "bo"] { _ = send(name, "buy cod at 3\nseal") }
    }

    heard = send("phone", ann)
    expect heard.contains("sales of morning 2") and not heard.contains("sales of morning 1")
    expect heard.contains("* Morning 3 of 5.")
  })
}

test "a player who comes back is sent the board, and then who is still writing" with scenarios {
  with_server(() => {
    (ann, _) = start_game("start 1")
    _ = send("bo", "pass")
    news = send("phone", ann).cut_text("ok, welcome back, ann\n").1 else panic("she has a seat")
    expect news.starts_with("* Morning 1 of 1. The boats have landed:\n")
    expect news.lines().all(line => line.starts_with("* "))
    expect news.lines().reversed()[1].starts_with("* Dawn comes when everyone has sealed")
    expect news.ends_with("\n* Still writing: ann.")
  })
}
