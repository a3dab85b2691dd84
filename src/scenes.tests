// Helpers for tests that say `with scenarios`, and run the real main on a simulated network, disk
// and clock.
import server/scenarios { write_bytes }
import ./main

pub const not_started = "no: the game hasn't started; the host can `start` it when everyone is here"

pub fn with_server(scenario: fn()) {
  scenarios.run(main.main, settings: ["--listen", "127.0.0.1:8090"], scenario)
}

// Sends a line on the named connection, which stays open, and returns what arrives.
pub fn send(connection: Str, line: Str) -> Text {
  write_bytes(connection, "{line}\n", 5s).bytes().utf8_lossy().trim_end()
}

pub fn listen(connection: Str) -> Text { write_bytes(connection, "", 1s).bytes().utf8_lossy() }

// Returns the reply to a line, without the news around it.
pub fn reply_to(connection: Str, line: Str) -> Text {
  send(connection, line).lines().filter(each => not each.starts_with("*")).join("\n")
}

// Returns the line that ends the reply, without the news or the listing around it.
pub fn ask(connection: Str, line: Str) -> Text {
  send(connection, line)
      .lines()
      .first_where(each => each.starts_with("ok") or each.starts_with("no:"))
    else ""
}

pub fn resume_line(reply: Str) -> Text {
  reply.cut_text("send: ").1 else panic("no key in the reply")
}

// Opens or joins a market, and returns the command that resumes the seat.
pub fn sit(connection: Str, line: Str) -> Text { resume_line(ask(connection, line)) }

// Starts a game between ann and bo, and returns the commands that resume their seats.
pub fn start_game(command: Str) -> (Text, Text) {
  seats = (sit("ann", "open quay ann"), sit("bo", "join quay bo"))
  expect ask("ann", command) == "ok, the game has started"
  seats
}
