// Handles one connection: it reads each line, and sends the replies and the news.
import error
import net
import server/listener
import ./commands { Session, UnsureSeat }
import ./door { Door }
import ./protocol { Misworded }
import ./refusal { Refusal }
import ./state { database }
import ./texts

const max_line_size = 512

pub const options: listener.Options = listener.Options {
  idle_timeout: 5m,
  request_read_timeout: 5m,
  shutdown_timeout: 4s,
  files_per_connection: 0,
  memory_per_connection: 80 << 10,  // It takes about 64 KB to follow the largest game.
  // So that a request gets its refusal. Its first line isn't a command, so no more of it is read.
  http: true,
}

pub data Reply { text: Text, is_last: Bool = false }

pub fn handle_connection(edit connection: listener.Connection) {
  _place = Door.enter(connection.source()) else fail listener.EndReason.full
  var session = Session(connection.source()), is_first_line = true
  connection.send("{texts.greeting}\n")
  loop {
    connection.send(session.take_news())
    watch = database.watch(state => session.has_news(state)) catch _ {
      fail listener.EndReason.aborted
    }

    // A seated player may only listen for a long time. TCP keepalive drops a dead one.
    connection.idle_timeout = if session.is_seated() { forever } else { options.idle_timeout }
    connection.mark_idle()  // A shutdown doesn't wait for a connection that is between requests.
    line = connection.read_line_or(max_line_size, watch.key, () => watch.is_due()) else continue
    if protocol.is_blank(line) { continue }

    reply = respond(edit session, line, is_first_line)
    connection.send("{reply.text}\n")
    connection.flush()  // Otherwise it would wait for any later lines to be saved.
    if reply.is_last { return }
    is_first_line = false
  }
}

pub fn respond(edit session: Session, line: [u8], is_first_line: Bool) -> Reply {
  {
    command = protocol.parse(line)
    Reply { text: session.run(command), is_last: command is :quit }
  } catch e {
    match e {
      Refusal(reason) => {
        // People mistype, so only a first line shows that the client speaks some other protocol.
        is_stranger = is_first_line and reason is :unknown_command
        is_wrong_guess = reason is :wrong_key | :wrong_password | :too_many_guesses
        Reply { text: "no: {reason.message}", is_last: is_stranger or is_wrong_guess }
      }
      Misworded(misworded) => Reply { text: "no: the form is `{misworded.form}`" }
      error.Error(failure) => {
        Log.line("can't save a change: {failure}")
        if failure.had_no_effect() {
          return Reply { text: "no: the server couldn't save that; try again" }
        }

        Reply { text: "no: that may not have been saved; resume and check", is_last: true }
      }
      UnsureSeat(seat) => {
        Log.line("can't save a seat: {seat.cause}")
        text =
          "no: that may not have been saved; to check, connect again and send: {seat.resume_line}"
        Reply { text, is_last: true }
      }
    }
  }
}

pub fn send_goodbye(socket: net.Conn, reason: listener.EndReason) {
  match reason {
    :full => _ = Net.write(socket, "* The server is full. Try again later.\n")
    :idle => _ = Net.write(socket, "* You've been quiet for a while. Goodbye.\n")
    :draining => _ = Net.write(socket, "* The server is stopping. Your game is saved.\n")
    :too_long => _ = Net.write(socket, "no: that line is too long\n")
    :stopped(_) | :closed | :aborted => {}
  }
}
