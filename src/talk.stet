// Handles one connection. A change gets its reply only once it's on disk.
import error
import net
import server/listener
import server/rules
import ./market { Market }
import ./names
import ./protocol
import ./refusal { Refusal }
import ./state { database }

const max_line_size = 512

pub const options: listener.Options = listener.Options {
  idle_timeout: 5m,
  request_read_timeout: 5m,
  shutdown_timeout: 4s,
  files_per_connection: 0,
}

pub fn handle_connection(edit connection: listener.Connection) {
  loop {
    connection.mark_idle()  // A shutdown doesn't wait for a connection that is between requests.
    line = connection.read_line(max_line_size)
    reply = respond(protocol.parse(line)) catch e {
      match e {
        Refusal(reason) => "no: {reason.message}"
        error.Error(failure) => {
          Log.line("can't save a change: {failure}")
          return connection.send("no: the server couldn't save that\n")
        }
      }
    }

    connection.send("{reply}\n")
  }
}

fn respond(command: protocol.Command) -> Text {
  match command {
    :open(market, restaurant) => {
      key = names.new_key()
      opened = Market(restaurant, names.hash_key(key))
      database.change(rules.no_caller(), (state, _) => state.open(market, opened))
      "ok, your key is {key}"
    }
  }
}

pub fn send_goodbye(socket: net.Conn, reason: listener.EndReason) {
  match reason {
    :full => _ = Net.write(socket, "* The server is full. Try again later.\n")
    :idle => _ = Net.write(socket, "* You've been quiet for a while. Goodbye.\n")
    :draining => _ = Net.write(socket, "* The server is stopping. Your game is saved.\n")
    :too_long => _ = Net.write(socket, "no: that line is too long\n")
    :stopped(_) | :closed | :aborted => {}
  }
}
