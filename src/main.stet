// fish-market --listen HOST:PORT [--data DIR]
//
// The server of an auction game. README.md says how to play.
import cli
import net
import system
import tasks
import server/listener
import server/saved_state
import ./door { Door, Headcount }
import ./secrecy
import ./state { database }
import ./talk
import ./timekeeper

data Options is cli.Cli {
  listen: net.Address,  // where players connect
  data: cli.File?,      // the folder that holds the games (data by default)
}

fn serve(address: net.Address) {
  has_listened = listener.serve(
    address.host,
    address.port,
    talk.options,
    port => Console.line("listening on {address.line_with_port(port)}"),
    connection => talk.handle_connection(edit connection),
    talk.send_goodbye,
    background: timekeeper.run,
  )
  if not has_listened { tasks.quit(1) }
}

fn main() {
  system.private_file_modes()  // so that this machine's other users can't read sealed orders
  options = cli.read<Options>("fish-market")
  folder: Path = options.data?.path() else "data"
  with saved_state.Store = database.open_in(folder, saved_state.Options {}), Door = Headcount() {
    database.upkeep().run(() => serve(options.listen))
  }
}
