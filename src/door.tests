import tasks
import server/scenarios { close, wait, write_bytes }
import ./scenes { ask, listen, send, sit, with_server }

const full = "* The server is full. Try again later.\n"

type Ending = quit | hang_up | wrong_key | too_long
type Traffic = connect | resume | end(Ending)

fn end_connection(name: Str, ending: Ending) {
  match ending {
    :quit => _ = send(name, "quit")
    :hang_up => {}
    :wrong_key => _ = send(name, "resume quay 1")
    :too_long => _ = send(name, "a".repeat(600))
  }

  close(name)
  wait(100ms)
}

// All of a scene's connections come from one address. test/crowds.py has several.
test "however its connections come and go, an address is let in just while it holds under 100" (
  steps: List<Traffic>,
) with scenarios {
  with_server(() => {
    ann = sit("ann", "open quay ann")
    var held = List<Text>()
    greetings = tasks.map_index(104, at => listen("early-{at}"))
    for at, greeting in greetings {
      if greeting != full { held.push("early-{at}") }
    }

    expect held.size == 99
    for at, step in steps {
      if step is :end(ending) {
        end_connection(held.pop() else return, ending)
        continue
      }

      reply = write_bytes("late-{at}", if step is :resume { "{ann}\n" } else { "" }, 1s)
      if held.size == 99 {
        expect reply.bytes() == full and reply.is_closed()
      } else {
        expect reply.bytes().starts_with("* Welcome") and not reply.is_closed()
        held.push("late-{at}")
      }
    }

    expect ask("ann", "scores") == "ok"
  })
}
