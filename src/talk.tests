// When a connection is closed.
import server/scenarios { wait, write_bytes }
import ./scenes { ask, listen, send, sit, with_server }

test "a stranger's first line closes the connection, but a player's typo doesn't" with scenarios {
  with_server(() => {
    reply = write_bytes("stranger", "EHLO\nopen quay ann\n", 1s)
    expect reply.is_closed()
    expect ask("ann", "join quay ann") == "no: there's no market with that name"
    expect ask("ann", "opn quay ann") == "no: that isn't a command; try `help`"
    expect ask("ann", "\nquit") == "ok, goodbye"
  })
}

test "a web page's request is refused and closed, and nothing in it is carried out" with scenarios {
  with_server(() => {
    request = each("GET / HTTP/1.1\n", "POST / HTTP/1.1\r\nHost: a\r\n\r\nopen quay mal\n")
    reply = write_bytes("browser", request, 1s)
    expect reply.bytes().ends_with("no: that isn't a command; try `help`\n") and reply.is_closed()
    expect send("ann", "markets").contains("No market is waiting")
  })
}

test "five silent minutes close a connection, unless it has a seat" with scenarios {
  with_server(() => {
    _ = sit("ann", "open quay ann")
    expect ask("bo", "help") == "ok"
    wait(290s)
    expect listen("bo") == ""
    wait(20s)
    expect listen("bo") == "* You've been quiet for a while. Goodbye.\n"
    expect ask("ann", "scores") == "ok"
  })
}

test "five minutes partway through a line close even a seated connection" with scenarios {
  with_server(() => {
    ann = sit("ann", "open quay ann")
    _ = sit("bo", "open pier bo")
    _ = write_bytes("ann", "sco", 1s)
    wait(290s)
    expect listen("ann") == ""
    reply = write_bytes("ann", "", 20s)
    expect reply.bytes() == "* You've been quiet for a while. Goodbye.\n" and reply.is_closed()
    expect ask("ann again", ann) == "ok, welcome back, ann"
    expect ask("bo", "scores") == "ok"
  })
}
