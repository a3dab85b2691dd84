// These tests run the real main on a simulated network, disk and clock.
import server/scenarios { power_loss, start, write_bytes }

with scenarios

fn with_server(scenario: fn()) {
  scenarios.run(main, settings: ["--listen", "127.0.0.1:8090"], scenario)
}

// Sends a line on the named connection, which stays open, and returns what arrives.
fn send(connection: Str, line: Str) -> Text {
  write_bytes(connection, "{line}\n", 5s).bytes().utf8_lossy().trim_end()
}

test "a market's name stays taken after a power failure" {
  with_server(() => {
    expect send("ann", "open quay ann").contains("your key is")
    power_loss()
    start([])
    expect send("bo", "open quay bo").ends_with("no: there's already a market with that name")
  })
}
