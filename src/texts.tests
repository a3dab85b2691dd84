import server/scenarios
import ./scenes { ask, reply_to, send, with_server }

test "a newcomer can follow the rules' first steps" with scenarios {
  with_server(() => {
    steps = send("ann", "rules").cut_text("send these in turn:").1 else panic("no first steps")
    for at, step in steps.split('`').list() {
      if at % 2 == 1 { expect ask("ann", step).starts_with("ok") }
    }

    expect ask("ann", "board") == "ok"
  })
}

const readme: [u8] = embed "../README.md"

test "a newcomer can play README.md's first morning" with scenarios {
  section = readme.utf8_lossy().cut_text("send these lines:\n\n").1 else panic("no example")
  lines = section.cut_text("\n\n").0.lines()
  expect lines.size >= 3
  with_server(() => {
    for line in lines { expect ask("ann", line).starts_with("ok") }
    expect reply_to("ann", "board").starts_with("Morning 2 of 5.")
  })
}

test "the rules say how a speciality can be worked out" with scenarios {
  with_server(() => {
    rules = send("ann", "rules")
    expect rules.contains("A speciality shows once it's served, and no two are the same")
  })
}

test "the rules point to `study` and `forecast`, with a warning" with scenarios {
  with_server(() => {
    expect send("ann", "rules").contains(each("`study`", "`forecast`", "may not do the same again"))
  })
}
