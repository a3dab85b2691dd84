import server/saved_state
import ./protocol { Command }
import ./sessions

with sessions

// ## Missing and extra words

type Word = quay | two | password | cod | at

// The name comes from a generated command, so a new one is covered too.
test "a line that starts with a command's name is answered, or shown the form that `help` gives" (
  command: Command,
  words: List<Word>,
) {
  name = "{command}".cut('(').0
  with saved_state.Store = database.open_in("data") {
    var session = Session(0)
    for count in 0..=words.size {
      line = "{name} {words[..count].map(word => word.name).join(" ")}"
      reply = respond(edit session, line, true)
      expect not reply.text.contains("isn't a command")
      expect reply.is_last == (line == "quit " or reply.text.contains("that key opens no seat"))
    }

    too_long = respond(edit session, "{name} a b c d e", true)
    form = too_long.text.cut_text("the form is `").1?.trim_suffix("`") else ""
    expect too_long.text.starts_with("no: ") and not too_long.is_last
    expect form.cut(' ').0 == name and texts.help.contains(form)
  }
}
