import server/saved_state
import server/scenarios
import ./commands { Session }
import ./scenes { ask, reply_to, send, start_game, with_server }
import ./sessions
import ./state { database }
import ./talk { respond }
import ./texts

test "any line is read or refused, without a panic" (line: List<u8>) {
  _ = parse(concat([
    each("", "buy ", "buy cod at ", "buy cod at 9 if ", "open a ", "start "),
    line,
  ])) catch _ {
    return
  }
}

expect parse("start {each("0", "11", "-1", "many", "3 0", "3 61")}") fails :bad_length

// ## Numbers

type Spellable = Int where 0 <= it <= 99

fn spelled(number: Spellable) -> Text {
  small = """
    zero one two three four five six seven eight nine ten eleven twelve thirteen fourteen fifteen
    sixteen seventeen eighteen nineteen
    """.words()
    .list()
  if number < 20 { return small[number] }
  tens = "twenty thirty forty fifty sixty seventy eighty ninety".words().list()[number / 10 - 2]
  if number % 10 == 0 { tens } else { "{tens}-{small[number % 10]}" }
}

// It tries every word of `help` as a command's name, so a new command is covered too.
test "wherever a command takes digits, it takes the same number in words" (
  a: Spellable,
  b: Spellable,
) {
  var compared = 0
  for word in texts.help.words() {
    for shape in [" A", " A B", " cod at A", " A at B", " cod at A if B hake"] {
      in_digits = parse(word + shape.replace("A", "{a}").replace("B", "{b}")) catch _ { continue }
      if in_digits is :study(_) { continue }  // Its word is a name, and not a number.
      expect parse(word + shape.replace("A", spelled(a)).replace("B", spelled(b))) == in_digits
      compared += 1
    }
  }

  expect compared >= 5
  expect parse("rehearse against {spelled(a)}") == :rehearse(Int(a))
}

test "an order or a morning can be numbered in words" with scenarios {
  with_server(() => {
    _ = start_game("start")
    for order in ["cod at 12", "hake at 11", "sole at 10"] { _ = send("ann", "buy {order}") }
    expect reply_to("ann", "cancel two") == "  1. buy cod at 12\n  2. buy sole at 10\nok"
    expect ask("ann", "cancel three") == "no: you have no order with that number"

    _ = send("bo", "pass")
    _ = send("ann", "seal")
    for view in ["sales", "basket"] {
      expect ask("ann", "{view} one") == "ok"
      expect reply_to("ann", "{view} one") == reply_to("ann", "{view} 1")
    }
  })
}

// ## Full stops

fn reading(line: Str) -> Text {
  "{parse(line)}" catch e {
    match e {
      Refusal(reason) => reason.name
      Misworded(misworded) => misworded.form
    }
  }
}

test "any line means the same with a full stop at its end" (last_word: Text, order: Order) {
  if last_word.contains(".") { return }
  var lines: List<Text> = [order.describe(), "open quay ann password {last_word}"]
  for word in texts.help.replace(".", "").words() {
    for rest in ["", " two", " quay ann", " {last_word}"] { lines.push(word + rest) }
  }

  for line in lines {
    for ending in [".", " .", ". \r", ".,"] { expect reading(line + ending) == reading(line) }
  }
}

test "a full stop at the end of a line is ignored" with scenarios {
  with_server(() => {
    _ = start_game("start")
    sheet = "  1. buy cod at 12 unless we have hake\nok"
    expect reply_to("ann", "buy cod at twelve unless we already have hake.") == sheet
    for price in ["12.5", "12.."] {
      expect ask("ann", "buy cod at {price}") == "no: a price is a whole number from 1 to 99"
    }

    expect reply_to("ann", "orders") == sheet
    expect ask("ann", "seal.") == "ok, sealed"
    expect ask("cy", ".\r\nhelp.\r") == "ok"  // A full stop by itself is a blank line.
  })
}

// ## Missing and extra words

test "a command with a word missing is shown its form, even as a first line" with scenarios {
  with_server(() => {
    for (line, form) in [("join quay", "join MARKET NAME"), ("cancel", "cancel NUMBER")] {
      reply = ask("ann", line)
      expect reply.starts_with("no:") and reply.contains(form)
      expect ask("ann", "help") == "ok"
    }
  })
}

type Word = quay | two | password | cod | at

// The name comes from a generated command, so a new one is covered too.
test "a line that starts with a command's name is answered, or shown the form that `help` gives" (
  command: Command,
  words: List<Word>,
) with sessions {
  name = "{command}".cut('(').0
  with saved_state.Store = database.open_in("data") {
    var session = Session(0)
    for count in 0..=words.size {
      line = "{name} {words[..count].map(word => word.name).join(" ")}"
      reply = respond(edit session, line, true)
      expect not reply.text.contains("isn't a command")
      expect reply.is_last == (line == "quit " or reply.text.contains("that key opens no seat"))
    }

    too_long = respond(edit session, "{name} a b c d e", true)
    form = too_long.text.cut_text("the form is `").1?.trim_suffix("`") else ""
    expect too_long.text.starts_with("no: ") and not too_long.is_last
    expect form.cut(' ').0 == name and texts.help.contains(form)
  }
}
