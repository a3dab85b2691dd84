import ./texts

test "any line is read or refused, without a panic" (line: List<u8>) {
  _ = parse(concat([
    each("", "buy ", "buy cod at ", "buy cod at 9 if ", "open a ", "start "),
    line,
  ])) catch _ {
    return
  }
}

expect parse("start {each("0", "11", "-1", "many", "3 0", "3 61")}") fails :bad_length

// ## Numbers

type Spellable = Int where 0 <= it <= 99

fn spelled(number: Spellable) -> Text {
  small = """
    zero one two three four five six seven eight nine ten eleven twelve thirteen fourteen fifteen
    sixteen seventeen eighteen nineteen
    """.words()
    .list()
  if number < 20 { return small[number] }
  tens = "twenty thirty forty fifty sixty seventy eighty ninety".words().list()[number / 10 - 2]
  if number % 10 == 0 { tens } else { "{tens}-{small[number % 10]}" }
}

// It tries every word of `help` as a command's name, so a new command is covered too.
test "wherever a command takes digits, it takes the same number in words" (
  a: Spellable,
  b: Spellable,
) {
  var compared = 0
  for word in texts.help.words() {
    for shape in [" A", " A B", " cod at A", " A at B", " cod at A if B hake"] {
      in_digits = parse(word + shape.replace("A", "{a}").replace("B", "{b}")) catch _ { continue }
      if in_digits is :study(_) { continue }  // Its word is a name, and not a number.
      expect parse(word + shape.replace("A", spelled(a)).replace("B", spelled(b))) == in_digits
      compared += 1
    }
  }

  expect compared >= 5
  expect parse("rehearse against {spelled(a)}") == :rehearse(Int(a))
}

// ## Full stops

fn reading(line: Str) -> Text {
  "{parse(line)}" catch e {
    match e {
      Refusal(reason) => reason.name
      Misworded(misworded) => misworded.form
    }
  }
}

test "any line means the same with a full stop at its end" (last_word: Text, order: Order) {
  if last_word.contains(".") { return }
  var lines: List<Text> = [order.describe(), "open quay ann password {last_word}"]
  for word in texts.help.replace(".", "").words() {
    for rest in ["", " two", " quay ann", " {last_word}"] { lines.push(word + rest) }
  }

  for line in lines {
    for ending in [".", " .", ". \r", ".,"] { expect reading(line + ending) == reading(line) }
  }
}
