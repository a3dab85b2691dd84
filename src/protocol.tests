test "any line is read or refused, without a panic" (line: List<u8>) {
  _ = parse(concat([
    each("", "buy ", "buy cod at ", "buy cod at 9 if ", "open a ", "start "),
    line,
  ])) catch _ {
    return
  }
}

expect parse("start {each("0", "11", "-1", "many", "3 0", "3 61")}") fails :bad_length
