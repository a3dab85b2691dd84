// Reads a number, in digits or in words. Every command's numbers come through here.

const below_twenty: List<Text> = """
  zero one two three four five six seven eight nine ten eleven twelve thirteen fourteen fifteen
  sixteen seventeen eighteen nineteen
  """.words()
  .map(word => "{word}")

const tens: List<Text> = [
  "twenty", "thirty", "forty", "fifty", "sixty", "seventy", "eighty", "ninety",
]

// Reads "12", "twelve" or "twenty-one".
pub fn parse(word: Str) -> Int? {
  if word.to_int() is some(number) { return number }
  if below_twenty.find_where(name => name == word) is some(number) { return number }

  (first, second) = word.cut('-')
  round = 20 + 10 * (try tens.find_where(name => name == first))
  unit_word = second else return round
  units = try below_twenty.find_where(name => name == unit_word)
  if 1 <= units <= 9 { round + units } else { none }
}
