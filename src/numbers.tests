expect ["one", "nineteen", "twenty", "forty-two", "ninety-nine"].map(word => parse(word))
  == [1, 19, 20, 42, 99]

expect parse(each("", "twenty-", "twenty-zero", "twenty-ten", "ten-one")) is none
