import ./classifier { Guess }

test "each copy of a comment counts, an empty one is blank, and one that has left doesn't count" {
  source = sheet.from_lines("late\nfee\nlate\n\nlost\nlost\nhello")
  guess = Guess { topic: 1, confidence: 93 }
  expect count(source, [:human(1), :human(0), :guess(guess), :blank, :human(0)], 2) == [
    Total { topic: 1, rows: 4, guessed: 2 },
    Total { topic: 0, rows: 1 },
    Total { topic: none, rows: 2 },
  ]
}

test "ties are in the topics' order, even at no rows, and blank is last however many it has" {
  found = count(sheet.from_lines("a\nb\nc\nc"), [:human(3), :human(1), :blank], 4)
  expect found.map(total => total.topic) == [1, 3, 0, 2, none]
  expect found.map(total => total.rows) == [1, 1, 0, 0, 2]
}
