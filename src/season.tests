test "a score reads back as it's written" (score: Score) { expect Score.read("{score}") == score }

test "a score is two numbers in range with a hyphen between them, and nothing else" {
  expect Score.read(each("", "2", "2-", "-1-0", "1--1", "1-2-3", "2:1", "10000-0")) is none
}
