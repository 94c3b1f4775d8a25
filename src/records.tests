test "blank lines are skipped, but counted" {
  expect lines("\r\n a \r\n\t\nb").map(line => "{line.number}:{line.record.utf8_lossy()}").join(" ")
    == "2:a 4:b"
}

test "a file that's cut short is blamed on its last record" {
  expect cut_short(lines("a\n\nb\n\n")) == Damage { line: 3, problem: :no_end }
  expect cut_short(lines("\n\n")) == Damage { line: 1, problem: :no_end }
}
