import ./intel

test "blank lines are skipped, but counted" {
  var file = lines("\r\n a \r\n\t\nb")
  expect file.next() == "a".bytes and file.number == 2
  expect file.next() == "b".bytes and file.number == 4
  expect file.next() is none
}

test "a file that's cut short is blamed on its last record" {
  expect intel.read("\n:01000100AA54\n\n\n") fails Damage { line: 2, problem: :no_end }
  expect intel.read("\n\n") fails Damage { line: 1, problem: :no_end }
}
