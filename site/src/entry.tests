import ./wording

test "a weight is whole grams, from 1 to 50,000" {
  expect ["1", " 330 ", "700.0", "50000", "50,000"].map(weight) == [1, 330, 700, 50_000, 50_000]
  expect weight(each("0", "1.5", "50001", "-700", "", "99999999999999999999999")) is none
}

test "a percentage is in tenths, from 0.1 to 20.0" {
  expect ["0.1", ".5", "3", "3.", "2.50", "20.0"].map(percent) == [1, 5, 30, 30, 25, 200]
  expect percent(each("0", "0.05", "2.55", "20.1", "")) is none
}

test "a jar is in tenths, from 0 to 100,000 grams" {
  expect ["0", "15.8", "100000", "100,000.0"].map(jar) == [0, 158, 1_000_000, 1_000_000]
  expect jar(each("-1", "-0.1", "15.75", "100000.1")) is none
}

test "what isn't a plain number is refused" {
  for typed in [
    ".", "-0", "+1", "1e3", "1 0", "1.2.3", "1.-0", "2,5", "0,500", "1,00", "½", "1.é",
  ] {
    expect tenths(typed) is none
  }
}

test "a number reads back as the page writes it" (number: u32) {
  expect tenths(wording.decimal(number)) == Int(number)
}
