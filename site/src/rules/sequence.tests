import ./samples { blue, dip, white, yellow }

test "wax that's left at the end is boiled out" {
  expect tidy(Cloth(white, 3), [:wax([0]), :wax([0, 1]), dip(blue)])
    == [:wax([0, 1]), dip(blue), :dry, :boil_out, :dry]
}

test "tidying changes no color" (past: List<u8>, picks: List<u8>) {
  choices: List<Step> = [
    :wax([]),
    :wax([0]),
    :wax([1]),
    :wax([2, 0]),
    dip(blue, 1),
    dip(yellow, 1),
    :dry,
    :boil_out,
  ]
  start = Cloth(white, 3).after_all(past.map(pick => choices[pick % 8]))
  rough = picks.map(pick => choices[pick % 8])
  expect start.after_all(tidy(start, rough)).colors() == start.after_all(rough).colors()
}
