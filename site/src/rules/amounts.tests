test "dye and water are each rounded up to a tenth" {
  expect Amounts(700, 30, 4) == Amounts { dye: 210, water: 140 }
  expect Amounts(700, 30, 3) == Amounts { dye: 158, water: 140 }
  expect Amounts(330, 25, 2) == Amounts { dye: 42, water: 66 }
  expect Amounts(701, 30, 4) == Amounts { dye: 211, water: 141 }
}

test "the smallest bath still takes something, and the largest takes ten kilograms" {
  expect Amounts(1, 1, 1) == Amounts { dye: 1, water: 1 }
  expect Amounts(50_000, 200, 4) == Amounts { dye: 100_000, water: 10_000 }
}
