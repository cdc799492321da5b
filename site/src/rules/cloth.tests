import ./samples { blue, dip, hexes, white, yellow }

test "each region keeps the color that it had when it was waxed" {
  cloth = Cloth(white, 3).after_all([:wax([0]), dip(yellow), :dry, :wax([1]), dip(blue)])
  expect hexes(cloth) == ["#ffffff", "#ffcc33", "#337a29"]
  expect cloth.patches.map(patch => patch.is_waxed) == [true, true, false]
}

test "a boil-out bares every region to the next bath, and takes out no dye" {
  boiled = Cloth(white, 3).after_all([:wax([0]), dip(yellow), :dry, :wax([1]), :boil_out])
  expect hexes(boiled) == ["#ffffff", "#ffcc33", "#ffcc33"]
  expect hexes(boiled.after(dip(blue))) == ["#3399cc", "#337a29", "#337a29"]
}

test "the cloth is wet from a bath or a boil-out until it's dried" {
  wet = Cloth(white, 1).after(each(dip(blue), Step.boil_out))
  expect wet.is_wet and wet.after(:wax([0])).is_wet
  expect not wet.after(:dry).is_wet
}
