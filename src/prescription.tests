fn shown(sphere: Quarters, cylinder: Quarters, axis: Axis) -> Text? {
  form = Form { sphere: Power { quarters: sphere }, cylinder: Power { quarters: cylinder }, axis }
  "{try Prescription.of(form)}"
}

test "powers are read exactly" {
  expect Power.read("-4.25") == Power { quarters: -17 }
  expect Power.read("+0.5") == Power { quarters: 2 }
  expect Power.read("3") == Power { quarters: 12 }
  expect Power.read("-0.250") == Power { quarters: -1 }
}

test "a power between the steps is refused, not rounded" {
  expect Power.read(each("1.3", "-0.12", "0.251", "0.2500001", "80.25", "", "nan", "1,25")) is none
}

test "every power reads back from its text" {
  power = Power { quarters: each(-320..=320) }
  expect Power.read("{power}") == power
}

test "both forms are shown, whichever was written" {
  expect shown(-16, -5, 20) == "-4.00 -1.25 x 20 (or -5.25 +1.25 x 110)"
  expect shown(-21, 5, 110) == "-4.00 -1.25 x 20 (or -5.25 +1.25 x 110)"
  expect shown(0, -1, 0) == "0.00 -0.25 x 180 (or -0.25 +0.25 x 90)"
  expect shown(8, 0, 45) == "+2.00 sphere"
}

test "the limit is on each meridian, and not on the form" {
  expect shown(160, -320, 90) is not none
  expect shown(-160, -1, 90) is none
  expect shown(-161, 1, 180) is none
}
