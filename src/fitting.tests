import ./samples { traced }

fn reading(text: Str) -> Reading { Reading.read(text) else panic("the sample is a reading") }

fn fitting(bridge: Measurement, pd: Str, height: Str) -> Fitting {
  Fitting { bridge, pd: reading(pd), height: reading(height) }
}

fn pupils(measured: Fitting, text: Str = traced) -> Text {
  outline = Outline.read(text)
  Eye.all.map(eye => measured.frame(outline, eye)?.pupil.text() else "outside").join(" ")
}

test "each pupil is placed from the middle of the bridge and the lowest point" {
  expect pupils(fitting(17, "30,34.5", "22,21.5")) == "40.5,27 -36,26.5"
}

test "a total is halved exactly, and one height serves both eyes" {
  expect pupils(fitting(17, "63.01", "22")) == "38.995,27 -38.995,27"
  expect pupils(fitting(17.01, "63", "0.01")) == "outside outside"
  expect pupils(fitting(17.01, "63", "22.01")) == "39.005,27.01 -39.005,27.01"
}

test "the left outline has the same points in order, with x negated" {
  left = try fitting(17, "64", "22").frame(Outline.read(traced), :left)
  expect left.outline.points.map(point => point.text()).join(" ")
    == "-62,26 -60,41 -37,43 -12,42 -10,27 -16,9 -35,5 -53,10"
}

test "a pupil has to be strictly inside its own outline" {
  expect pupils(fitting(17, "8.5,8.51", "21")) == "outside -61.99,26"
  expect pupils(fitting(17, "33.5,33.5", "37.99,38")) == "37,42.99 outside"
}

test "a pupil past the largest coordinate is outside" {
  corner = "x,y\n950,960\n1000,960\n1000,1000\n950,1000\n"
  expect pupils(fitting(20, "1,35", "20"), corner) == "outside -975,980"
  expect pupils(fitting(20, "70", "20,100"), corner) == "975,980 outside"
}

test "a measurement is above 0 and at most 100, to at most two places" {
  expect Reading.read("100") == :single(100)
  expect Reading.read("0.01, 100") == :separate(0.01, 100)
  bad = each("0", "-30", "100.01", "30.125", "", "wide", "30,31,32")
  expect Reading.read(bad) is none
  expect Reading.read("{bad},30") is none and Reading.read("30,{bad}") is none
}
