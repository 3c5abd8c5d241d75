// Mistakes in the options and the files, which exit with 2.
import server/scenarios { CommandResult, read_file, run_command }
import ../main { basic_blanks, box, refused, run_lens, usual_pair, with_inputs }
import ../samples { traced }

fn given_twice(name: Str) -> CommandResult { refused("{name} was given twice (see --help)") }

const two_eyes = "--sphere -2.00 --left-sphere -2.50"

test "a mistake in the prescription is refused" with scenarios {
  with_inputs(box, basic_blanks, () => {
    expect run_lens("--sphere -1 --cylinder -1 --pupil 0,0") == refused("--cylinder needs --axis")
    expect run_lens("--sphere -1 --cylinder +1 --pupil 0,0") == refused("--cylinder needs --axis")
    expect run_lens("--sphere -1 --axis 90 --pupil 0,0") == refused("--axis needs --cylinder")
    expect run_lens("--sphere -40 --cylinder -0.25 --axis 90 --pupil 0,0")
      == refused("no meridian may be stronger than 40 diopters")
    expect run_lens("--sphere -1.3 --pupil 0,0").stderr.contains("steps of 0.25")
    expect run_lens("--sphere -1 --cylinder -1 --axis 181 --pupil 0,0").exit_code == 2
  })
}

test "a power between two steps is refused, and never rounded" with scenarios {
  with_inputs(box, basic_blanks, () => {
    expect run_lens("--sphere -1.30 --pupil 0,0")
      == refused("--sphere must be diopters in steps of 0.25, such as -4.25 (see --help)")
  })
}

test "a mistake in the pupil or a file is refused" with scenarios {
  with_inputs(box, basic_blanks, () => {
    expect run_lens("--sphere -1 --pupil 31,0")
      == refused("the pupil at 31,0 isn't inside the outline")
    expect run_lens("--sphere -1 --pupil 3").stderr.contains("must be X,Y")
    expect run_command("--frame no.csv --catalog catalog.csv --pupil 0,0 --sphere 0")
      == refused("\"no.csv\": no such file or folder")
  })

  bad_catalog = basic_blanks.replace("1.53", "153")
  with_inputs(box, bad_catalog, () => {
    expect run_lens("--sphere -1 --pupil 0,0")
      == refused("catalog.csv: index: must be 1.3 to 2.2, on line 3")
  })

  // A mistake in the outline is reported ahead of one in the catalog.
  with_inputs("x,y\n0,0\n9,9\n9,0\n0,9\n", bad_catalog, () => {
    expect run_lens("--sphere -1 --pupil 0,0")
      == refused("frame.csv: the side from 0,0 to 9,9 meets the side from 9,0 to 0,9")
  })
}

test "a pupil that's right on the outline is refused" with scenarios {
  with_inputs(box, basic_blanks, () => {
    expect run_lens("--sphere -2.00 --pupil 24,0")
      == refused("the pupil at 24,0 isn't inside the outline")
  })
}

test "an outline that crosses itself is refused, even with the pupil in a loop" with scenarios {
  with_inputs("x,y\n-24,-18\n24,18\n24,-18\n-24,18\n", basic_blanks, () => {
    expect run_lens("--sphere -2.00 --pupil 15,0")
      == refused("frame.csv: the side from -24,-18 to 24,18 meets the side from 24,-18 to -24,18")
  })
}

test "a catalog that repeats a name is refused" with scenarios {
  catalog = """
    name,material,index,density,diameter,base_curve,min_center,min_edge,price
    CR-2,CR-39,1.498,1.32,70,2,2,1,20
    CR-2,CR-39,1.498,1.32,70,4,2,1,20
    """
  with_inputs(box, catalog, () => {
    expect run_lens("--sphere -2.00 --pupil 0,0")
      == refused("catalog.csv: more than one blank is named CR-2")
  })
}

test "a bad --min-edge is refused by name" with scenarios {
  with_inputs(box, basic_blanks, () => {
    option = "--min-edge {each("0", "-2", "0.009", "2.005", "2.0001", "20.01", "2,2", "thick")}"
    for result in [run_lens("--sphere -1.00 {option} --pupil 0,0"), run_lens(usual_pair(option))] {
      expect result.exit_code == 2 and result.stdout == ""
      expect result.stderr.starts_with("lens: --min-edge")
    }
  })
}

test "a pupil that's outside its outline is refused, naming the eye" with scenarios {
  with_inputs(traced, basic_blanks, () => {
    expect run_lens(usual_pair("--pd 32,8")) == refused("the left pupil isn't inside its outline")
    expect run_lens(usual_pair("--height 40,22"))
      == refused("the right pupil isn't inside its outline")
  })
}

test "a missing measurement is refused by name" with scenarios {
  with_inputs(box, basic_blanks, () => {
    expect run_lens("{two_eyes} --bridge 17 --pd 64") == refused("a pair needs --height")
    expect run_lens("{two_eyes} --bridge 17 --height 22") == refused("a pair needs --pd")
    expect run_lens("{two_eyes} --pd 64 --height 22") == refused("a pair needs --bridge")
    expect run_lens("--sphere -2") == refused("--pupil is needed (see --help)")
  })
}

test "a bad value for a pair is refused by name" with scenarios {
  with_inputs(box, basic_blanks, () => {
    for option in [
      "--bridge 0",
      "--bridge -17",
      "--bridge 100.01",
      "--bridge 17.125",
      "--bridge 17,17",
      "--pd 100.01",
      "--pd 32,0",
      "--pd 32.125,32",
      "--height 22,",
      "--height 22,22,22",
      "--match -0.01",
      "--match 25.01",
      "--match 0.125",
      "--left-sphere -1.3",
      "--left-cylinder -1.3",
      "--left-axis 181",
    ] {
      result = run_lens(usual_pair(option))
      expect result.exit_code == 2 and result.stdout == ""
      expect result.stderr.starts_with("lens: {option.cut(' ').0}")
    }
  })
}

test "the options for one lens and for a pair don't mix, even at their defaults" with scenarios {
  with_inputs(box, basic_blanks, () => {
    expect run_lens(usual_pair("--pupil 38,27")) == refused("--pupil can't be used for a pair")
    expect run_lens(usual_pair("--eye right")) == refused("--eye can't be used for a pair")
    for name in ["--left-cylinder", "--left-axis", "--bridge", "--pd", "--height", "--match"] {
      expect run_lens("--sphere -2 {name} 1 --pupil 0,0") == refused("{name} needs --left-sphere")
      expect run_lens("--sphere -2 {name} 1") == refused("{name} needs --left-sphere")
    }
  })
}

test "a left cylinder without its prefix doesn't replace the right one" with scenarios {
  with_inputs(box, basic_blanks, () => {
    eyes =
      "--sphere -4.00 --cylinder -1.25 --axis 20 --left-sphere -3.00 --cylinder -0.50 --axis 70"
    expect run_lens("{eyes} --bridge 18 --pd 64 --height 20") == given_twice("--cylinder")
  })
}

test "an option can't be given twice, even with the same value" with scenarios {
  with_inputs(box, basic_blanks, () => {
    expect run_lens("--sphere -4.00 --pupil 3,2 --sphere -4.00") == given_twice("--sphere")
  })
}

test "no option that --help lists can be given twice" with scenarios {
  with_inputs(box, basic_blanks, () => {
    names = run_command("--help").stdout.lines().filter_map(line => {
      if line.starts_with("  --") { line.words().first() } else { none }
    })

    expect names.has("--sphere") and names.has("--match")
    for name in names {
      expect run_command("{name} 1 {name} 2") == given_twice(name)
      expect run_command("{name}=1 {name} 1") == given_twice(name)
    }
  })
}

test "the first repeat is named, and no picture is written" with scenarios {
  with_inputs(box, basic_blanks, () => {
    expect run_lens("--svg a.svg --sphere -5 --eye left --eye left --sphere -4 --pupil 0,0")
      == given_twice("--eye")
    expect run_lens(usual_pair("--svg a.svg --svg b.svg")) == given_twice("--svg")
    expect read_file("a.svg") is none and read_file("b.svg") is none
  })
}
