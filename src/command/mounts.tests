// What --min-edge does to the report, on a lens and on a pair.
import server/scenarios { CommandResult }
import ../main { basic_blanks, box, printed, run_lens, usual_pair, whole_report, with_inputs }
import ../samples { traced }

const shallow_blanks = """
  name,material,index,density,diameter,base_curve,min_center,min_edge,price
  CR-2,CR-39,1.498,1.32,70,2,2.0,1.0,20
  PC-2,Polycarbonate,1.586,1.2,70,2,1.5,1.0,45
  HI-2,1.67 high index,1.665,1.35,70,2,1.4,1.0,120
  """

test "--min-edge thickens a plus lens, and the advice follows" with scenarios {
  catalog = """
    name,material,index,density,diameter,base_curve,min_center,min_edge,price
    CR-2,CR-39,1.498,1.32,70,2,2.0,1.0,20
    CR-5,CR-39,1.498,1.32,70,5,2.0,1.0,20
    PC-5,Polycarbonate,1.586,1.2,70,5,1.5,0.8,45
    HI-5,1.67 high index,1.665,1.35,70,5,1.4,1.2,120
    """
  options = "--sphere +3.00 --cylinder -1.00 --axis 40 --pupil 38.5,27 --min-edge 2"
  with_inputs(traced, catalog, () => { expect run_lens(options) == printed("mount_plus.out") })
}

test "--min-edge takes away the advantage of a thin center in a weak minus" with scenarios {
  options = "--sphere -1.00 --pupil 38.5,27 --min-edge 2.2"
  with_inputs(traced, shallow_blanks, () => {
    expect run_lens(options) == printed("mount_weak_minus.out")
  })
}

test "for a strong minus, --min-edge only adds its line" with scenarios {
  options = "--sphere -6.00 --cylinder -0.75 --axis 170 --pupil 38.5,27 --eye left"
  with_inputs(traced, shallow_blanks, () => {
    expected = printed("mount_strong_minus.out")
    expect run_lens("{options} --min-edge 1.75") == expected

    line = "Mount needs    an edge of at least 1.75 mm\n"
    expect run_lens(options) == CommandResult { stdout: expected.stdout.replace(line, "") }
  })
}

test "the mount's line has the figure that was entered, even if the blanks need more"
    with scenarios {
  with_inputs(box, basic_blanks, () => {
    (written, shown) = each(("0.01", "0.01"), ("0.5", "0.50"), ("20", "20.00"))
    expect run_lens("--sphere -1 --min-edge {written} --pupil 0,0").stdout.lines()[2]
      == "Mount needs    an edge of at least {shown} mm"
  })
}

test "what the mount needs is given even with no lens" with scenarios {
  with_inputs(traced, shallow_blanks, () => {
    expect run_lens("--sphere +6.00 --min-edge 1.8 --pupil 38.5,27") == CommandResult {
      exit_code: 1,
      stdout: whole_report("mount_none.out"),
      stderr: "lens: no blank in the catalog can make this lens\n",
    }
  })
}

test "one --min-edge serves both eyes" with scenarios {
  options = "--sphere +0.75 --cylinder -0.50 --axis 90 --left-sphere -3.00 "
    + "--bridge 17 --pd 64 --height 22 --min-edge 2.00"
  with_inputs(traced, shallow_blanks, () => {
    expect run_lens(options) == printed("mount_pair.out")
  })
}

test "what the mount needs is given for each eye, even with no pair" with scenarios {
  with_inputs(traced, shallow_blanks.lines()[..3].join("\n"), () => {
    expect run_lens(usual_pair("--sphere -1.00 --left-sphere +6.00 --min-edge 2.5"))
      == CommandResult {
        exit_code: 1,
        stdout: whole_report("mount_pair_none.out"),
        stderr: "lens: no material in the catalog can make this pair\n",
      }
  })
}
