// The report on a pair.
import server/scenarios { CommandResult, read_file, write_file }
import ../catalog { MountEdge }
import ../eye { Eye }
import ../main {
  Mild, basic_blanks, box, options_for, printed, refused, run_lens, usual_pair, whole_report,
  with_inputs,
}
import ../prescription { Axis }
import ../samples { lopsided, rectangle, sample_blanks, traced }

// From the sketch to the curves.
fn details_in(text: Str, eye: Eye) -> Text {
  sections = text.split_text("\n\n").list()
  start = sections.find_where(part => part.starts_with("The {eye.name} lens in "))
    else panic("there's a sketch")
  sections[start..start + 4].join("\n").trim()
}

test "the whole report on a pair" with scenarios {
  options = "--sphere -4.00 --cylinder -1.25 --axis 20 --left-sphere -3.25 --left-cylinder +0.75 --left-axis 75 "
    + "--bridge 18 --pd 32.5,31 --height 20.5,21"
  with_inputs(rectangle, sample_blanks, () => {
    expect run_lens(options) == printed("pair_minus.out")
  })
}

test "one eye's plus lens puts the other on a steeper blank" with scenarios {
  options = "--sphere -1.50 --left-sphere +3.00 --left-cylinder -1.00 --left-axis 140 "
    + "--bridge 18 --pd 65 --height 20.5"
  with_inputs(rectangle, sample_blanks, () => {
    expect run_lens(options) == printed("pair_unlike_eyes.out")
  })
}

test "base curves may differ by 1 diopter, unless --match says otherwise" with scenarios {
  // Only the wide blank covers the right lens, and it's too flat for the left.
  catalog = """
    name,material,index,density,diameter,base_curve,min_center,min_edge,price
    a-wide,A,1.5,1.25,80,4,2,1,20
    a-steep,A,1.5,1.25,70,5,2,1,20
    b-wide,B,1.5,1.25,80,4,2,1,20
    b-steep,B,1.5,1.25,70,5.01,2,1,20
    """
  with_inputs(box, catalog, () => {
    (option, unpaired) = each(("", 1), (" --match 0.99", 2), (" --match 1.01", 0))
    expect run_lens(usual_pair("--left-sphere +4 --pd 27,32{option}")).stdout.count("too far apart")
      == unpaired
  })
}

test "--match lets a pair use two blanks" with scenarios {
  catalog = """
    name,material,index,density,diameter,base_curve,min_center,min_edge,price
    CR-1,CR-39,1.498,1.32,70,1.0,2.0,1.0,20
    CR-3,CR-39,1.498,1.32,70,3.25,2.0,1.0,20
    HI-1,1.67 high index,1.665,1.35,70,1.0,1.4,1.0,120
    HI-3,1.67 high index,1.665,1.35,70,3.0,1.4,1.0,120
    """
  options = "--sphere -5.00 --left-sphere +1.50 --left-cylinder -0.50 --left-axis 10 "
    + "--bridge 17 --pd 32,32.5 --height 22 --match 2 --visible 1"
  with_inputs(traced, catalog, () => { expect run_lens(options) == printed("pair_two_blanks.out") })
}

test "--match 0 still lets a pair use two blanks of one base curve" with scenarios {
  catalog = """
    name,material,index,density,diameter,base_curve,min_center,min_edge,price
    CR-2,CR-39,1.498,1.32,70,2,2,1,20
    PC-A,Polycarbonate,1.586,1.2,72,2,1.4,1,90
    PC-C,Polycarbonate,1.586,1.2,72,2,1.5,1,45
    PC-D,Polycarbonate,1.586,1.2,72,2,1.8,1,30
    PC-E,Polycarbonate,1.586,1.2,72,2.25,1.8,1,25
    HI-2,1.67 high index,1.665,1.35,70,2,1.4,1,120
    UH-2,1.74 high index,1.735,1.47,70,2,1.3,1,210
    """
  options = "--sphere -3.00 --left-sphere -1.75 --bridge 17 --pd 64 --height 22 --match 0"
  with_inputs(traced, catalog, () => {
    expect run_lens(options) == printed("pair_equal_curves.out")
  })
}

test "pairs of one material are named by both blanks, and a lens may repeat" with scenarios {
  catalog = """
    name,material,index,density,diameter,base_curve,min_center,min_edge,price
    CR-A,CR-39,1.498,1.32,70,4.0,2.0,1.0,20
    CR-S,CR-39,1.498,1.32,60,4.0,2.0,1.0,15
    CR-T,CR-39,1.498,1.32,60,3.0,2.0,1.0,15
    CR-B,CR-39,1.498,1.32,70,2.0,2.0,1.0,90
    PC-A,Polycarbonate,1.586,1.2,72,4.0,1.5,1.0,45
    TX-S,Trivex,1.53,1.11,60,4.0,1.5,1.0,70
    """
  options = "--sphere -3.00 --cylinder -0.50 --axis 170 --left-sphere -1.50 "
    + "--bridge 17 --pd 30,34.5 --height 22,21.5"
  with_inputs(traced, catalog, () => {
    expect run_lens(options) == printed("pair_hidden_cheapest.out")
  })
}

test "a cheaper pair that looks as thin as the best value is named" with scenarios {
  options = "--sphere -3.00 --cylinder -0.50 --axis 10 --left-sphere -2.50 "
    + "--bridge 18 --pd 64 --height 20"
  with_inputs(rectangle, sample_blanks, () => {
    expect run_lens(options) == printed("pair_costs_less.out")
  })
}

test "with no pair, it says why, exits with 1 and leaves the picture alone" with scenarios {
  catalog = """
    name,material,index,density,diameter,base_curve,min_center,min_edge,price
    TX-S,Trivex,1.53,1.11,50,8.0,1.5,1.0,70
    CR-2,CR-39,1.498,1.32,70,2.0,2.0,1.0,20
    PC-2,Polycarbonate,1.586,1.2,72,2.0,1.5,1.0,45
    HI-6,1.67 high index,1.665,1.35,60,6.0,1.4,1.0,120
    CR-8,CR-39,1.498,1.32,60,8.0,2.0,1.0,20
    """
  options = "--sphere -9.00 --left-sphere +5.00 --bridge 17 --pd 30,34.5 --height 22"
  with_inputs(traced, catalog, () => {
    write_file("out.svg", "earlier")
    expect run_lens("{options} --svg out.svg") == CommandResult {
      exit_code: 1,
      stdout: whole_report("pair_none.out"),
      stderr: "lens: no material in the catalog can make this pair\n",
    }

    expect read_file("out.svg") == "earlier"
  })
}

test "the left prescription follows the rules of the right" with scenarios {
  with_inputs(box, basic_blanks, () => {
    expect run_lens(usual_pair("--left-cylinder -1"))
      == refused("--left-cylinder needs --left-axis")
    expect run_lens(usual_pair("--left-axis 90")) == refused("--left-axis needs --left-cylinder")
    expect run_lens(usual_pair("--left-sphere -40 --left-cylinder -0.25 --left-axis 90"))
      == refused("the left eye: no meridian may be stronger than 40 diopters")
    expect run_lens(usual_pair("--left-cylinder 0")).stdout
      .contains("\nLeft eye       -2.50 sphere\n")
    expect run_lens(usual_pair("--left-cylinder -1 --left-axis 20"))
      == run_lens(usual_pair("--left-sphere -3.5 --left-cylinder +1 --left-axis 110"))
  })
}

test "each lens of a pair is what a run for that eye gives" (
  right: Mild,
  left: Mild,
  axis: Axis,
  min_edge: MountEdge?,
) with scenarios {
  catalog = "{basic_blanks.lines()[0]}\nsteep,Plain,1.6,1.25,80,8,2,1,20"
  with_inputs(lopsided, catalog, () => {
    mount: Text = if min_edge is some(edge) { " --min-edge {edge}" } else { "" }
    right_eye = options_for(right, -5, axis) + mount
    left_eye = options_for(left, -7, (axis + 25) % 180)
    fitting = "--bridge 17.01 --pd 30.5,35 --height 18,20.25"
    pair = run_lens("{right_eye} {left_eye.replace("--", "--left-")} {fitting}").stdout
    expect details_in(pair, :right)
      == details_in(run_lens("{right_eye} --pupil 3.005,-1").stdout, :right)

    write_file("frame.csv", "x,y\n22,-16\n-10,-19\n-25,-4\n-16,3\n-23,15\n26,18\n")
    expect details_in(pair, :left)
      == details_in(run_lens("{left_eye} --eye left{mount} --pupil 1.495,1.25").stdout, :left)
  })
}
