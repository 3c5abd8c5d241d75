// These tests run the real main on a simulated machine.
import server/scenarios { CommandResult, read_file, run_command, write_file }
import ./catalog { MountEdge }
import ./eye { Eye }
import ./prescription { Axis }
import ./samples { cat_eye, long_named_blanks, lopsided, rectangle, sample_blanks, traced }

const box = "x,y\n-24,-18\n24,-18\n24,18\n-24,18\n"

const basic_blanks = """
  name,material,index,density,diameter,base_curve,min_center,min_edge,price
  plain,Plain,1.5,1.25,70,5.3,2,1,20
  mid,Middle,1.53,1.1,70,5.3,2,1,35
  high,High,1.74,1.47,70,5.3,2,1,90
  small,High,1.74,1.47,55,1,1,1,80
  """

// Runs the scene on a machine that has these two as frame.csv and catalog.csv.
fn with_inputs(outline: Str, catalog: Str, scene: fn()) {
  scenarios.run(
    main,
    autostart: false,
    files: [("frame.csv", outline), ("catalog.csv", catalog)],
    scene,
  )
}

// Runs the command on those inputs.
fn run_lens(options: Str) -> CommandResult {
  run_command("--frame frame.csv --catalog catalog.csv {options}")
}

const reports = embed "../test/reports/"

fn whole_report(name: Str) -> Str {
  (_, bytes) =
    reports.first_where(((file, _)) => file == name) else panic("{name} is in test/reports")
  bytes.utf8() else panic("a report is text")
}

// A run that succeeds, and prints the report in this file.
fn printed(name: Str) -> CommandResult { CommandResult { stdout: whole_report(name) } }

fn refused(message: Str) -> CommandResult {
  CommandResult { exit_code: 2, stderr: "lens: {message}\n" }
}

// surfaces.tests works out Plain's curves and thickest edge by hand.
test "the whole report" with scenarios {
  with_inputs(box, basic_blanks, () => {
    expect run_lens("--sphere -5 --pupil 0,0") == printed("box.out")
  })
}

const mixed_blanks = """
  name,material,index,density,diameter,base_curve,min_center,min_edge,price
  plain,Plain,1.5,1.25,70,5.3,2,1,20
  flat,Plain,1.5,1.25,70,0.5,2,1,20
  mid,Middle,1.53,1.1,70,9,3.4,1.5,35
  high,High,1.74,1.47,70,4,1.5,1,90
  deep,Middle,1.53,1.47,70,15.1,1.5,1,90
  small,High,1.74,1.47,55,1,1,1,80
  """

// Nothing here is symmetric or left to a default, so a figure in the wrong place shows.
test "the whole report, for a toric left lens in a lopsided frame" with scenarios {
  options = "--pupil -3,1.5 --sphere -4.5 --cylinder +6.25 --axis 125 --eye left --visible 1.7"
  with_inputs(lopsided, mixed_blanks, () => {
    expect run_lens("{options} --svg out.svg") == printed("lopsided.out")

    svg = read_file("out.svg") else ""
    for words in [
      "The left eye: +1.75 -6.25 x 35 (or -4.50 +6.25 x 125)",
      "Facing the wearer, with the temporal side on the right.",
      "1.78 mm thinner: visibly thinner",
      "1.61 mm thicker: no visible difference",
    ] {
      expect svg.count(">{words}") == 1
    }
  })
}

type Mild = Int where -24 <= it <= 24

test "both cylinder forms print the same report" (sphere: Mild, cylinder: Mild, axis: Axis)
    with scenarios {
  with_inputs(box, basic_blanks, () => {
    written = run_lens("{options_for(sphere, cylinder, axis)} --pupil -3,1.5")
    transposed = options_for(sphere + cylinder, -cylinder, (axis + 90) % 180)
    expect written.stdout.starts_with("Prescription")
    expect run_lens("{transposed} --pupil -3,1.5") == written
  })
}

fn options_for(sphere: Int, cylinder: Int, axis: Int) -> Text {
  "--sphere {F64(sphere) / 4.0} --cylinder {F64(cylinder) / 4.0} --axis {axis}"
}

// Each of the three materials has a line for it, and so does the drawing.
test "a pupil toward the nose puts the thickest edge toward the temple" with scenarios {
  with_inputs(box, basic_blanks, () => {
    expect run_lens("--sphere -5 --pupil 3,2").stdout.count("mm at 217°, lower temporal") == 4
    expect run_lens("--sphere -5 --eye left --pupil -3,2").stdout
        .count("mm at 323°, lower temporal")
      == 4
  })
}

test "an edge that's even has no thickest place" with scenarios {
  with_inputs(box, basic_blanks.replace("5.3", "0"), () => {
    expect run_lens("--sphere 0 --pupil 0,0").stdout.count("2.00 mm all around") == 4
  })
}

test "--svg saves a picture, and leaves the report as it was" with scenarios {
  with_inputs(box, basic_blanks, () => {
    expect run_lens("--sphere -5 --svg out.svg --pupil 0,0") == printed("box.out")
    expect (read_file("out.svg") else "").count("Thickest edge") == 3
  })
}

test "--svg never replaces an input, and saves nothing if there's no lens" with scenarios {
  with_inputs(box, basic_blanks, () => {
    expect run_lens("--sphere -5 --svg frame.csv --pupil 0,0")
      == refused("--svg would overwrite an input")
    expect run_lens("--sphere -5 --svg ./catalog.csv --pupil 0,0")
      == refused("--svg would overwrite an input")
    expect read_file("frame.csv") == box and read_file("catalog.csv") == basic_blanks
    expect run_lens("--sphere +9 --svg out.svg --pupil 0,0").exit_code == 1
    expect read_file("out.svg") is none
    expect run_lens("--sphere -5 --svg missing/out.svg --pupil 0,0").exit_code == 3
  })
}

test "the threshold decides what's visible" with scenarios {
  with_inputs(box, basic_blanks, () => {
    expect not run_lens("--sphere -5 --visible 0.1 --pupil 0,0").stdout
      .contains("no visible difference")
    expect not run_lens("--sphere -5 --visible 2 --pupil 0,0").stdout.contains("visibly thinner")
    expect run_lens("--sphere -5 --visible 0 --pupil 0,0").exit_code == 2
  })
}

// High's thickest edge is 5.53 mm. Both of Middle's are shown as 5.80, but the premium's is
// thinner. basic.
test "a premium blank doesn't hide its material's cheaper one from the best value" with scenarios {
  catalog = """
    name,material,index,density,diameter,base_curve,min_center,min_edge,price
    high,High,1.74,1.47,70,5.3,2,1,90
    basic,Middle,1.69,1.3,70,5.3,2,1,35
    premium,Middle,1.69,1.3,70,5.25,2,1,150
    """
  with_inputs(box, catalog, () => {
    expect run_lens("--sphere -5 --pupil 0,0").stdout
      .contains("\nBest value     Middle, from blank basic: 5.80 mm for 35.00,")
  })
}

const octagon = "x,y\n20,-16\n25,-10\n25,12\n21,16\n-21,16\n-25,12\n-25,-10\n-20,-16\n"

test "a costlier lens isn't advised if it looks like the cheapest" with scenarios {
  options = "--sphere +3.00 --cylinder -1.00 --axis 40 --pupil 3,2"
  with_inputs(rectangle, sample_blanks, () => {
    expect run_lens(options) == printed("sample_plus.out")
  })
}

test "a costlier lens is advised if it's visibly thinner" with scenarios {
  options = "--sphere -4.00 --cylinder -1.25 --axis 20 --pupil 3,2"
  with_inputs(rectangle, sample_blanks, () => {
    expect run_lens(options) == printed("sample_minus.out")
  })
}

test "0.50 mm is worth paying for, and 0.49 mm isn't" with scenarios {
  (center, expected) = each(("1.50", "just_visible.out"), ("1.51", "not_quite_visible.out"))
  plates = """
    name,material,index,density,diameter,base_curve,min_center,min_edge,price
    A,CR-39,1.498,1.32,70,0,2.0,1.0,20
    B,Polycarbonate,1.586,1.20,70,0,{center},1.0,45
    D,1.74 high index,1.735,1.47,70,0,1.1,1.0,210
    C,1.67 high index,1.665,1.35,70,0,1.2,1.0,120
    """
  with_inputs(octagon, plates, () => {
    expect run_lens("--sphere 0 --pupil 3,2") == printed(expected)
  })
}

test "the cheapest lens is shown, though its material has a thinner one" with scenarios {
  catalog = """
    name,material,index,density,diameter,base_curve,min_center,min_edge,price
    CR-A,CR-39,1.498,1.32,70,4.00,2.0,1.0,20
    CR-B,CR-39,1.498,1.32,75,3.75,2.0,1.0,90
    PC-A,Polycarbonate,1.586,1.20,72,4.00,1.8,1.0,45
    """
  with_inputs(rectangle, catalog, () => {
    expect run_lens("--sphere -1.00 --pupil 3,2") == printed("hidden_cheapest.out")
  })
}

test "the cheapest lens and the best value can each add a row" with scenarios {
  catalog = """
    name,material,index,density,diameter,base_curve,min_center,min_edge,price
    CR-2,CR-39,1.498,1.32,75,2.00,2.0,1.0,35
    CR-6,CR-39,1.498,1.32,70,6.25,2.0,1.0,20
    CR-4,CR-39,1.498,1.32,70,4.00,2.0,1.0,20
    CR-S,CR-39,1.498,1.32,55,2.00,2.0,1.0,10
    HI-1,1.67 high index,1.665,1.35,75,1.00,1.4,1.0,150
    HI-3,1.67 high index,1.665,1.35,70,3.00,1.4,1.0,110
    PC-2,Polycarbonate,1.586,1.20,72,2.00,1.5,1.0,45
    """
  options = "--sphere -5.00 --cylinder -1.00 --axis 20 --pupil -3,2 --eye left"
  with_inputs(octagon, catalog, () => {
    expect run_lens(options) == printed("hidden_best_value.out")
  })
}

test "two lenses of one material get a verdict" with scenarios {
  catalog = """
    name,material,index,density,diameter,base_curve,min_center,min_edge,price
    CR-A,CR-39,1.498,1.32,70,4.00,2.2,1.0,20
    CR-B,CR-39,1.498,1.32,70,2.00,1.8,1.0,32.50
    """
  with_inputs(octagon, catalog, () => {
    expect run_lens("--sphere -3.00 --pupil 3,2 --visible 0.3") == printed("one_material.out")
  })
}

test "if no blank will do, it says why and exits with 1" with scenarios {
  with_inputs(box, basic_blanks, () => {
    result = run_lens("--sphere -1 --pupil 20,0")
    expect result.exit_code == 1
    expect result.stdout.count("too small") == 4 and not result.stdout.contains("Weight")
    expect run_lens("--sphere +9 --pupil 0,0").stdout.count("too flat") == 3
    expect run_lens("--sphere -20 --pupil 0,0").stdout.count("too steep") == 3
  })
}

test "a cylinder of 0 is a sphere, with any axis or none" with scenarios {
  with_inputs(box, basic_blanks, () => {
    expect run_lens("--sphere -5 --cylinder 0 --pupil 0,0") == printed("box.out")
    expect run_lens("--sphere -5 --cylinder 0 --axis 35 --pupil 0,0") == printed("box.out")
  })
}

test "a mistake in the prescription is refused" with scenarios {
  with_inputs(box, basic_blanks, () => {
    expect run_lens("--sphere -1 --cylinder -1 --pupil 0,0") == refused("--cylinder needs --axis")
    expect run_lens("--sphere -1 --cylinder +1 --pupil 0,0") == refused("--cylinder needs --axis")
    expect run_lens("--sphere -1 --axis 90 --pupil 0,0") == refused("--axis needs --cylinder")
    expect run_lens("--sphere -40 --cylinder -0.25 --axis 90 --pupil 0,0")
      == refused("no meridian may be stronger than 40 diopters")
    expect run_lens("--sphere -1.3 --pupil 0,0").stderr.contains("steps of 0.25")
    expect run_lens("--sphere -1 --cylinder -1 --axis 181 --pupil 0,0").exit_code == 2
  })
}

test "a mistake in the pupil or a file is refused" with scenarios {
  with_inputs(box, basic_blanks, () => {
    expect run_lens("--sphere -1 --pupil 31,0")
      == refused("the pupil at 31,0 isn't inside the outline")
    expect run_lens("--sphere -1 --pupil 3").stderr.contains("must be X,Y")
    expect run_command("--frame no.csv --catalog catalog.csv --pupil 0,0 --sphere 0")
      == refused("\"no.csv\": no such file or folder")
  })

  bad_catalog = basic_blanks.replace("1.53", "153")
  with_inputs(box, bad_catalog, () => {
    expect run_lens("--sphere -1 --pupil 0,0")
      == refused("catalog.csv: index: must be 1.3 to 2.2, on line 3")
  })

  // A mistake in the outline is reported ahead of one in the catalog.
  with_inputs("x,y\n0,0\n9,9\n9,0\n0,9\n", bad_catalog, () => {
    expect run_lens("--sphere -1 --pupil 0,0")
      == refused("frame.csv: the side from 0,0 to 9,9 meets the side from 9,0 to 0,9")
  })
}

test "the whole report on a pair" with scenarios {
  options = "--sphere -4.00 --cylinder -1.25 --axis 20 --left-sphere -3.25 --left-cylinder +0.75 --left-axis 75 "
    + "--bridge 18 --pd 32.5,31 --height 20.5,21"
  with_inputs(rectangle, sample_blanks, () => {
    expect run_lens(options) == printed("pair_minus.out")
  })
}

test "one eye's plus lens puts the other on a steeper blank" with scenarios {
  options = "--sphere -1.50 --left-sphere +3.00 --left-cylinder -1.00 --left-axis 140 "
    + "--bridge 18 --pd 65 --height 20.5"
  with_inputs(rectangle, sample_blanks, () => {
    expect run_lens(options) == printed("pair_unlike_eyes.out")
  })
}

test "--match lets a pair use two blanks" with scenarios {
  catalog = """
    name,material,index,density,diameter,base_curve,min_center,min_edge,price
    CR-1,CR-39,1.498,1.32,70,1.0,2.0,1.0,20
    CR-3,CR-39,1.498,1.32,70,3.25,2.0,1.0,20
    HI-1,1.67 high index,1.665,1.35,70,1.0,1.4,1.0,120
    HI-3,1.67 high index,1.665,1.35,70,3.0,1.4,1.0,120
    """
  options = "--sphere -5.00 --left-sphere +1.50 --left-cylinder -0.50 --left-axis 10 "
    + "--bridge 17 --pd 32,32.5 --height 22 --match 2 --visible 1"
  with_inputs(traced, catalog, () => { expect run_lens(options) == printed("pair_two_blanks.out") })
}

test "pairs of one material are named by both blanks, and a lens may repeat" with scenarios {
  catalog = """
    name,material,index,density,diameter,base_curve,min_center,min_edge,price
    CR-A,CR-39,1.498,1.32,70,4.0,2.0,1.0,20
    CR-S,CR-39,1.498,1.32,60,4.0,2.0,1.0,15
    CR-T,CR-39,1.498,1.32,60,3.0,2.0,1.0,15
    CR-B,CR-39,1.498,1.32,70,2.0,2.0,1.0,90
    PC-A,Polycarbonate,1.586,1.2,72,4.0,1.5,1.0,45
    TX-S,Trivex,1.53,1.11,60,4.0,1.5,1.0,70
    """
  options = "--sphere -3.00 --cylinder -0.50 --axis 170 --left-sphere -1.50 "
    + "--bridge 17 --pd 30,34.5 --height 22,21.5"
  with_inputs(traced, catalog, () => {
    expect run_lens(options) == printed("pair_hidden_cheapest.out")
  })
}

test "with no pair, it says why, exits with 1 and leaves the picture alone" with scenarios {
  catalog = """
    name,material,index,density,diameter,base_curve,min_center,min_edge,price
    TX-S,Trivex,1.53,1.11,50,8.0,1.5,1.0,70
    CR-2,CR-39,1.498,1.32,70,2.0,2.0,1.0,20
    PC-2,Polycarbonate,1.586,1.2,72,2.0,1.5,1.0,45
    HI-6,1.67 high index,1.665,1.35,60,6.0,1.4,1.0,120
    CR-8,CR-39,1.498,1.32,60,8.0,2.0,1.0,20
    """
  options = "--sphere -9.00 --left-sphere +5.00 " + "--bridge 17 --pd 30,34.5 --height 22"
  with_inputs(traced, catalog, () => {
    write_file("out.svg", "earlier")
    expect run_lens("{options} --svg out.svg") == CommandResult {
      exit_code: 1,
      stdout: whole_report("pair_none.out"),
      stderr: "lens: no material in the catalog can make this pair\n",
    }

    expect read_file("out.svg") == "earlier"
  })
}

const two_eyes = "--sphere -2.00 --left-sphere -2.50"

// Each of the usual options is added, unless it's given.
fn usual_pair(options: Str) -> Text {
  usual = ["--sphere -2.00", "--left-sphere -2.50", "--bridge 17", "--pd 64", "--height 22"]
  missing = usual.filter(option => not options.words().has(option.cut(' ').0))
  "{missing.join(" ")} {options}"
}

test "base curves may differ by 1 diopter, unless --match says otherwise" with scenarios {
  // Only the wide blank covers the right lens, and it's too flat for the left.
  catalog = """
    name,material,index,density,diameter,base_curve,min_center,min_edge,price
    a-wide,A,1.5,1.25,80,4,2,1,20
    a-steep,A,1.5,1.25,70,5,2,1,20
    b-wide,B,1.5,1.25,80,4,2,1,20
    b-steep,B,1.5,1.25,70,5.01,2,1,20
    """
  with_inputs(box, catalog, () => {
    (option, unpaired) = each(("", 1), (" --match 0.99", 2), (" --match 1.01", 0))
    expect run_lens(usual_pair("--left-sphere +4 --pd 27,32{option}")).stdout.count("too far apart")
      == unpaired
  })
}

test "a pupil that's outside its outline is refused, naming the eye" with scenarios {
  with_inputs(traced, basic_blanks, () => {
    expect run_lens(usual_pair("--pd 32,8")) == refused("the left pupil isn't inside its outline")
    expect run_lens(usual_pair("--height 40,22"))
      == refused("the right pupil isn't inside its outline")
  })
}

test "a missing measurement is refused by name" with scenarios {
  with_inputs(box, basic_blanks, () => {
    expect run_lens("{two_eyes} --bridge 17 --pd 64") == refused("a pair needs --height")
    expect run_lens("{two_eyes} --bridge 17 --height 22") == refused("a pair needs --pd")
    expect run_lens("{two_eyes} --pd 64 --height 22") == refused("a pair needs --bridge")
    expect run_lens("--sphere -2") == refused("--pupil is needed (see --help)")
  })
}

test "a bad value for a pair is refused by name" with scenarios {
  with_inputs(box, basic_blanks, () => {
    for option in [
      "--bridge 0",
      "--bridge -17",
      "--bridge 100.01",
      "--bridge 17.125",
      "--bridge 17,17",
      "--pd 100.01",
      "--pd 32,0",
      "--pd 32.125,32",
      "--height 22,",
      "--height 22,22,22",
      "--match -0.01",
      "--match 25.01",
      "--match 0.125",
      "--left-sphere -1.3",
      "--left-cylinder -1.3",
      "--left-axis 181",
    ] {
      result = run_lens(usual_pair(option))
      expect result.exit_code == 2 and result.stdout == ""
      expect result.stderr.starts_with("lens: {option.cut(' ').0}")
    }
  })
}

test "the options for one lens and for a pair don't mix, even at their defaults" with scenarios {
  with_inputs(box, basic_blanks, () => {
    expect run_lens(usual_pair("--pupil 38,27")) == refused("--pupil can't be used for a pair")
    expect run_lens(usual_pair("--eye right")) == refused("--eye can't be used for a pair")
    for name in ["--left-cylinder", "--left-axis", "--bridge", "--pd", "--height", "--match"] {
      expect run_lens("--sphere -2 {name} 1 --pupil 0,0") == refused("{name} needs --left-sphere")
      expect run_lens("--sphere -2 {name} 1") == refused("{name} needs --left-sphere")
    }
  })
}

test "the left prescription follows the rules of the right" with scenarios {
  with_inputs(box, basic_blanks, () => {
    expect run_lens(usual_pair("--left-cylinder -1"))
      == refused("--left-cylinder needs --left-axis")
    expect run_lens(usual_pair("--left-axis 90")) == refused("--left-axis needs --left-cylinder")
    expect run_lens(usual_pair("--left-sphere -40 --left-cylinder -0.25 --left-axis 90"))
      == refused("the left eye: no meridian may be stronger than 40 diopters")
    expect run_lens(usual_pair("--left-cylinder 0")).stdout
      .contains("\nLeft eye       -2.50 sphere\n")
    expect run_lens(usual_pair("--left-cylinder -1 --left-axis 20"))
      == run_lens(usual_pair("--left-sphere -3.5 --left-cylinder +1 --left-axis 110"))
  })
}

test "--svg draws the pairs, leaves the report as it was and never replaces an input"
    with scenarios {
  with_inputs(box, basic_blanks, () => {
    expect run_lens(usual_pair("--svg out.svg")) == run_lens(usual_pair("--match 1"))
    expect (read_file("out.svg") else "").count("Thickest edge") == 6
    expect run_lens(usual_pair("--svg {each("frame.csv", "catalog.csv")}"))
      == refused("--svg would overwrite an input")
    expect read_file("frame.csv") == box and read_file("catalog.csv") == basic_blanks
    expect run_lens(usual_pair("--svg missing/out.svg")).exit_code == 3
  })
}

// From the sketch to the curves.
fn details_in(text: Str, eye: Eye) -> Text {
  sections = text.split_text("\n\n").list()
  start = sections.find_where(part => part.starts_with("The {eye.name} lens in "))
    else panic("there's a sketch")
  sections[start..start + 4].join("\n").trim()
}

test "each lens of a pair is what a run for that eye gives" (
  right: Mild,
  left: Mild,
  axis: Axis,
  min_edge: MountEdge?,
) with scenarios {
  catalog = "{basic_blanks.lines()[0]}\nsteep,Plain,1.6,1.25,80,8,2,1,20"
  with_inputs(lopsided, catalog, () => {
    mount: Text = if min_edge is some(edge) { " --min-edge {edge}" } else { "" }
    right_eye = options_for(right, -5, axis) + mount
    left_eye = options_for(left, -7, (axis + 25) % 180)
    fitting = "--bridge 17.01 --pd 30.5,35 --height 18,20.25"
    pair = run_lens("{right_eye} {left_eye.replace("--", "--left-")} {fitting}").stdout
    expect details_in(pair, :right)
      == details_in(run_lens("{right_eye} --pupil 3.005,-1").stdout, :right)

    write_file("frame.csv", "x,y\n22,-16\n-10,-19\n-25,-4\n-16,3\n-23,15\n26,18\n")
    expect details_in(pair, :left)
      == details_in(run_lens("{left_eye} --eye left{mount} --pupil 1.495,1.25").stdout, :left)
  })
}

test "--min-edge thickens a plus lens, and the advice follows" with scenarios {
  catalog = """
    name,material,index,density,diameter,base_curve,min_center,min_edge,price
    CR-2,CR-39,1.498,1.32,70,2,2.0,1.0,20
    CR-5,CR-39,1.498,1.32,70,5,2.0,1.0,20
    PC-5,Polycarbonate,1.586,1.2,70,5,1.5,0.8,45
    HI-5,1.67 high index,1.665,1.35,70,5,1.4,1.2,120
    """
  options = "--sphere +3.00 --cylinder -1.00 --axis 40 --pupil 38.5,27 --min-edge 2"
  with_inputs(traced, catalog, () => { expect run_lens(options) == printed("mount_plus.out") })
}

const shallow_blanks = """
  name,material,index,density,diameter,base_curve,min_center,min_edge,price
  CR-2,CR-39,1.498,1.32,70,2,2.0,1.0,20
  PC-2,Polycarbonate,1.586,1.2,70,2,1.5,1.0,45
  HI-2,1.67 high index,1.665,1.35,70,2,1.4,1.0,120
  """

test "--min-edge takes away the advantage of a thin center in a weak minus" with scenarios {
  options = "--sphere -1.00 --pupil 38.5,27 --min-edge 2.2"
  with_inputs(traced, shallow_blanks, () => {
    expect run_lens(options) == printed("mount_weak_minus.out")
  })
}

test "for a strong minus, --min-edge only adds its line" with scenarios {
  options = "--sphere -6.00 --cylinder -0.75 --axis 170 --pupil 38.5,27 --eye left"
  with_inputs(traced, shallow_blanks, () => {
    expected = printed("mount_strong_minus.out")
    expect run_lens("{options} --min-edge 1.75") == expected

    line = "Mount needs    an edge of at least 1.75 mm\n"
    expect run_lens(options) == CommandResult { stdout: expected.stdout.replace(line, "") }
  })
}

test "what the mount needs is given even with no lens" with scenarios {
  with_inputs(traced, shallow_blanks, () => {
    expect run_lens("--sphere +6.00 --min-edge 1.8 --pupil 38.5,27") == CommandResult {
      exit_code: 1,
      stdout: whole_report("mount_none.out"),
      stderr: "lens: no blank in the catalog can make this lens\n",
    }
  })
}

test "the mount's line has the figure that was entered, even if the blanks need more"
    with scenarios {
  with_inputs(box, basic_blanks, () => {
    (written, shown) = each(("0.01", "0.01"), ("0.5", "0.50"), ("20", "20.00"))
    expect run_lens("--sphere -1 --min-edge {written} --pupil 0,0").stdout.lines()[2]
      == "Mount needs    an edge of at least {shown} mm"
  })
}

test "a bad --min-edge is refused by name" with scenarios {
  with_inputs(box, basic_blanks, () => {
    option = "--min-edge {each("0", "-2", "0.009", "2.005", "2.0001", "20.01", "2,2", "thick")}"
    for result in [run_lens("--sphere -1.00 {option} --pupil 0,0"), run_lens(usual_pair(option))] {
      expect result.exit_code == 2 and result.stdout == ""
      expect result.stderr.starts_with("lens: --min-edge")
    }
  })
}

test "one --min-edge serves both eyes" with scenarios {
  options = "--sphere +0.75 --cylinder -0.50 --axis 90 --left-sphere -3.00 "
    + "--bridge 17 --pd 64 --height 22 --min-edge 2.00"
  with_inputs(traced, shallow_blanks, () => {
    expect run_lens(options) == printed("mount_pair.out")
  })
}

test "what the mount needs is given for each eye, even with no pair" with scenarios {
  with_inputs(traced, shallow_blanks.lines()[..3].join("\n"), () => {
    expect run_lens(usual_pair("--sphere -1.00 --left-sphere +6.00 --min-edge 2.5"))
      == CommandResult {
        exit_code: 1,
        stdout: whole_report("mount_pair_none.out"),
        stderr: "lens: no material in the catalog can make this pair\n",
      }
  })
}

test "a cheaper lens that looks as thin as the best value is named" with scenarios {
  with_inputs(rectangle, sample_blanks, () => {
    expect run_lens("--sphere -3.00 --pupil 3,2") == printed("costs_less.out")
  })
}

// PC-D is exactly 0.50 mm thicker than the best value, and PC-B costs the same as PC-C.
test "the lens that costs less needn't be in the tables" with scenarios {
  catalog = """
    name,material,index,density,diameter,base_curve,min_center,min_edge,price
    CR-2,CR-39,1.498,1.32,70,2.00,2.0,1.0,20
    PC-A,Polycarbonate,1.586,1.20,72,2.00,1.4,1.0,90
    PC-B,Polycarbonate,1.586,1.20,72,2.00,1.55,1.0,45
    PC-C,Polycarbonate,1.586,1.20,72,2.00,1.5,1.0,45
    PC-D,Polycarbonate,1.586,1.20,72,2.00,1.6,1.0,40
    HI-2,1.67 high index,1.665,1.35,70,2.00,1.4,1.0,120
    UH-2,1.74 high index,1.735,1.47,70,2.00,1.3,1.0,210
    """
  with_inputs(rectangle, catalog, () => {
    expect run_lens("--sphere -3.00 --pupil 3,2") == printed("costs_less_unshown.out")
  })
}

test "a cheaper pair that looks as thin as the best value is named" with scenarios {
  options = "--sphere -3.00 --cylinder -0.50 --axis 10 --left-sphere -2.50 "
    + "--bridge 18 --pd 64 --height 20"
  with_inputs(rectangle, sample_blanks, () => {
    expect run_lens(options) == printed("pair_costs_less.out")
  })
}

test "a left cylinder without its prefix doesn't replace the right one" with scenarios {
  with_inputs(box, basic_blanks, () => {
    eyes =
      "--sphere -4.00 --cylinder -1.25 --axis 20 --left-sphere -3.00 --cylinder -0.50 --axis 70"
    expect run_lens("{eyes} --bridge 18 --pd 64 --height 20") == given_twice("--cylinder")
  })
}

test "an option can't be given twice, even with the same value" with scenarios {
  with_inputs(box, basic_blanks, () => {
    expect run_lens("--sphere -4.00 --pupil 3,2 --sphere -4.00") == given_twice("--sphere")
  })
}

test "no option that --help lists can be given twice" with scenarios {
  with_inputs(box, basic_blanks, () => {
    names = run_command("--help").stdout.lines().filter_map(line => {
      if line.starts_with("  --") { line.words().first() } else { none }
    })

    expect names.has("--sphere") and names.has("--match")
    for name in names {
      expect run_command("{name} 1 {name} 2") == given_twice(name)
      expect run_command("{name}=1 {name} 1") == given_twice(name)
    }
  })
}

test "the first repeat is named, and no picture is written" with scenarios {
  with_inputs(box, basic_blanks, () => {
    expect run_lens("--svg a.svg --sphere -5 --eye left --eye left --sphere -4 --pupil 0,0")
      == given_twice("--eye")
    expect run_lens(usual_pair("--svg a.svg --svg b.svg")) == given_twice("--svg")
    expect read_file("a.svg") is none and read_file("b.svg") is none
  })
}

fn given_twice(name: Str) -> CommandResult { refused("{name} was given twice (see --help)") }

test "a left lens's report says whose outline it takes" with scenarios {
  options = "--sphere -4.00 --eye left --pupil -3,2"
  with_inputs(cat_eye, sample_blanks, () => {
    expect run_lens(options) == printed("left_outline.out")
  })
}

test "--help says whose outline --frame has to be" with scenarios {
  with_inputs(box, basic_blanks, () => {
    help = run_command("--help").stdout.words().list().join(" ")
    about_frame = (help.cut_text(" --frame PATH ").1 else "").cut_text(" --pupil ").0
    expect about_frame.contains(
      "One lens needs that eye's own outline, and a pair needs the right lens's. This isn't checked"
    )
  })
}

// Any sphere up to 40 diopters, in quarters. The strongest have no lens.
type Allowed = Int where -160 <= it <= 160

test "every report on a left lens alone says whose outline it takes, and no other does" (
  sphere: Allowed,
  min_edge: MountEdge?,
) with scenarios {
  with_inputs(box, basic_blanks, () => {
    mount: Text = if min_edge is some(edge) { " --min-edge {edge}" } else { "" }
    options = options_for(sphere, 0, 180) + mount
    right = run_lens("{options} --pupil 0,0")
    left = run_lens("{options} --eye left --pupil 0,0")
    expect left.exit_code == right.exit_code
    expect left.stdout.lines()[1] == "Outline        taken as the left lens's own, not mirrored"
    expect left.stdout.count("Outline") == 1
    for other in [
      right,
      run_lens("{options} --eye right --pupil 0,0"),
      run_lens(usual_pair(options)),
    ] {
      expect other.stdout.contains("Prescription") and not other.stdout.contains("Outline")
    }
  })
}

test "the report doesn't wrap a long name" with scenarios {
  options = "--sphere -4.00 --pupil 3,2 --svg lens.svg"
  with_inputs(rectangle, long_named_blanks, () => {
    expect run_lens(options) == printed("long_names.out")
  })
}

test "the whole report, for a weak plus in a cat-eye frame" with scenarios {
  options = "--sphere +1.00 --cylinder -1.00 --axis 50 --pupil 2,2 --svg lens.svg"
  with_inputs(cat_eye, sample_blanks, () => { expect run_lens(options) == printed("cat_eye.out") })
}

test "a blank that just covers the outline is offered, and one 0.001 mm smaller isn't"
    with scenarios {
  catalog = """
    name,material,index,density,diameter,base_curve,min_center,min_edge,price
    HI-60,1.67 high index,1.665,1.35,60,1,1.4,1,120
    UH-S,1.74 high index,1.735,1.47,59.999,1,1.3,1,190
    CR-2,CR-39,1.498,1.32,70,2,2,1,20
    CR-9,CR-39,1.498,1.32,70,9,2,1,15
    """
  options = "--sphere -9.00 --pupil 0,0"
  with_inputs(box, catalog, () => { expect run_lens(options) == printed("just_covers.out") })
}

test "the whole report, for a notched outline and two materials that tie" with scenarios {
  notched = "x,y\n-20,-15\n-20,20\n20,20\n20,12\n-5,12\n-5,6\n20,6\n20,-15\n-20,-15\n"
  catalog = """
    name,material,index,density,diameter,base_curve,min_center,min_edge,price,maker
    PC-2,Polycarbonate,1.586,1.2,70,2,1.5,1,25,Acme
    GL-4,Crown glass,1.523,2.54,70,4,2.2,1,60,Acme
    PG-2,Gray polycarbonate,1.586,1.2,70,2,1.5,1,80,Acme
    """
  options = "--sphere -4.00 --cylinder +1.50 --axis 0 --pupil 1,-1"
  with_inputs(notched, catalog, () => { expect run_lens(options) == printed("notched.out") })
}

test "--match 0 still lets a pair use two blanks of one base curve" with scenarios {
  catalog = """
    name,material,index,density,diameter,base_curve,min_center,min_edge,price
    CR-2,CR-39,1.498,1.32,70,2,2,1,20
    PC-A,Polycarbonate,1.586,1.2,72,2,1.4,1,90
    PC-C,Polycarbonate,1.586,1.2,72,2,1.5,1,45
    PC-D,Polycarbonate,1.586,1.2,72,2,1.8,1,30
    PC-E,Polycarbonate,1.586,1.2,72,2.25,1.8,1,25
    HI-2,1.67 high index,1.665,1.35,70,2,1.4,1,120
    UH-2,1.74 high index,1.735,1.47,70,2,1.3,1,210
    """
  options = "--sphere -3.00 --left-sphere -1.75 --bridge 17 --pd 64 --height 22 --match 0"
  with_inputs(traced, catalog, () => {
    expect run_lens(options) == printed("pair_equal_curves.out")
  })
}

test "a power between two steps is refused, and never rounded" with scenarios {
  with_inputs(box, basic_blanks, () => {
    expect run_lens("--sphere -1.30 --pupil 0,0")
      == refused("--sphere must be diopters in steps of 0.25, such as -4.25 (see --help)")
  })
}

test "a pupil that's right on the outline is refused" with scenarios {
  with_inputs(box, basic_blanks, () => {
    expect run_lens("--sphere -2.00 --pupil 24,0")
      == refused("the pupil at 24,0 isn't inside the outline")
  })
}

test "an outline that crosses itself is refused, even with the pupil in a loop" with scenarios {
  with_inputs("x,y\n-24,-18\n24,18\n24,-18\n-24,18\n", basic_blanks, () => {
    expect run_lens("--sphere -2.00 --pupil 15,0")
      == refused("frame.csv: the side from -24,-18 to 24,18 meets the side from 24,-18 to -24,18")
  })
}

test "a catalog that repeats a name is refused" with scenarios {
  catalog = """
    name,material,index,density,diameter,base_curve,min_center,min_edge,price
    CR-2,CR-39,1.498,1.32,70,2,2,1,20
    CR-2,CR-39,1.498,1.32,70,4,2,1,20
    """
  with_inputs(box, catalog, () => {
    expect run_lens("--sphere -2.00 --pupil 0,0")
      == refused("catalog.csv: more than one blank is named CR-2")
  })
}
