// The report on one lens.
import server/scenarios { read_file, run_command }
import ../catalog { MountEdge }
import ../main { Mild, basic_blanks, box, options_for, printed, run_lens, usual_pair, with_inputs }
import ../prescription { Axis }
import ../samples { cat_eye, long_named_blanks, lopsided, rectangle, sample_blanks }

const mixed_blanks = """
  name,material,index,density,diameter,base_curve,min_center,min_edge,price
  plain,Plain,1.5,1.25,70,5.3,2,1,20
  flat,Plain,1.5,1.25,70,0.5,2,1,20
  mid,Middle,1.53,1.1,70,9,3.4,1.5,35
  high,High,1.74,1.47,70,4,1.5,1,90
  deep,Middle,1.53,1.47,70,15.1,1.5,1,90
  small,High,1.74,1.47,55,1,1,1,80
  """

// Any sphere up to 40 diopters, in quarters. The strongest have no lens.
type Allowed = Int where -160 <= it <= 160

// surfaces.tests works out Plain's curves and thickest edge by hand.
test "the whole report" with scenarios {
  with_inputs(box, basic_blanks, () => {
    expect run_lens("--sphere -5 --pupil 0,0") == printed("box.out")
  })
}

// Nothing here is symmetric or left to a default, so a figure in the wrong place shows.
test "the whole report, for a toric left lens in a lopsided frame" with scenarios {
  options = "--pupil -3,1.5 --sphere -4.5 --cylinder +6.25 --axis 125 --eye left --visible 1.7"
  with_inputs(lopsided, mixed_blanks, () => {
    expect run_lens("{options} --svg out.svg") == printed("lopsided.out")

    svg = read_file("out.svg") else ""
    for words in [
      "The left eye: +1.75 -6.25 x 35 (or -4.50 +6.25 x 125)",
      "Facing the wearer, with the temporal side on the right.",
      "1.78 mm thinner: visibly thinner",
      "1.61 mm thicker: no visible difference",
    ] {
      expect svg.count(">{words}") == 1
    }
  })
}

test "the whole report, for a weak plus in a cat-eye frame" with scenarios {
  options = "--sphere +1.00 --cylinder -1.00 --axis 50 --pupil 2,2 --svg lens.svg"
  with_inputs(cat_eye, sample_blanks, () => { expect run_lens(options) == printed("cat_eye.out") })
}

test "the whole report, for a notched outline and two materials that tie" with scenarios {
  notched = "x,y\n-20,-15\n-20,20\n20,20\n20,12\n-5,12\n-5,6\n20,6\n20,-15\n-20,-15\n"
  catalog = """
    name,material,index,density,diameter,base_curve,min_center,min_edge,price,maker
    PC-2,Polycarbonate,1.586,1.2,70,2,1.5,1,25,Acme
    GL-4,Crown glass,1.523,2.54,70,4,2.2,1,60,Acme
    PG-2,Gray polycarbonate,1.586,1.2,70,2,1.5,1,80,Acme
    """
  options = "--sphere -4.00 --cylinder +1.50 --axis 0 --pupil 1,-1"
  with_inputs(notched, catalog, () => { expect run_lens(options) == printed("notched.out") })
}

test "the report doesn't wrap a long name" with scenarios {
  options = "--sphere -4.00 --pupil 3,2 --svg lens.svg"
  with_inputs(rectangle, long_named_blanks, () => {
    expect run_lens(options) == printed("long_names.out")
  })
}

test "both cylinder forms print the same report" (sphere: Mild, cylinder: Mild, axis: Axis)
    with scenarios {
  with_inputs(box, basic_blanks, () => {
    written = run_lens("{options_for(sphere, cylinder, axis)} --pupil -3,1.5")
    transposed = options_for(sphere + cylinder, -cylinder, (axis + 90) % 180)
    expect written.stdout.starts_with("Prescription")
    expect run_lens("{transposed} --pupil -3,1.5") == written
  })
}

test "a cylinder of 0 is a sphere, with any axis or none" with scenarios {
  with_inputs(box, basic_blanks, () => {
    expect run_lens("--sphere -5 --cylinder 0 --pupil 0,0") == printed("box.out")
    expect run_lens("--sphere -5 --cylinder 0 --axis 35 --pupil 0,0") == printed("box.out")
  })
}

// Each of the three materials has a line for it, and so does the drawing.
test "a pupil toward the nose puts the thickest edge toward the temple" with scenarios {
  with_inputs(box, basic_blanks, () => {
    expect run_lens("--sphere -5 --pupil 3,2").stdout.count("mm at 217°, lower temporal") == 4
    expect run_lens("--sphere -5 --eye left --pupil -3,2").stdout
        .count("mm at 323°, lower temporal")
      == 4
  })
}

test "an edge that's even has no thickest place" with scenarios {
  with_inputs(box, basic_blanks.replace("5.3", "0"), () => {
    expect run_lens("--sphere 0 --pupil 0,0").stdout.count("2.00 mm all around") == 4
  })
}

test "a blank that just covers the outline is offered, and one 0.001 mm smaller isn't"
    with scenarios {
  catalog = """
    name,material,index,density,diameter,base_curve,min_center,min_edge,price
    HI-60,1.67 high index,1.665,1.35,60,1,1.4,1,120
    UH-S,1.74 high index,1.735,1.47,59.999,1,1.3,1,190
    CR-2,CR-39,1.498,1.32,70,2,2,1,20
    CR-9,CR-39,1.498,1.32,70,9,2,1,15
    """
  options = "--sphere -9.00 --pupil 0,0"
  with_inputs(box, catalog, () => { expect run_lens(options) == printed("just_covers.out") })
}

test "if no blank will do, it says why and exits with 1" with scenarios {
  with_inputs(box, basic_blanks, () => {
    result = run_lens("--sphere -1 --pupil 20,0")
    expect result.exit_code == 1
    expect result.stdout.count("too small") == 4 and not result.stdout.contains("Weight")
    expect run_lens("--sphere +9 --pupil 0,0").stdout.count("too flat") == 3
    expect run_lens("--sphere -20 --pupil 0,0").stdout.count("too steep") == 3
  })
}

test "a left lens's report says whose outline it takes" with scenarios {
  options = "--sphere -4.00 --eye left --pupil -3,2"
  with_inputs(cat_eye, sample_blanks, () => {
    expect run_lens(options) == printed("left_outline.out")
  })
}

test "--help says whose outline --frame has to be" with scenarios {
  with_inputs(box, basic_blanks, () => {
    help = run_command("--help").stdout.words().list().join(" ")
    about_frame = (help.cut_text(" --frame PATH ").1 else "").cut_text(" --pupil ").0
    expect about_frame.contains(
      "One lens needs that eye's own outline, and a pair needs the right lens's. This isn't checked"
    )
  })
}

test "every report on a left lens alone says whose outline it takes, and no other does" (
  sphere: Allowed,
  min_edge: MountEdge?,
) with scenarios {
  with_inputs(box, basic_blanks, () => {
    mount: Text = if min_edge is some(edge) { " --min-edge {edge}" } else { "" }
    options = options_for(sphere, 0, 180) + mount
    right = run_lens("{options} --pupil 0,0")
    left = run_lens("{options} --eye left --pupil 0,0")
    expect left.exit_code == right.exit_code
    expect left.stdout.lines()[1] == "Outline        taken as the left lens's own, not mirrored"
    expect left.stdout.count("Outline") == 1
    for other in [
      right,
      run_lens("{options} --eye right --pupil 0,0"),
      run_lens(usual_pair(options)),
    ] {
      expect other.stdout.contains("Prescription") and not other.stdout.contains("Outline")
    }
  })
}
