// Saving the picture with --svg.
import server/scenarios { read_file }
import ../main { basic_blanks, box, printed, refused, run_lens, usual_pair, with_inputs }

test "--svg saves a picture, and leaves the report as it was" with scenarios {
  with_inputs(box, basic_blanks, () => {
    expect run_lens("--sphere -5 --svg out.svg --pupil 0,0") == printed("box.out")
    expect (read_file("out.svg") else "").count("Thickest edge") == 3
  })
}

test "--svg never replaces an input, and saves nothing if there's no lens" with scenarios {
  with_inputs(box, basic_blanks, () => {
    expect run_lens("--sphere -5 --svg frame.csv --pupil 0,0")
      == refused("--svg would overwrite an input")
    expect run_lens("--sphere -5 --svg ./catalog.csv --pupil 0,0")
      == refused("--svg would overwrite an input")
    expect read_file("frame.csv") == box and read_file("catalog.csv") == basic_blanks
    expect run_lens("--sphere +9 --svg out.svg --pupil 0,0").exit_code == 1
    expect read_file("out.svg") is none
    expect run_lens("--sphere -5 --svg missing/out.svg --pupil 0,0").exit_code == 3
  })
}

test "--svg draws the pairs, leaves the report as it was and never replaces an input"
    with scenarios {
  with_inputs(box, basic_blanks, () => {
    expect run_lens(usual_pair("--svg out.svg")) == run_lens(usual_pair("--match 1"))
    expect (read_file("out.svg") else "").count("Thickest edge") == 6
    expect run_lens(usual_pair("--svg {each("frame.csv", "catalog.csv")}"))
      == refused("--svg would overwrite an input")
    expect read_file("frame.csv") == box and read_file("catalog.csv") == basic_blanks
    expect run_lens(usual_pair("--svg missing/out.svg")).exit_code == 3
  })
}
