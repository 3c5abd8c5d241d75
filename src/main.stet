// The command: it reads the options and files, and writes the results.
import cli
import io
import system
import ./advice { Visible }
import ./catalog { Blank, read_blanks }
import ./comparison { compare }
import ./eye { Eye }
import ./frame { Frame }
import ./lens { Job }
import ./outline { Outline, Point }
import ./picture { picture }
import ./prescription { Axis, Form, Power, Prescription }
import ./report { report }

// Finds the thinnest lens for a prescription and a frame, and compares materials.
// Lengths are in millimeters, as seen facing the wearer, with x to the right and y upward.
data Options {
  sphere: Power,     // in diopters, in steps of 0.25
  cylinder: Power?,  // in plus or minus form
  axis: Axis?,       // the cylinder's axis
  frame: cli.File,   // the outline: a CSV file with the columns x and y
  pupil: Point,      // where the pupil is, in the outline's coordinates
  // the blanks: a CSV file with the columns name, material, index, density, diameter, base_curve,
  // min_center, min_edge and price
  catalog: cli.File,
  eye: Eye = :right,       // which eye it is, to name the nasal and temporal sides
  visible: Visible = 0.5,  // the least difference in thickness that counts as visible
  svg: cli.File?,          // also save a picture of each lens that's shown
}

Options is cli.Cli {
  sphere as "--sphere D"
  cylinder as "--cylinder D"
  axis as "--axis DEGREES"
  pupil as "--pupil X,Y"
  eye as "--eye"
  visible as "--visible MM"
}

type Failure = no_lens | bad_input(Text) | write_failed(Text)

fn read_prescription(options: Options) -> Prescription {
  form = match (options.cylinder, options.axis) {
    (some(cylinder), some(axis)) => Form { sphere: options.sphere, cylinder, axis }
    (some(cylinder), none) if cylinder.quarters != 0 => {
      fail Failure.bad_input("--cylinder needs --axis")
    }
    (none, some(_)) => fail Failure.bad_input("--axis needs --cylinder")
    (_, none) => Form { sphere: options.sphere, cylinder: Power { quarters: 0 }, axis: 180 }
  }

  Prescription.of(form) else fail Failure.bad_input("no meridian may be stronger than 40 diopters")
}

fn read_input(path: Path) -> Text {
  io.read_text(path) catch e { fail Failure.bad_input("{e}") }
}

fn read_frame(options: Options) -> Frame {
  text = read_input(options.frame.path())
  outline = Outline.read(text) catch e { fail Failure.bad_input("{options.frame}: {e}") }
  Frame.of(outline, options.pupil)
    else fail Failure.bad_input("the pupil at {options.pupil} isn't inside the outline")
}

fn read_catalog(options: Options) -> List<Blank> {
  text = read_input(options.catalog.path())
  read_blanks(text) catch e { fail Failure.bad_input("{options.catalog}: {e}") }
}

fn print(text: Str) {
  io.with_stdout(add => add(text)) catch e {
    fail Failure.write_failed("the output is incomplete: {e}")
  }
}

fn save_picture(path: Path, svg: Str) {
  io.save_or_print(path, add => add(svg)) catch e { fail Failure.write_failed("{e}") }
}

fn refuse_to_overwrite(output: Path, input: Path) {
  is_same = io.is_same_file(output, input) catch e { fail Failure.write_failed("{e}") }
  if is_same { fail Failure.bad_input("--svg would overwrite an input") }
}

fn run(options: Options) {
  job = Job { prescription: read_prescription(options), frame: read_frame(options) }
  comparison = compare(job, read_catalog(options), options.visible)
  if options.svg is some(file) {
    refuse_to_overwrite(file.path(), options.frame.path())
    refuse_to_overwrite(file.path(), options.catalog.path())
    if picture(job, comparison, options.eye) is some(svg) { save_picture(file.path(), svg) }
  }

  print(report(job, comparison, options.eye))
  if comparison.offers.is_empty() { fail Failure.no_lens }
}

fn report_error(exit_code: u8, message: Str) -> u8 {
  io.report(exit_code, "lens: {system.unquoted_line(message)}")
}

fn main() -> u8 {
  options = cli.read<Options>("lens") catch e { return cli.report(e) }
  run(options) catch failure {
    return match failure {
      :no_lens => report_error(1, "no blank in the catalog can make this lens")
      :bad_input(message) => report_error(2, message)
      :write_failed(message) => report_error(3, message)
    }
  }

  0
}
