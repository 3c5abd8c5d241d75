// The command: it reads the options and files, and writes the results.
import cli
import io
import system
import ./advice { Visible }
import ./catalog { Blank, Minimum, read_blanks }
import ./comparison { compare }
import ./eye { Eye }
import ./fitting { Fitting, Hundredths, Measurement, Reading }
import ./frame { Frame }
import ./glasses { PairJob, compare_pairs }
import ./lens { Job }
import ./outline { Outline, Point }
import ./pairing { Tolerance }
import ./picture { pair_picture, picture }
import ./prescription { Axis, Form, Power, Prescription }
import ./report { pair_report, report }

type MountEdge = Hundredths where 0.01 <= it <= 20  // in millimeters

// Finds the thinnest lens, or pair of lenses, for a prescription and a frame, and compares
// materials. Lengths are in millimeters, as seen facing the wearer, with x to the right and y
// upward.
data Options {
  sphere: Power,     // in diopters, in steps of 0.25
  cylinder: Power?,  // in plus or minus form
  axis: Axis?,       // the cylinder's axis
  // the outline. One lens needs that eye's own outline, and a pair needs the right lens's. This
  // isn't checked. It's a CSV file with the columns x and y
  frame: cli.File,
  pupil: Point?,  // where the pupil is, in the outline's coordinates (required for one lens)
  // the blanks: a CSV file with the columns name, material, index, density, diameter, base_curve,
  // min_center, min_edge and price
  catalog: cli.File,
  // which eye one lens is for, to name the nasal and temporal sides (right by default)
  eye: Eye?,
  visible: Visible = 0.5,  // the least difference in thickness that counts as visible
  svg: cli.File?,          // also save a picture of each lens or pair that's shown
  // the least edge that a grooved or drilled mount needs, all around each lens, in steps of 0.01
  min_edge: MountEdge?,
  // asks for a pair: the left eye's sphere. --sphere, --cylinder and --axis are then the right
  // eye's
  left_sphere: Power?,
  left_cylinder: Power?,  // the left eye's cylinder
  left_axis: Axis?,       // the left cylinder's axis
  bridge: Measurement?,   // the gap between the boxes around the outlines (required for a pair)
  // from the middle of the bridge to each pupil, or one number for the total (required for a pair)
  pd: Reading?,
  // of each pupil above the outline's lowest point, or one number for both (required for a pair)
  height: Reading?,
  tolerance: Tolerance?,  // the most that a pair's base curves may differ by (1 by default)
}

Options is cli.Cli {
  sphere as "--sphere D"
  cylinder as "--cylinder D"
  axis as "--axis DEGREES"
  pupil as "--pupil X,Y"
  eye as "--eye"
  visible as "--visible MM"
  min_edge as "--min-edge MM"
  left_sphere as "--left-sphere D"
  left_cylinder as "--left-cylinder D"
  left_axis as "--left-axis DEGREES"
  bridge as "--bridge MM"
  pd as "--pd R,L"
  height as "--height R,L"
  tolerance as "--match D"
}

fn Options.mount_edge(self) -> Minimum? { @min_edge.map(edge => Minimum.units(10 * edge.units)) }

// Whether the job asks for just the edge that was entered, or for none if none was.
spec fn has_entered_edge(job: Job, options: Options) -> Bool {
  match options.min_edge {
    some(entered) => job.mount_edge is some(needed) and needed.units == 10 * entered.units
    none => job.mount_edge is none
  }
}

type Failure = no_lens | no_pair | bad_input(Text) | write_failed(Text)

// The names of the three options begin with `prefix`.
fn read_form(prefix: Str, sphere: Power, cylinder: Power?, axis: Axis?) -> Form {
  match (cylinder, axis) {
    (some(power), some(degrees)) => Form { sphere, cylinder: power, axis: degrees }
    (some(power), none) if power.quarters != 0 => {
      fail Failure.bad_input("{prefix}cylinder needs {prefix}axis")
    }
    (none, some(_)) => fail Failure.bad_input("{prefix}axis needs {prefix}cylinder")
    (_, none) => Form { sphere, cylinder: Power { quarters: 0 }, axis: 180 }
  }
}

fn read_input(path: Path) -> Text {
  io.read_text(path) catch e { fail Failure.bad_input("{e}") }
}

fn read_outline(options: Options) -> Outline {
  text = read_input(options.frame.path())
  Outline.read(text) catch e { fail Failure.bad_input("{options.frame}: {e}") }
}

const too_strong = "no meridian may be stronger than 40 diopters"

fn read_job(options: Options) -> Job {
  for (name, is_given) in [
    ("--left-cylinder", options.left_cylinder is not none),
    ("--left-axis", options.left_axis is not none),
    ("--bridge", options.bridge is not none),
    ("--pd", options.pd is not none),
    ("--height", options.height is not none),
    ("--match", options.tolerance is not none),
  ] {
    if is_given { fail Failure.bad_input("{name} needs --left-sphere") }
  }

  pupil = options.pupil else fail Failure.bad_input("--pupil is needed (see --help)")
  form = read_form("--", options.sphere, options.cylinder, options.axis)
  prescription = Prescription.of(form) else fail Failure.bad_input(too_strong)
  frame = Frame.of(read_outline(options), pupil)
    else fail Failure.bad_input("the pupil at {pupil} isn't inside the outline")
  Job { prescription, frame, mount_edge: options.mount_edge() }
}

fn read_pair_job(options: Options, left_sphere: Power) -> PairJob {
  if options.pupil is not none { fail Failure.bad_input("--pupil can't be used for a pair") }
  if options.eye is not none { fail Failure.bad_input("--eye can't be used for a pair") }

  fitting = Fitting {
    bridge: options.bridge else fail Failure.bad_input("a pair needs --bridge"),
    pd: options.pd else fail Failure.bad_input("a pair needs --pd"),
    height: options.height else fail Failure.bad_input("a pair needs --height"),
  }

  right = read_form("--", options.sphere, options.cylinder, options.axis)
  left = read_form("--left-", left_sphere, options.left_cylinder, options.left_axis)
  outline = read_outline(options)
  PairJob {
    right: fitted_job(right, outline, fitting, :right, options.mount_edge()),
    left: fitted_job(left, outline, fitting, :left, options.mount_edge()),
    bridge: fitting.bridge,
    tolerance: options.tolerance else 1,
  }
}

fn fitted_job(
  form: Form,
  outline: Outline,
  fitting: Fitting,
  eye: Eye,
  mount_edge: Minimum?,
) -> Job {
  prescription =
    Prescription.of(form) else fail Failure.bad_input("the {eye.name} eye: {too_strong}")
  frame = fitting.frame(outline, eye)
    else fail Failure.bad_input("the {eye.name} pupil isn't inside its outline")
  Job { prescription, frame, mount_edge }
}

fn read_catalog(options: Options) -> List<Blank> {
  text = read_input(options.catalog.path())
  read_blanks(text) catch e { fail Failure.bad_input("{options.catalog}: {e}") }
}

fn print(text: Str) {
  io.with_stdout(add => add(text)) catch e {
    fail Failure.write_failed("the output is incomplete: {e}")
  }
}

fn save_picture(path: Path, svg: Str) {
  io.save_or_print(path, add => add(svg)) catch e { fail Failure.write_failed("{e}") }
}

fn refuse_to_overwrite(output: Path, input: Path) {
  is_same = io.is_same_file(output, input) catch e { fail Failure.write_failed("{e}") }
  if is_same { fail Failure.bad_input("--svg would overwrite an input") }
}

fn refuse_to_overwrite_inputs(output: Path, options: Options) {
  refuse_to_overwrite(output, options.frame.path())
  refuse_to_overwrite(output, options.catalog.path())
}

fn advise_on_lens(options: Options) {
  claim before compare(asked, _, _) { has_entered_edge(asked, options) }
  claim before report(asked, shown, _) {
    has_entered_edge(asked, options) and every offer in shown.offers { offer.can_be_mounted(asked) }
  }

  job = read_job(options)
  eye = options.eye else :right
  comparison = compare(job, read_catalog(options), options.visible)
  if options.svg is some(file) {
    refuse_to_overwrite_inputs(file.path(), options)
    if picture(job, comparison, eye) is some(svg) { save_picture(file.path(), svg) }
  }

  print(report(job, comparison, eye))
  if comparison.offers.is_empty() { fail Failure.no_lens }
}

fn advise_on_pair(options: Options, left_sphere: Power) {
  claim before compare_pairs(asked, _, _) {
    has_entered_edge(asked.right, options) and has_entered_edge(asked.left, options)
  }

  // One figure serves both eyes.
  claim before pair_report(asked, shown) {
    has_entered_edge(asked.right, options) and every offer in shown.offers {
      offer.right.can_be_mounted(asked.right) and offer.left.can_be_mounted(asked.right)
    }
  }

  job = read_pair_job(options, left_sphere)
  comparison = compare_pairs(job, read_catalog(options), options.visible)
  if options.svg is some(file) {
    refuse_to_overwrite_inputs(file.path(), options)
    if pair_picture(job, comparison) is some(svg) { save_picture(file.path(), svg) }
  }

  print(pair_report(job, comparison))
  if comparison.offers.is_empty() { fail Failure.no_pair }
}

fn run(options: Options) {
  match options.left_sphere {
    some(left_sphere) => advise_on_pair(options, left_sphere)
    none => advise_on_lens(options)
  }
}

fn report_error(exit_code: u8, message: Str) -> u8 {
  io.report(exit_code, "lens: {system.unquoted_line(message)}")
}

fn main() -> u8 {
  options = cli.read<Options>("lens", reject_repeats: true) catch e { return cli.report(e) }
  run(options) catch failure {
    return match failure {
      :no_lens => report_error(1, "no blank in the catalog can make this lens")
      :no_pair => report_error(1, "no material in the catalog can make this pair")
      :bad_input(message) => report_error(2, message)
      :write_failed(message) => report_error(3, message)
    }
  }

  0
}
