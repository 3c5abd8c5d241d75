// The command line, and the job that it asks for.
import cli
import ./advice { Visible }
import ./catalog { MountEdge }
import ./eye { Eye }
import ./failure { Failure }
import ./fitting { Fitting, Measurement, Reading }
import ./frame { Frame }
import ./glasses { PairJob }
import ./lens { Job }
import ./millimeters { as_mm }
import ./outline { Outline, Point }
import ./pairing { Tolerance }
import ./prescription { Axis, Form, Power, Prescription }

// Finds the thinnest lens, or pair of lenses, for a prescription and a frame, and compares
// materials. Lengths are in millimeters, as seen facing the wearer, with x to the right and y
// upward.
pub data Options {
  sphere: Power,     // in diopters, in steps of 0.25
  cylinder: Power?,  // in plus or minus form
  axis: Axis?,       // the cylinder's axis
  // the outline. One lens needs that eye's own outline, and a pair needs the right lens's. This
  // isn't checked. It's a CSV file with the columns x and y
  frame: cli.File,
  pupil: Point?,  // where the pupil is, in the outline's coordinates (required for one lens)
  // the blanks: a CSV file with the columns name, material, index, density, diameter, base_curve,
  // min_center, min_edge and price
  catalog: cli.File,
  // which eye one lens is for, to name the nasal and temporal sides (right by default)
  eye: Eye?,
  visible: Visible = 0.5,  // the least difference in thickness that counts as visible
  svg: cli.File?,          // also save a picture of each lens or pair that's shown
  // the least edge that a grooved or drilled mount needs, all around each lens, in steps of 0.01
  min_edge: MountEdge?,
  // asks for a pair: the left eye's sphere. --sphere, --cylinder and --axis are then the right
  // eye's
  left_sphere: Power?,
  left_cylinder: Power?,  // the left eye's cylinder
  left_axis: Axis?,       // the left cylinder's axis
  bridge: Measurement?,   // the gap between the boxes around the outlines (required for a pair)
  // from the middle of the bridge to each pupil, or one number for the total (required for a pair)
  pd: Reading?,
  // of each pupil above the outline's lowest point, or one number for both (required for a pair)
  height: Reading?,
  tolerance: Tolerance?,  // the most that a pair's base curves may differ by (1 by default)
}

Options is cli.Cli {
  sphere as "--sphere D"
  cylinder as "--cylinder D"
  axis as "--axis DEGREES"
  pupil as "--pupil X,Y"
  eye as "--eye"
  visible as "--visible MM"
  min_edge as "--min-edge MM"
  left_sphere as "--left-sphere D"
  left_cylinder as "--left-cylinder D"
  left_axis as "--left-axis DEGREES"
  bridge as "--bridge MM"
  pd as "--pd R,L"
  height as "--height R,L"
  tolerance as "--match D"
}

// Whether the job asks for just the edge that was entered, or for none if none was. The job counts
// in thousandths, and the option in hundredths.
pub spec fn has_entered_edge(job: Job, options: Options) -> Bool {
  match options.min_edge {
    some(entered) => job.mount_edge is some(needed) and needed.units == 10 * entered.units
    none => job.mount_edge is none
  }
}

// Here and for a pair, the outline is read only when it's needed, so that a missing or misplaced
// option is reported ahead of a mistake in the file.
pub fn Options.lens_job(self, read_outline: fn() -> Outline fails Failure) -> Job {
  claim if succeeds { has_entered_edge(result, self) }

  for (name, is_given) in [
    ("--left-cylinder", @left_cylinder is not none),
    ("--left-axis", @left_axis is not none),
    ("--bridge", @bridge is not none),
    ("--pd", @pd is not none),
    ("--height", @height is not none),
    ("--match", @tolerance is not none),
  ] {
    if is_given { fail Failure.bad_input("{name} needs --left-sphere") }
  }

  pupil = @pupil else fail Failure.bad_input("--pupil is needed (see --help)")
  form = read_form("--", @sphere, @cylinder, @axis)
  @job_for(form, "", () => {
    Frame.of(read_outline(), pupil)
      else fail Failure.bad_input("the pupil at {pupil} isn't inside the outline")
  })
}

pub fn Options.pair_job(
  self,
  left_sphere: Power,
  read_outline: fn() -> Outline fails Failure,
) -> PairJob {
  claim if succeeds {
    has_entered_edge(result.right, self) and has_entered_edge(result.left, self)
  }

  if @pupil is not none { fail Failure.bad_input("--pupil can't be used for a pair") }
  if @eye is not none { fail Failure.bad_input("--eye can't be used for a pair") }

  fitting = Fitting {
    bridge: @bridge else fail Failure.bad_input("a pair needs --bridge"),
    pd: @pd else fail Failure.bad_input("a pair needs --pd"),
    height: @height else fail Failure.bad_input("a pair needs --height"),
  }

  right = read_form("--", @sphere, @cylinder, @axis)
  left = read_form("--left-", left_sphere, @left_cylinder, @left_axis)
  outline = read_outline()
  PairJob {
    right: @job_for(right, "the right eye: ", () => fitted_frame(outline, fitting, :right)),
    left: @job_for(left, "the left eye: ", () => fitted_frame(outline, fitting, :left)),
    bridge: fitting.bridge,
    tolerance: @tolerance else 1,
  }
}

// One eye's job. `whose` begins a message about its prescription, which is checked before its
// frame.
fn Options.job_for(self, form: Form, whose: Str, frame: fn() -> Frame fails Failure) -> Job {
  prescription = Prescription.of(form)
    else fail Failure.bad_input("{whose}no meridian may be stronger than 40 diopters")
  Job { prescription, frame: frame(), mount_edge: @min_edge.map(edge => as_mm(edge)) }
}

fn fitted_frame(outline: Outline, fitting: Fitting, eye: Eye) -> Frame {
  fitting.frame(outline, eye)
    else fail Failure.bad_input("the {eye.name} pupil isn't inside its outline")
}

// The names of the three options begin with `prefix`.
fn read_form(prefix: Str, sphere: Power, cylinder: Power?, axis: Axis?) -> Form {
  match (cylinder, axis) {
    (some(power), some(degrees)) => Form { sphere, cylinder: power, axis: degrees }
    (some(power), none) if power.quarters != 0 => {
      fail Failure.bad_input("{prefix}cylinder needs {prefix}axis")
    }
    (none, some(_)) => fail Failure.bad_input("{prefix}axis needs {prefix}cylinder")
    (_, none) => Form { sphere, cylinder: Power { quarters: 0 }, axis: 180 }
  }
}
