// Runs the real main on a simulated machine, for the tests in command/.
import server/scenarios { CommandResult, run_command }

pub const box = "x,y\n-24,-18\n24,-18\n24,18\n-24,18\n"

pub const basic_blanks = """
  name,material,index,density,diameter,base_curve,min_center,min_edge,price
  plain,Plain,1.5,1.25,70,5.3,2,1,20
  mid,Middle,1.53,1.1,70,5.3,2,1,35
  high,High,1.74,1.47,70,5.3,2,1,90
  small,High,1.74,1.47,55,1,1,1,80
  """

// Runs the scene on a machine that has these two as frame.csv and catalog.csv.
pub fn with_inputs(outline: Str, catalog: Str, scene: fn()) {
  scenarios.run(
    main,
    autostart: false,
    files: [("frame.csv", outline), ("catalog.csv", catalog)],
    scene,
  )
}

// Runs the command on those inputs.
pub fn run_lens(options: Str) -> CommandResult {
  run_command("--frame frame.csv --catalog catalog.csv {options}")
}

pub type Mild = Int where -24 <= it <= 24  // in quarter diopters

pub fn options_for(sphere: Int, cylinder: Int, axis: Int) -> Text {
  "--sphere {F64(sphere) / 4.0} --cylinder {F64(cylinder) / 4.0} --axis {axis}"
}

// Each of the usual options is added, unless it's given.
pub fn usual_pair(options: Str) -> Text {
  usual = ["--sphere -2.00", "--left-sphere -2.50", "--bridge 17", "--pd 64", "--height 22"]
  missing = usual.filter(option => not options.words().has(option.cut(' ').0))
  "{missing.join(" ")} {options}"
}

const reports = embed "../test/reports/"

pub fn whole_report(name: Str) -> Str {
  (_, bytes) =
    reports.first_where(((file, _)) => file == name) else panic("{name} is in test/reports")
  bytes.utf8() else panic("a report is text")
}

// A run that succeeds, and prints the report in this file.
pub fn printed(name: Str) -> CommandResult { CommandResult { stdout: whole_report(name) } }

pub fn refused(message: Str) -> CommandResult {
  CommandResult { exit_code: 2, stderr: "lens: {message}\n" }
}
