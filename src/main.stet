// The command: it reads the options and files, and writes the results.
import cli
import io
import system
import ./prescription { Axis, Form, Power, Prescription }

// Finds the thinnest lens for a prescription and a frame, and compares materials.
data Options {
  sphere: Power,     // in diopters, in steps of 0.25
  cylinder: Power?,  // in plus or minus form
  axis: Axis?,       // the cylinder's axis, in degrees
}

Options is cli.Cli {
  sphere as "--sphere D", cylinder as "--cylinder D", axis as "--axis DEGREES"
}

// Each case holds the message for the user.
type Failure = bad_input(Text) | write_failed(Text)

fn read_prescription(options: Options) -> Prescription {
  form = match (options.cylinder, options.axis) {
    (some(cylinder), some(axis)) => Form { sphere: options.sphere, cylinder, axis }
    (some(cylinder), none) if cylinder.quarters != 0 => {
      fail Failure.bad_input("--cylinder needs --axis")
    }
    (none, some(_)) => fail Failure.bad_input("--axis needs --cylinder")
    (_, none) => Form { sphere: options.sphere, cylinder: Power { quarters: 0 }, axis: 180 }
  }

  Prescription.of(form) else fail Failure.bad_input("no meridian may be stronger than 40 diopters")
}

fn print(text: Str) {
  io.with_stdout(add => add(text)) catch e {
    fail Failure.write_failed("the output is incomplete: {e}")
  }
}

fn run(options: Options) { print("Prescription: {read_prescription(options)}\n") }

fn report_error(exit_code: u8, message: Str) -> u8 {
  io.report(exit_code, "lens: {system.unquoted_line(message)}")
}

fn main() -> u8 {
  options = cli.read<Options>("lens") catch e { return cli.report(e) }
  run(options) catch failure {
    return match failure {
      :bad_input(message) => report_error(2, message)
      :write_failed(message) => report_error(3, message)
    }
  }

  0
}
