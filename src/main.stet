// The command: it reads the options and files, and writes the results.
import cli
import io
import system
import ./catalog { Blank, read_blanks }
import ./comparison { compare }
import ./failure { Failure }
import ./glasses { compare_pairs }
import ./options { Options, has_entered_edge }
import ./outline { Outline }
import ./picture { pair_picture, picture }
import ./prescription { Power }
import ./report { pair_report, report }

fn read_input(path: Path) -> Text {
  io.read_text(path) catch e { fail Failure.bad_input("{e}") }
}

fn read_outline(options: Options) -> Outline {
  text = read_input(options.frame.path())
  Outline.read(text) catch e { fail Failure.bad_input("{options.frame}: {e}") }
}

fn read_catalog(options: Options) -> List<Blank> {
  text = read_input(options.catalog.path())
  read_blanks(text) catch e { fail Failure.bad_input("{options.catalog}: {e}") }
}

fn print(text: Str) {
  io.with_stdout(add => add(text)) catch e {
    fail Failure.write_failed("the output is incomplete: {e}")
  }
}

// It draws only if --svg asks for a picture. With nothing to draw, the file is left alone.
fn save_picture(options: Options, draw: fn() -> Text?) {
  file = options.svg else return
  refuse_to_overwrite(file.path(), options.frame.path())
  refuse_to_overwrite(file.path(), options.catalog.path())

  svg = draw() else return
  io.save_or_print(file.path(), add => add(svg)) catch e { fail Failure.write_failed("{e}") }
}

fn refuse_to_overwrite(output: Path, input: Path) {
  is_same = io.is_same_file(output, input) catch e { fail Failure.write_failed("{e}") }
  if is_same { fail Failure.bad_input("--svg would overwrite an input") }
}

fn advise_on_lens(options: Options) {
  claim before compare(asked, _, _) { has_entered_edge(asked, options) }
  claim before report(asked, shown, _) {
    has_entered_edge(asked, options) and every offer in shown.offers { offer.can_be_mounted(asked) }
  }

  job = options.lens_job(() => read_outline(options))
  eye = options.eye else :right
  comparison = compare(job, read_catalog(options), options.visible)
  save_picture(options, () => picture(job, comparison, eye))
  print(report(job, comparison, eye))
  if comparison.offers.is_empty() { fail Failure.no_lens }
}

fn advise_on_pair(options: Options, left_sphere: Power) {
  claim before compare_pairs(asked, _, _) {
    has_entered_edge(asked.right, options) and has_entered_edge(asked.left, options)
  }

  // One figure serves both eyes.
  claim before pair_report(asked, shown) {
    has_entered_edge(asked.right, options) and every offer in shown.offers {
      offer.right.can_be_mounted(asked.right) and offer.left.can_be_mounted(asked.right)
    }
  }

  job = options.pair_job(left_sphere, () => read_outline(options))
  comparison = compare_pairs(job, read_catalog(options), options.visible)
  save_picture(options, () => pair_picture(job, comparison))
  print(pair_report(job, comparison))
  if comparison.offers.is_empty() { fail Failure.no_pair }
}

fn run(options: Options) {
  match options.left_sphere {
    some(left_sphere) => advise_on_pair(options, left_sphere)
    none => advise_on_lens(options)
  }
}

fn report_error(exit_code: u8, message: Str) -> u8 {
  io.report(exit_code, "lens: {system.unquoted_line(message)}")
}

fn main() -> u8 {
  options = cli.read<Options>("lens", reject_repeats: true) catch e { return cli.report(e) }
  run(options) catch failure {
    return match failure {
      :no_lens => report_error(1, "no blank in the catalog can make this lens")
      :no_pair => report_error(1, "no material in the catalog can make this pair")
      :bad_input(message) => report_error(2, message)
      :write_failed(message) => report_error(3, message)
    }
  }

  0
}
