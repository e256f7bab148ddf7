// opcode-room [--max-steps N] [--pins | --image NAME] [DESIGN]
//
// Reads a design from the named file, or from standard input, and prints its report, its pins or
// a sample's words.
import cli
import io
import system
import ./design { Design }
import ./fitting { Fit, Overfull }
import ./machine { Machine }
import ./pins
import ./report
import ./samples
import ./trials
import ./wishes { Mistake }

// Fits a wish list of instructions into sixteen bits, and runs sample programs in that encoding.
data Options {
  design: cli.File?,               // the design, as JSON
  max_steps: Size = 10_000_000,    // stop a sample after this many instructions
  prints_pins: Bool = false,       // print every instruction's pin, in place of the report
  images: List<cli.AnyText> = [],  // print that sample's words in hex, in place of the report
}

Options is cli.Cli {
  design as "DESIGN", prints_pins as "--pins", images as "--image NAME"
}

fn Options.replaces_report(self) -> Bool { @prints_pins or not @images.is_empty() }

table Status    | exit_code: u8 {
  fits          | 0
  overfull      | 1
  bad_input     | 2
  sample_failed | 3
  output_lost   | 4
}

data Outcome { status: Status, report: Text }

fn examine(design: Design, options: Options) -> Outcome {
  proved require design.is_sound() and options.images.size <= 1

  // Firmware may never halt.
  claim if options.prints_pins or not options.images.is_empty() { Machine.run never called }

  // An image has the words of the sample that was named, in the encoding that the report would
  // show.
  claim before report.hex_words(words) {
    any fitting.fit(_) returned fitted {
      any trials.assemble_samples(_, used) returned images {
        identical(used, fitted.encoding) and any at, sample in design.samples {
          sample.name == options.images.first()?.text() and images.get(at)?.words == words
        }
      }
    }
  }

  wanted = options.images.first().map(name => samples.position_of(name.text(), design.samples))
  Fit { encoding, widening } = fitting.fit(design) catch Overfull(problem) {
    return Outcome { status: :overfull, report: report.overfull(design.wishes, problem) }
  }

  if options.replaces_report() {
    // Any sample that can't be assembled is refused here, as it is for the report.
    images = trials.assemble_samples(design, encoding)
    text = if wanted is some(at) {
      report.hex_words(images[at].words)
    } else {
      report.all_pins(design.wishes, encoding)
    }

    return Outcome { status: :fits, report: text }
  }

  results = trials.run_samples(design, encoding, options.max_steps)
  var sections: List<Text> = [
    report.layouts(design.wishes, encoding),
    report.remaining_space(encoding.space),
  ]
  if not results.is_empty() {
    sections.push(report.samples(results, widening, pins.are_any(design.wishes)))
  }

  status: Status = if results.all(trial => trial.has_passed()) { :fits } else { :sample_failed }
  Outcome { status, report: sections.join("\n") }
}

fn give_up(status: Status, message: Str) -> u8 {
  io.report(status.exit_code, "opcode-room: {system.unquoted_line(message)}")
}

fn main() -> u8 {
  options = cli.read<Options>("opcode-room", prints_help: false) catch e {
    if e.reason is not :help { return cli.report(e) }

    // `images` is a List only so that a second one is noticed.
    for line in e.help { Console.print("{line}".trim_suffix(" (can be repeated)")) }
    return 0
  }

  // As a `where` on Options, these would widen what `stet needs` lists from DESIGN to every
  // argument.
  if options.prints_pins and not options.images.is_empty() {
    return give_up(:bad_input, "--pins and --image can't be given together")
  }

  if options.images.size > 1 {
    return give_up(:bad_input, "--image can't be given more than once")
  }

  source = io.reader_or_stdin(options.design?.path()).read_all() catch e {
    return give_up(:bad_input, "{e}")
  }

  outcome = examine(Design.read(source), options) catch Mistake(mistake) {
    return give_up(:bad_input, "{mistake.place}: {mistake.problem}")
  }

  // Standard output may be going into a design or a ROM.
  if outcome.status == :overfull and options.replaces_report() {
    io.print_error(outcome.report.trim_suffix("\n"))
    return outcome.status.exit_code
  }

  io.with_stdout(print => print(outcome.report)) catch e {
    return give_up(:output_lost, "the report is incomplete: {e}")
  }

  outcome.status.exit_code
}
