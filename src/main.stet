// opcode-room [--max-steps N] [--pins | --image NAME] [DESIGN]
//
// Reads a design from the named file, or from standard input, and prints its report, its pins or
// a sample's words.
import cli
import io
import system
import ./design { Design }
import ./fitting { Fit, Overfull }
import ./machine { Machine }
import ./pins
import ./report
import ./samples
import ./trials
import ./wishes { Mistake }

// Fits a wish list of instructions into sixteen bits, and runs sample programs in that encoding.
data Options {
  design: cli.File?,               // the design, as JSON
  max_steps: Size = 10_000_000,    // stop a sample after this many instructions
  prints_pins: Bool = false,       // print every instruction's pin, in place of the report
  images: List<cli.AnyText> = [],  // print that sample's words in hex, in place of the report
}

Options is cli.Cli {
  design as "DESIGN", prints_pins as "--pins", images as "--image NAME"
}

// What to print. `main` works it out once, from the options.
type Request = report(max_steps: Size) | pins | image(sample_name: Text)

table Clash      | message: Str {
  pins_and_image | "--pins and --image can't be given together"
  repeated_image | "--image can't be given more than once"
}

// As a `where` on Options, these refusals would widen what `stet needs` lists from DESIGN to every
// argument.
fn Options.request(self) -> Request {
  claim succeeds == (Int(@prints_pins) + @images.size <= 1)
  claim if succeeds {
    match result {
      :report(max_steps) => not @prints_pins and @images.is_empty() and max_steps == @max_steps
      :pins => @prints_pins
      :image(name) => name == @images.first()?.text()
    }
  }

  name = @images.first() else return if @prints_pins { :pins } else { :report(@max_steps) }
  if @prints_pins { fail Clash.pins_and_image }
  if @images.size > 1 { fail Clash.repeated_image }
  :image(name.text())
}

table Status    | exit_code: u8 {
  fits          | 0
  overfull      | 1
  bad_input     | 2
  sample_failed | 3
  output_lost   | 4
}

data Outcome { status: Status, report: Text }

fn examine(design: Design, request: Request) -> Outcome {
  proved require design.is_sound()

  // Firmware may never halt.
  claim if request is not :report(_) { Machine.run never called }

  // An image has the words of the sample that was named, in the encoding that the report would
  // show.
  claim before report.hex_words(words) {
    any fitting.fit(_) returned fitted {
      any trials.assemble_samples(_, used) returned images {
        identical(used, fitted.encoding) and any at, sample in design.samples {
          request == :image(sample.name) and images.get(at)?.words == words
        }
      }
    }
  }

  // A name that's wrong is refused even if the list is over.
  if request is :image(name) { _ = samples.position_of(name, design.samples) }

  fit = fitting.fit(design) catch Overfull(problem) {
    return Outcome { status: :overfull, report: report.overfull(design.wishes, problem) }
  }

  // Whatever is printed, a sample that can't be assembled is refused.
  match request {
    :report(max_steps) => run_and_report(design, fit, max_steps)
    :pins => {
      _ = trials.assemble_samples(design, fit.encoding)
      Outcome { status: :fits, report: report.all_pins(design.wishes, fit.encoding) }
    }
    :image(name) => {
      images = trials.assemble_samples(design, fit.encoding)
      words = images[samples.position_of(name, design.samples)].words
      Outcome { status: :fits, report: report.hex_words(words) }
    }
  }
}

fn run_and_report(design: Design, fit: Fit, max_steps: Size) -> Outcome {
  proved require design.is_sound() and fit.encoding.meets(design.wishes)

  Fit { encoding, widening } = fit
  results = trials.run_samples(design, encoding, max_steps)
  var sections: List<Text> = [
    report.layouts(design.wishes, encoding),
    report.remaining_space(encoding.space),
  ]
  if not results.is_empty() {
    sections.push(report.samples(results, widening, pins.are_any(design.wishes)))
  }

  status: Status = if results.all(trial => trial.has_passed()) { :fits } else { :sample_failed }
  Outcome { status, report: sections.join("\n") }
}

fn give_up(status: Status, message: Str) -> u8 {
  io.report(status.exit_code, "opcode-room: {system.unquoted_line(message)}")
}

fn main() -> u8 {
  options = cli.read<Options>("opcode-room", prints_help: false) catch e {
    if e.reason is not :help { return cli.report(e) }

    // `images` is a List only so that a second one is noticed.
    for line in e.help { Console.print("{line}".trim_suffix(" (can be repeated)")) }
    return 0
  }

  request = options.request() catch clash { return give_up(:bad_input, clash.message) }
  source = io.reader_or_stdin(options.design?.path()).read_all() catch e {
    return give_up(:bad_input, "{e}")
  }

  outcome = examine(Design.read(source), request) catch Mistake(mistake) {
    return give_up(:bad_input, "{mistake.place}: {mistake.problem}")
  }

  // Standard output may be going into a design or a ROM.
  if outcome.status == :overfull and request is not :report(_) {
    io.print_error(outcome.report.trim_suffix("\n"))
    return outcome.status.exit_code
  }

  io.with_stdout(print => print(outcome.report)) catch e {
    return give_up(:output_lost, "the report is incomplete: {e}")
  }

  outcome.status.exit_code
}
