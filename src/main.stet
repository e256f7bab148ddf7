// opcode-room [DESIGN]
//
// Reads a design from the named file, or from standard input, and prints its report.
import cli
import io
import system
import ./design { Design }
import ./fitting
import ./report
import ./wishes { Mistake }

// Fits a wish list of instructions into sixteen bits.
data Options { design: cli.File? }

Options is cli.Cli { design as "DESIGN" }

table Status  | exit_code: u8 {
  fits        | 0
  overfull    | 1
  bad_input   | 2
  output_lost | 4
}

data Outcome { status: Status, report: Text }

fn examine(design: Design) -> Outcome {
  encoding = fitting.fit(design) catch problem {
    return Outcome { status: :overfull, report: report.overfull(design.wishes, problem) }
  }

  sections = [report.layouts(design.wishes, encoding), report.remaining_space(encoding.space)]
  Outcome { status: :fits, report: sections.join("\n") }
}

fn give_up(status: Status, message: Str) -> u8 {
  io.report(status.exit_code, "opcode-room: {system.unquoted_line(message)}")
}

fn main() -> u8 {
  options = cli.read<Options>("opcode-room") catch e { return cli.report(e) }
  source = io.reader_or_stdin(options.design?.path()).read_all() catch e {
    return give_up(:bad_input, "{e}")
  }

  outcome = examine(Design.read(source)) catch Mistake(mistake) {
    return give_up(:bad_input, "{mistake.place}: {mistake.problem}")
  }

  io.with_stdout(print => print(outcome.report)) catch e {
    return give_up(:output_lost, "the report is incomplete: {e}")
  }

  outcome.status.exit_code
}
