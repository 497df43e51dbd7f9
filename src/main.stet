// crosshold [--causes N] [--thousands] REGISTER
import cli
import io
import system
import ./amounts { Unit }
import ./comparison
import ./ownership
import ./periods
import ./refusal
import ./register { Register }
import ./report

type Positive = Int where it >= 1

// Works out exactly how much of each company a parent owns, and compares that with the older
// calculation, which follows chains for only a few steps.
data Options {
  register: cli.File,     // a JSON file of the companies and their share classes
  causes: Positive = 10,  // name at most N chains and loops for each company
  thousands: Bool,        // show amounts of money in whole thousands
}

Options is cli.Cli { register as "REGISTER" }

const refused: u8 = 1
const unreadable: u8 = 2
const output_lost: u8 = 3

fn complain(exit_code: u8, message: Str) -> u8 {
  io.report(exit_code, "crosshold: {system.unquoted_line(message)}")
}

fn write_report(register: Register, max_named: Int, unit: Unit) -> Text {
  year = register.year else return report.write(comparison.compare(register, max_named), unit)
  report.write_year(periods.compare(register, year, max_named), unit)
}

fn main() -> u8 {
  // Only a register that passed its checks is compared, and the report is written from that.
  claim before comparison.compare(given, _) {
    last Register.check(checked) returned _ and identical(checked, given)
  }

  // That's the register that was read, unless it has a year, which is compared period by period.
  claim before comparison.compare(given, _) {
    last Register.read returned checked and (checked.year is not none or identical(checked, given))
  }

  claim before periods.compare(given, year, _) {
    last Register.read returned checked and identical(checked, given) and checked.year == year
  }

  claim before report.write(written, _) {
    last comparison.compare returned compared and identical(compared, written)
  }

  claim before report.write_year(written, _) {
    last periods.compare returned compared and identical(compared, written)
  }

  // Solving can take minutes, so no refusal waits for it.
  claim if result == refused { ownership.solve never called }

  options = cli.read<Options>("crosshold") catch e { return cli.report(e) }
  source = io.read(options.register.path()) catch e { return complain(unreadable, "{e}") }
  unit: Unit = if options.thousands { :thousands } else { :cents }
  text = write_report(Register.read(source), options.causes, unit) catch mistake {
    return complain(refused, refusal.message(mistake, source))
  }

  io.with_stdout(print => print(text)) catch e {
    return complain(output_lost, "the output is incomplete: {e}")
  }

  0
}
