// chapel-readings FOLDER MONTH
//
// Only this module reads files or prints.
import cli
import io
import system
import ./calendar
import ./easter
import ./input { Mistake, Source }
import ./plan
import ./readings
import ./report
import ./rules

// Prints a chapel's Sunday readings for a quarter.
data Options {
  folder: cli.File,            // holds readings.csv, rules.txt and easter.txt
  month: calendar.FirstMonth,  // the first of the plan's three months, as in 2027-03
}

Options is cli.Cli { folder as "FOLDER", month as "MONTH" }

fn read(folder: Path, source: Source) -> Text {
  io.read_text("{folder}/{source.file_name}") catch io.Error { reason: :not_utf8, .. } {
    fail Mistake { source, message: "save it again, with UTF-8 as its encoding" }
  }
}

fn plan_text(options: Options) -> Text {
  folder = options.folder.path()
  her_rules = rules.parse(read(folder, :rules))
  easters = easter.parse(read(folder, :easter))
  sets = readings.parse(her_rules, read(folder, :readings))
  report.write(sets, plan.make(her_rules, easters, sets, options.month))
}

fn complain(exit_code: u8, message: Str) -> u8 {
  io.report(exit_code, "chapel-readings: {system.unquoted_line(message)}")
}

fn main() -> u8 {
  // Nothing is printed until all three files are accepted, and the whole plan is made.
  claim never uses Stdout except [cli.read, cli.report, io.with_stdout]
  claim before io.with_stdout(_) {
    rules.parse returned _
      and easter.parse returned _
      and readings.parse returned _
      and plan.make returned _
  }

  claim if plan_text failed _ { result != 0 }
  claim if result == 0 {
    after cli.read(_, _, _, _, _) returned _ { plan_text returned _ }
  }

  claim every plan_text(_) returned whole {
    if result == 0 { io.printed() == whole.bytes }
  }

  options = cli.read<Options>("chapel-readings") catch e { return cli.report(e) }
  text = plan_text(options) catch e {
    return match e {
      Mistake(mistake) => complain(1, "{mistake}")
      io.Error(error) => complain(2, "{error}")
    }
  }

  io.with_stdout(print => print(text)) catch e { return complain(3, "the plan is cut short: {e}") }
  0
}
