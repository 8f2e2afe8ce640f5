// chapel-readings MONTH
import cli
import io
import ./calendar

// Prints a chapel's Sundays for a quarter.
data Options {
  month: calendar.FirstMonth,  // the first of the plan's three months, as in 2027-03
}

Options is cli.Cli { month as "MONTH" }

fn main() -> u8 {
  options = cli.read<Options>("chapel-readings") catch e { return cli.report(e) }
  quarter = calendar.quarter(options.month)
  var text = ""
  for sunday in quarter.first..quarter.end {
    remark = if calendar.has_service([1, 3, 5], sunday) { "" } else { " (no service)" }
    text.add("{calendar.date_of(sunday)}{remark}\n")
  }

  io.with_stdout(print => print(text)) catch e {
    return io.report(3, "chapel-readings: the plan is incomplete: {e}")
  }

  0
}
