// carers REGISTER LOG [--at TIME | --moves]
//
// Only this module reaches the outside world. The others take text and return text.
import cli
import io
import printf
import ./clock
import ./day { Day }
import ./findings
import ./logbook
import ./register
import ./report
import ./typed

// Rebuilds a crèche's day room by room, and finds when there were too few carers.
data Options {
  register_file: cli.File,  // the crèche's rooms, ratios, carers and children
  log_file: cli.File,       // one day's arrivals, pickups, feeding visits, moves and breaks
  at: TimeText?,            // name everyone in each room at this time, in place of the day's report
  moves: Bool,              // add which spare carers could have covered the definite shortfalls
} where not (moves and at is not none), "--moves can't be used with --at"

type TimeText = Text where clock.parse(it) is not none, "must be a time such as 07:30 or 14:05"

Options is cli.Cli {
  register_file as "REGISTER", log_file as "LOG", at as "--at TIME"
}

// A file that can't be read or has mistakes, with a line for each.
data BadInput { messages: List<Text> }

const findings_code: u8 = 1
const bad_input_code: u8 = 2
const lost_output_code: u8 = 3

fn read(file: cli.File) -> Text {
  io.read_text(file.path()) catch e { fail BadInput { messages: ["carers: {e.unquoted()}"] } }
}

fn located(file: cli.File, problems: typed.Problems) -> BadInput {
  name = printf.replace_control_chars(file.text())
  messages = problems.all.map(problem => {
    place = if problem.line is some(line) { "{name}:{line}" } else { name }
    "{place}: {problem.message}"
  })

  BadInput { messages }
}

fn load(options: Options) -> Day {
  register_text = read(options.register_file)
  log_text = read(options.log_file)
  creche = register.parse(register_text) catch e { fail located(options.register_file, e) }
  logbook.rebuild(creche, log_text) catch e { fail located(options.log_file, e) }
}

fn main() -> u8 {
  options = cli.read<Options>("carers") catch e { return cli.report(e) }
  today = load(options) catch e {
    io.print_error(e.messages.join("\n"))
    return bad_input_code
  }

  found = findings.of(today)
  text = match options.at {
    some(time) => report.one_minute(today, found, clock.parse(time) else panic("a TimeText parses"))
    none => report.whole_day(today, found, shows_moves: options.moves)
  }

  io.with_stdout(add => add(text)) catch e {
    return io.report(lost_output_code, "carers: the report is incomplete: {e}")
  }

  if found.is_empty() { 0 } else { findings_code }
}
