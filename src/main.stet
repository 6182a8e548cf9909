// The command line. Only this module reads or writes anything.
import cli
import io
import system
import ./clock { Minute, Minutes }
import ./day { Day }
import ./film/film
import ./input
import ./replay { Replay, is_verdict }
import ./report
import ./spread { Rules, Spread }
import ./wording { News }

// Follows news through a day of meetings, and finds the meeting that mattered most.
data Options {
  // lines like "people: Ana, Ben, Cai", "09:00 Ana, Ben" and, with an optional title,
  // "[Seminar] 09:00-09:50 Ana, Ben, Cai", or - for standard input
  file: cli.FileOrDash,
  from: Text,            // who starts with the news
  at: Text?,             // when they get it (default: when their first meeting starts)
  delay: Minutes = 0,    // how long after hearing it a person can retell it
  forget: Minutes?,      // how long after hearing it a person forgets it (default: never)
  news: News = :rumor,   // what is spreading
  out: cli.FileOrDash?,  // where to save the film as SVG
  pace: Pace = 2s,       // how long each meeting or wait takes on film
} where forget != 0, "--forget has to be at least 1"

type Pace = Duration where 100ms <= it <= 1h, "has to be from 100ms to 1h"

Options is cli.Cli {
  file as "FILE",
  from as "--from NAME",
  at as "--at TIME",
  delay as "--delay MINUTES",
  forget as "--forget MINUTES",
  news as "--news",
  out as "-o --out FILE"
}

type Failure { exit_code: u8, message: Text }

const bad_list = 1
const bad_command = 2
const lost_output = 3

fn read_day(file: cli.FileOrDash) -> Day {
  bytes = io.reader_or_stdin(file.path()).read_all() catch e {
    fail Failure { exit_code: bad_command, message: "{e}" }
  }

  text = bytes.utf8() else fail Failure { exit_code: bad_list, message: "the list isn't UTF-8" }
  input.parse(text) catch e {
    fail Failure { exit_code: bad_list, message: "line {e.line_number}: {e.problem.message()}" }
  }
}

fn Options.rules(self, day: Day) -> Rules {
  source = input.find_person(day, @from)
    else fail Failure { exit_code: bad_command, message: "--from: {@from} isn't one of the people" }
  start: Minute = if @at is some(time) {
    clock.parse(time)
      else fail Failure { exit_code: bad_command, message: "--at needs a time from 00:00 to 23:59" }
  } else {
    day.first_meeting_of(source)?.start else clock.midnight
  }

  Rules { source, start, delay: @delay, memory: @forget }
}

// The file that holds the list, even if it's on standard input. Ask before reading that.
fn list_file(file: cli.FileOrDash) -> io.Stat? {
  if file.path() is some(path) {
    return io.stat(path) catch e { fail Failure { exit_code: bad_command, message: "{e}" } }
  }

  if Stdin.stat_file() is :ok(redirected) { redirected } else { none }
}

fn refuse_to_replace_list(options: Options) {
  out = options.out?.path() else return
  list = list_file(options.file) else return
  replaced = io.stat(out) catch e { fail Failure { exit_code: lost_output, message: "{e}" } }
  if replaced is some(file) and file.is_same_file(list) {
    fail Failure { exit_code: bad_command, message: "--out would replace the list" }
  }
}

fn run(options: Options) {
  refuse_to_replace_list(options)
  day = read_day(options.file)
  rules = options.rules(day)

  actual = spread.follow(day, rules)
  write_findings(options, actual, replay.worst(actual)) catch e {
    fail Failure { exit_code: lost_output, message: "{e}" }
  }
}

fn is_standard_output(out: cli.FileOrDash) -> Bool {
  path = out.path() else return true
  io.is_same_file(path, "/dev/stdout")
}

fn write_findings(options: Options, actual: Spread, worst: Replay?) {
  proved require is_verdict(actual, worst)

  if options.out is some(out) {
    is_printed = is_standard_output(out)
    io.save_or_print(
      out.path(),
      add => add(film.svg(actual, worst, options.news, options.pace.ms())),
    )
    if is_printed { return }
  }

  io.with_stdout(add => add(report.text(actual, worst, options.news)))
}

fn main() -> u8 {
  options = cli.read<Options>("handshake") catch e { return cli.report(e) }
  run(options) catch failure {
    return io.report(failure.exit_code, "handshake: {system.unquoted_line(failure.message)}")
  }

  0
}
