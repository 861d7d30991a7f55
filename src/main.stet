// dry-air FILE [--supply CELSIUS | --reset]
import cli
import io
import system
import ./air
import ./control { Control }
import ./day { Day }
import ./report { Report }
import ./schedule
import ./school { School }
import ./search { Refusal }
import ./units { Celsius }

// Finds the supply air that keeps a school's rooms comfortable with the least reheating.
data Options {
  file: cli.FileOrDash,  // the school, as JSON, or - for standard input
  supply: Celsius?,      // try only this temperature off the coil
  reset: Bool,           // give each period its own temperature
} where not (reset and supply is not none), "--supply and --reset can't be used together"

Options is cli.Cli { file as "FILE", supply as "--supply CELSIUS" }

table Exit     | code: u8 {
  success      | 0
  rooms_missed | 1
  bad_input    | 2
  no_plan      | 3
  output_lost  | 4
}

fn main() -> u8 {
  // The school that was read is answered, as a day if it has periods, and as the options ask.
  claim before answer_moment(answered, control) {
    (any school.read(_) returned site { site == answered and site.periods is none })
      and any cli.read<Options>(_, _, _, _, _) returned options { control == options.control() }
  }

  claim before answer_day(answered, control) {
    (any school.read(_) returned site {
      site.periods is some(entries) and answered == Day(site, entries)
    }) and any cli.read<Options>(_, _, _, _, _) returned options { control == options.control() }
  }

  // A school that can be read gets one answer, which is all that's written and sets the exit code,
  // unless a period shuts what it may not.
  claim after school.read(_) returned _ {
    answer_moment called or answer_day called or Day.new failed _
  }

  claim before Day.new(divided, entries) {
    any school.read(_) returned site { site == divided and site.periods == entries }
  }

  claim before write_help(_) { cli.read<Options> failed _ }
  claim io.write_stdout.calls.size <= 1
  claim never uses Stdout except [io.write_stdout, cli.read, cli.report]
  claim never uses Stdout except [answer_moment, answer_day, write_help, cli.read, cli.report]
  claim every answer_moment(_, _) returned code { result == code }
  claim every answer_day(_, _) returned code { result == code }

  // The library prints nothing either, since it couldn't say that its output was lost.
  claim before cli.read<Options>(_, _, _, _, prints_help) { not prints_help }
  claim before cli.report(problem) { problem.reason is not :help }

  // Unless the output was written, the exit code says why not.
  claim if Day.new failed _ { result == 2 }
  claim if io.write_stdout failed _ { result == 4 }
  claim result >= 2 or io.write_stdout returned _

  options = cli.read<Options>("dry-air", prints_help: false) catch e {
    return if e.reason is :help { write_help(e.help) } else { cli.report(e) }
  }

  site = school.read(io.reader_or_stdin(options.file.path()).read_all()) catch e {
    return stop(:bad_input, "{e}")
  }

  entries = site.periods else return answer_moment(site, options.control())
  school_day = Day(site, entries) catch e { return stop(:bad_input, "{e}") }
  answer_day(school_day, options.control())
}

fn Options.control(self) -> Control {
  claim (result is :reset) == @reset
  claim if @supply is some(supply_c) { result == :hold(supply_c) } else { result is not :hold(_) }

  if @supply is some(supply_c) { :hold(supply_c) } else if @reset { :reset } else { :hold_best }
}

fn answer_moment(site: School, control: Control) -> u8 {
  // The school is searched, over the full grid unless one supply was asked for.
  claim search.best_plan called
  claim before search.best_plan(searched, grid) { searched == site and grid == control.grid(site) }

  // All that's written is the report of the plan that was found, and the exit code is its verdict.
  claim after search.best_plan(_, _) returned _ { io.write_stdout called }
  claim before io.write_stdout(text) {
    any search.best_plan(_, _) returned plan { text == Report.of(plan).text.bytes }
  }

  claim not io.write_stdout returned _ or any search.best_plan(_, _) returned plan {
    result == if report.suits_every_room(plan) { 0 } else { 1 }
  }

  claim if search.best_plan failed _ { result == 3 }

  grid = control.grid(site)
  plan = search.best_plan(site, grid) catch refusal { return stop(:no_plan, explain(refusal)) }
  write_report(Report.of(plan))
}

fn answer_day(school_day: Day, control: Control) -> u8 {
  claim schedule.best_schedule called
  claim before schedule.best_schedule(planned, asked) { planned == school_day and asked == control }

  // All that's written is the report of the day that was found, and the exit code is its verdict.
  claim after schedule.best_schedule(_, _) returned _ { io.write_stdout called }
  claim before io.write_stdout(text) {
    any schedule.best_schedule(_, _) returned found { text == Report.of_day(found).text.bytes }
  }

  claim not io.write_stdout returned _ or any schedule.best_schedule(_, _) returned found {
    result == if report.suits_every_period(found) { 0 } else { 1 }
  }

  claim if schedule.best_schedule failed _ { result == 3 }

  found = schedule.best_schedule(school_day, control) catch refusal {
    return stop(:no_plan, explain_day(refusal))
  }

  write_report(Report.of_day(found))
}

fn write_report(findings: Report) -> u8 {
  write(findings.text, if findings.is_comfortable { :success } else { :rooms_missed })
}

fn write_help(lines: [LogLine]) -> u8 {
  write(lines.map(line => "{line.unquoted()}\n").join(""), :success)
}

fn write(text: Str, exit: Exit) -> u8 {
  io.write_stdout(text) catch e { return stop(:output_lost, "output was lost: {e}") }

  exit.code
}

fn explain_day(refusal: schedule.Refusal) -> Text {
  match refusal {
    :no_plan(period, reason) => "in {period}, {explain(reason)}"
    :no_common_supply => "no one temperature suits all the periods, so try --reset"
  }
}

fn explain(refusal: Refusal) -> Text {
  match refusal {
    :duct_too_small(room, needed_lps) =>
      "{room} needs {needed_lps} L/s of fresh air, which is more than its max_airflow_lps"
    :no_setting(supply_c, obstacle) => "no plan supplies air at {supply_c} °C: {obstacle.message}"
    :overheats(room) =>
      "{room} would pass {air.max_temperature} °C, which is too hot to work out its air"
  }
}

fn stop(exit: Exit, message: Str) -> u8 {
  io.report(exit.code, "dry-air: {system.unquoted_line(message)}")
}
