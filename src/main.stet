// dry-air FILE [--supply CELSIUS]
import cli
import io
import system
import ./air
import ./report { Report }
import ./school
import ./search { Grid, Refusal }
import ./units { Celsius }

// Finds the supply air that keeps a school's rooms comfortable with the least reheating.
data Options {
  file: cli.FileOrDash,  // the school, as JSON, or - for standard input
  supply: Celsius?,      // try only this temperature off the coil
}

Options is cli.Cli { file as "FILE", supply as "--supply CELSIUS" }

table Exit     | code: u8 {
  comfortable  | 0
  rooms_missed | 1
  bad_input    | 2
  no_plan      | 3
  output_lost  | 4
}

fn main() -> u8 {
  // The school that was read is searched, over the full grid unless one supply was asked for.
  claim before search.best_plan(searched, grid) {
    (any school.read(_) returned site { site == searched })
      and any cli.read<Options>(_, _, _, _, _) returned options {
        grid
          == if options.supply is some(supply_c) {
            Grid.at_supply(supply_c)
          } else {
            Grid.full(searched)
          }
      }
  }

  // A school that can be read is searched, and a plan that's found is written.
  claim after school.read(_) returned _ { search.best_plan called }
  claim after search.best_plan(_, _) returned _ { io.write_stdout called }

  // All that's written is the report of the plan that was found, and the exit code is its verdict.
  claim io.write_stdout.calls.size <= 1
  claim before io.write_stdout(text) {
    any search.best_plan(_, _) returned plan { text == Report.of(plan).text.bytes }
  }

  claim never uses Stdout except [io.write_stdout, cli.read, cli.report]
  claim not io.write_stdout returned _ or any search.best_plan(_, _) returned plan {
    result == if report.suits_every_room(plan) { 0 } else { 1 }
  }

  // Without a report, the exit code says why.
  claim if io.write_stdout failed _ { result == 4 }
  claim if search.best_plan failed _ { result == 3 }
  claim result >= 2 or io.write_stdout returned _ or cli.read<Options> failed _

  options = cli.read<Options>("dry-air") catch e { return cli.report(e) }
  site = school.read(io.reader_or_stdin(options.file.path()).read_all()) catch e {
    return stop(:bad_input, "{e}")
  }

  grid = if options.supply is some(supply_c) { Grid.at_supply(supply_c) } else { Grid.full(site) }
  plan = search.best_plan(site, grid) catch refusal { return stop(:no_plan, explain(refusal)) }
  findings = Report.of(plan)
  io.write_stdout(findings.text) catch e { return stop(:output_lost, "output was lost: {e}") }

  if findings.is_comfortable { Exit.comfortable.code } else { Exit.rooms_missed.code }
}

fn explain(refusal: Refusal) -> Text {
  match refusal {
    :duct_too_small(room, needed_lps) =>
      "{room} needs {needed_lps} L/s of fresh air, which is more than its max_airflow_lps"
    :no_setting(supply_c, obstacle) => "no plan supplies air at {supply_c} °C: {obstacle.message}"
    :overheats(room) =>
      "{room} would pass {air.max_temperature} °C, which is too hot to work out its air"
  }
}

fn stop(exit: Exit, message: Str) -> u8 {
  io.report(exit.code, "dry-air: {system.unquoted_line(message)}")
}
