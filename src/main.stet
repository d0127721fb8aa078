// upgrade-path CATALOG REQUEST
//
// Only a plan goes to standard output, so that nothing else can be taken for a step.
import cli
import io
import system
import ./catalog { Catalog }
import ./planner
import ./report
import ./request { Request }

// Prints the installs, removals and reboots that get a machine to a wanted set of patches with the
// fewest reboots. Exits with 1 if there's no path, 2 for bad input, 3 if the search gave up, and 4
// if the plan couldn't be written.
data Options {
  catalog: cli.File,
  request: cli.File,
  max_tries: Tries = planner.default_max_tries,  // give up after trying N steps
}

type Tries = Int where it >= 1

Options is cli.Cli { catalog as "CATALOG", request as "REQUEST" }

table Ending   | code: u8 {
  planned      | 0
  no_path      | 1
  bad_input    | 2
  gave_up      | 3
  write_failed | 4
}

fn main() -> u8 {
  options = cli.read<Options>("upgrade-path") catch e { return cli.report(e) }
  run(options).code
}

fn run(options: Options) -> Ending {
  catalog_source = io.read(options.catalog.path()) catch e { return refuse("{e}") }
  request_source = io.read(options.request.path()) catch e { return refuse("{e}") }
  catalog = Catalog.parse(catalog_source) catch e { return refuse("{options.catalog.text()}: {e}") }
  request = Request.parse(catalog, request_source) catch e {
    return refuse("{options.request.text()}: {e}")
  }

  match planner.plan(catalog, request.start, request.wanted, options.max_tries) {
    :planned(steps) => {
      io.write_stdout(report.plan_text(catalog, steps)) catch e {
        complain("the plan is incomplete: {e}")
        return :write_failed
      }

      :planned
    }
    :blocked(blockage) => {
      io.print_error(report.blockage_text(catalog, blockage))
      :no_path
    }
    :gave_up(min_reboots) => {
      io.print_error(report.gave_up_text(min_reboots))
      io.print_error("To search for longer, raise --max-tries from {options.max_tries}.")
      :gave_up
    }
  }
}

fn refuse(message: Str) -> Ending {
  complain(message)
  :bad_input
}

fn complain(message: Str) { Log.line("upgrade-path: {system.unquoted_line(message)}") }
