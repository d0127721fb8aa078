// upgrade-path CATALOG REQUEST
//
// Only a plan goes to standard output, so that nothing else can be taken for a step.
import cli
import io
import system
import ./catalog { Catalog }
import ./input_meaning { describes_catalog, describes_request }
import ./machine { Step }
import ./meaning { has_nothing_spare, is_plan, never_goes_too_far, reboots_in, takes_at_least }
import ./output_meaning { text_for }
import ./planner
import ./report
import ./request { Request }

// Prints the installs, removals and reboots that get a machine to the patches requested with the
// fewest reboots. Exits with 1 if there's no path, 2 for bad input, 3 if the search gave up, and 4
// if the plan couldn't be written.
data Options {
  catalog: cli.File,
  request: cli.File,
  max_tries: Tries = planner.default_max_tries,  // give up after trying N steps
}

type Tries = Int where it >= 1

Options is cli.Cli { catalog as "CATALOG", request as "REQUEST" }

table Ending   | code: u8 {
  planned      | 0
  no_path      | 1
  bad_input    | 2
  gave_up      | 3
  write_failed | 4
}

// Apart from --help, nothing but `answer` writes to standard output.
claim never uses Stdout except [cli.read, cli.report, answer]
claim never uses files except [files.read]

fn main() -> u8 {
  claim before run(options) {
    any cli.read<Options>(_, _, _, _, _) returned given { identical(given, options) }
  }

  claim run.calls.size <= 1
  claim run called or (cli.report called and result is 0 | 2)
  claim every run(_) returned ending {
    result == match ending {
      :planned => 0
      :no_path => 1
      :bad_input => 2
      :gave_up => 3
      :write_failed => 4
    }
  }

  options = cli.read<Options>("upgrade-path") catch e { return cli.report(e) }
  run(options).code
}

fn run(options: Options) -> Ending {
  // The question that's answered is the one in the two files.
  claim before answer(catalog, request, max_tries) {
    (any io.read(path, _) returned source {
      path == options.catalog.path() and describes_catalog(source, catalog)
    })
      and (any io.read(path, _) returned source {
        path == options.request.path() and describes_request(source, catalog, request)
      })
      and max_tries == options.max_tries
  }

  claim answer.calls.size <= 1
  claim every answer returned ending { result == ending }
  claim answer called or result is :bad_input
  claim never uses Stderr except [answer, refuse]

  catalog_source = io.read(options.catalog.path()) catch e { return refuse("{e}") }
  request_source = io.read(options.request.path()) catch e { return refuse("{e}") }
  catalog = Catalog.parse(catalog_source) catch e { return refuse("{options.catalog.text()}: {e}") }
  request = Request.parse(catalog, request_source) catch e {
    return refuse("{options.request.text()}: {e}")
  }

  answer(catalog, request, options.max_tries)
}

fn answer(catalog: Catalog, request: Request, max_tries: Int) -> Ending {
  spec start = request.start.state()
  spec goal = request.goal

  // All that goes to standard output is one valid plan, with the fewest reboots and no spare step.
  claim never uses Stdout except [io.write_stdout]
  claim io.write_stdout.calls.size <= 1
  claim before io.write_stdout(text) {
    any steps: List<Step> {
      text == text_for(catalog, steps)
        and is_plan(catalog, start, goal, steps)
        and takes_at_least(catalog, start, goal, reboots_in(steps))
        and has_nothing_spare(catalog, start, goal, steps)
        and never_goes_too_far(catalog, start, goal, steps)
    }
  }

  claim (result is :planned) == (io.write_stdout returned _)
  claim (result is :planned | :write_failed) == (io.write_stdout called)

  // Nobody is told that there's no path if there is one.
  claim if result is :no_path { takes_at_least(catalog, start, goal, none) }
  claim before io.print_error(text) {
    if text.starts_with("There is no path") { takes_at_least(catalog, start, goal, none) }
  }

  // What's reported is what the planner found.
  claim if planner.plan(catalog, request.start, request.goal, max_tries) returns outcome {
    match outcome {
      :planned(_, end) => {
        added = goal.also_added(request.start, end)
        result is :planned | :write_failed
          and io.print_error.calls.size
            == (if result is :planned and added.ids.size > 0 { 1 } else { 0 })
          and every io.print_error(text) returned _ {
            text == report.also_added_text(catalog, added)
          }
      }
      :blocked(why) => result is :no_path
        and io.print_error called
        and every io.print_error(text) returned _ { text == report.blockage_text(catalog, why) }
      :gave_up(min_reboots) => result is :gave_up
        and (any io.print_error(text) returned _ { text == report.gave_up_text(min_reboots) })
        and every io.print_error(text) returned _ { not text.starts_with("There is no path") }
    }
  }

  match planner.plan(catalog, request.start, request.goal, max_tries) {
    :planned(steps, end) => {
      io.write_stdout(report.plan_text(catalog, steps)) catch e {
        complain("the plan is incomplete: {e}")
        return :write_failed
      }

      added = request.goal.also_added(request.start, end)
      if not added.ids.is_empty() { io.print_error(report.also_added_text(catalog, added)) }
      :planned
    }
    :blocked(blockage) => {
      io.print_error(report.blockage_text(catalog, blockage))
      :no_path
    }
    :gave_up(min_reboots) => {
      io.print_error(report.gave_up_text(min_reboots))
      io.print_error("To search for longer, raise --max-tries from {max_tries}.")
      :gave_up
    }
  }
}

fn refuse(message: Str) -> Ending {
  complain(message)
  :bad_input
}

fn complain(message: Str) { Log.line("upgrade-path: {system.unquoted_line(message)}") }
