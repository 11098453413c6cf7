// spokes BATCH --stock FILE [--tolerance MM]
//
// Prints a cut list for a batch of wheels. CATALOG_URL says where the parts catalog is.
import cli
import client
import io
import settings
import system
import web
import ./batch { Wheel }
import ./catalog { Catalog }
import ./connection
import ./cut_list { CutList, Outcome }
import ./geometry { Length }
import ./plan
import ./stock { Stock }

// A run has one connection to the catalog. Apart from those that ask for the rate as it opens,
// every request waits for its turn.
claim before connection.Connection.open { not connection.Connection.open called }
claim never uses Http except [connection.send_once]

claim never uses connection.send_once except [
  connection.ask_for_rate,
  connection.Connection.send_in_turn,
]

claim never uses connection.ask_for_rate except [connection.Connection.open]

// Prints a spoke cut list for a batch of wheels, using the parts catalog at CATALOG_URL.
data Options {
  batch: cli.File,        // the wheels, as CSV
  stock: cli.File,        // the stocked lengths in mm, one on each line
  tolerance: Length = 1,  // how far a stocked length may be from the one that's needed
}

Options is cli.Cli {
  batch as "BATCH", stock as "--stock FILE", tolerance as "--tolerance MM"
}

// The ways that a run can fail. Each one holds the message for the user.
type Failure = bad_input(Text) | catalog_failed(Text) | write_failed(Text)

fn read_text(file: cli.File) -> Text {
  io.read_text(file.path()) catch e { fail Failure.bad_input("{e.unquoted()}") }
}

fn read_wheels(file: cli.File) -> List<Wheel> {
  text = read_text(file)
  batch.parse(text) catch e { fail Failure.bad_input("batch file: {e}") }
}

fn read_stock(file: cli.File, tolerance: Length) -> Stock {
  text = read_text(file)
  lengths = stock.parse_lengths(text) catch line {
    fail Failure.bad_input(
      "stock file: line {line.number}: expected a length, such as 292 or 292.5"
    )
  }

  Stock { lengths, tolerance }
}

fn catalog_site() -> web.Site {
  setting = settings.url("CATALOG_URL") catch e { fail Failure.bad_input("{e}") }
  url = setting else fail Failure.bad_input("CATALOG_URL isn't set")
  web.site(url) catch e {
    fail Failure.bad_input("CATALOG_URL: {e.operator_message()}")
  }
}

fn judge_all(wheels: [Wheel], edit parts: Catalog, shelf: Stock) -> List<Outcome> {
  // Each wheel has one verdict, in the batch's order.
  claim if succeeds { identical(result.map(outcome => outcome.wheel), wheels) }
  claim if succeeds {
    every outcome in result { outcome.is_evenly_split() }
  }

  claim if succeeds {
    every outcome in result {
      any plan.judge(wheel, _, _, _) returned verdict {
        identical(wheel, outcome.wheel) and identical(verdict, outcome.verdict)
      }
    }
  }

  // A wheel is judged by its own hub and rim, from the latest lookup, and with no wait in between.
  claim before plan.judge(wheel, hub, rim, stock) {
    last Catalog.look_up(_, hub_model, rim_model) returned found
      and hub_model == wheel.hub
      and rim_model == wheel.rim
      and identical(hub, found.hub)
      and identical(rim, found.rim)
      and stock == shelf
  }

  claim never uses tasks except [Catalog.look_up]

  var outcomes = List<Outcome>()
  for wheel in wheels {
    found = parts.look_up(wheel.hub, wheel.rim) catch e { fail Failure.catalog_failed(e.reason) }
    outcomes.push(Outcome { wheel, verdict: plan.judge(wheel, found.hub, found.rim, shelf) })
  }

  outcomes
}

fn run(options: Options) -> u8 {
  wheels = read_wheels(options.batch)
  shelf = read_stock(options.stock, options.tolerance)
  site = catalog_site()
  var parts = Catalog.open(site) catch e {
    fail Failure.catalog_failed("can't get the catalog's request rate: {e.reason}")
  }

  exit_code = print_cut_list(wheels, edit parts, shelf) catch failure { report(failure) }

  // The work is done, so it doesn't matter if this last wait is cut short.
  parts.finish() catch _ {}
  exit_code
}

// Returns the exit code, which is 1 if any wheel is flagged.
fn print_cut_list(wheels: [Wheel], edit parts: Catalog, shelf: Stock) -> u8 {
  // All that's printed is the list for the whole batch.
  claim never uses Stdout except [io.write_stdout]
  claim io.write_stdout.calls.size <= 1
  claim before io.write_stdout(text) {
    any judge_all(judged, _, stock) returned outcomes {
      identical(judged, wheels) and stock == shelf and text == CutList.of(outcomes).render().bytes
    }
  }

  claim if succeeds {
    io.write_stdout returned _ and any judge_all returned outcomes {
      result == if outcomes.any(outcome => outcome.verdict is :flagged(_)) { 1 } else { 0 }
    }
  }

  // Nothing is printed until every wheel is looked up, so nobody orders from part of a list.
  list = CutList.of(judge_all(wheels, edit parts, shelf))
  io.write_stdout(list.render()) catch e {
    fail Failure.write_failed("the cut list is incomplete: {e.text()}")
  }

  if list.has_flags() { 1 } else { 0 }
}

// Prints the failure's message, and returns its exit code.
fn report(failure: Failure) -> u8 {
  (exit_code, message) = match failure {
    :bad_input(message) => (u8(2), message)
    :catalog_failed(message) => (u8(3), message)
    :write_failed(message) => (u8(4), message)
  }

  io.report(exit_code, "spokes: {system.unquoted_line(message)}")
}

fn main() -> u8 {
  options = cli.read<Options>("spokes") catch e { return cli.report(e) }
  with Http = client.new_pool(quiet: true) {
    run(options) catch failure { report(failure) }
  }
}
