// trayplan [FILE]
//
// Reads a station's plan from the named file, or from standard input, and prints the cable tray
// that it needs.
import cli
import cores
import io
import system
import ./drawing
import ./grid { Grid }
import ./planner { Layout }
import ./ration { plan_within_stock }
import ./report
import ./site { Site }

// Plans a short network of cable trays from a supply panel to a station's equipment.
//
// The plan has one item on each line, in whole centimeters:
//   floor X1 Y1 X2 Y2         a rectangle of floor (one or more)
//   panel X Y                 the supply panel
//   point X Y NAME            a piece of equipment
//   forbid X1 Y1 X2 Y2 NAME   a rectangle that new tray must stay out of
//   tray X1 Y1 X2 Y2          a straight run of existing tray
//
// If you have only so much tray, list all of it:
//   stock straight LENGTH COUNT
//   stock elbow COUNT
//   stock tee COUNT
// You then get a cutting list. If there's too little, earlier points come first and the
// rest wait, though another layout might connect more.
//
// To allow for what each cut takes from the offcut, add:
//   saw WIDTH                 from 0 to 100
data Options {
  file: cli.FileOrDash?,  // the plan, or standard input if it's left out
  no_map: Bool,           // leave out the map, which is very wide for a large plan
}

Options is cli.Cli { file as "FILE" }

// Holds the message for the user.
data BadInput { message: Text }

fn read_site(file: cli.FileOrDash?) -> Site {
  bytes = io.reader_or_stdin(file?.path()).read_all() catch e { fail BadInput { message: "{e}" } }
  text = bytes.utf8() else fail BadInput { message: "the plan isn't UTF-8 text" }
  site.parse(text) catch e { fail BadInput { message: e.message() } }
}

fn report_error(exit_code: u8, message: Str) -> u8 {
  io.report(exit_code, "trayplan: {system.unquoted_line(message)}")
}

// Returns the exit code.
fn report_unconnected(layout: Layout) -> u8 {
  var exit_code: u8 = 0
  if layout.has_any(:out_of_reach) { exit_code = report_error(1, "some points can't be reached") }
  if layout.has_any(:waiting_for_stock) {
    exit_code = report_error(1, "there isn't enough stock for some points")
  }

  exit_code
}

fn main() -> u8 {
  options = cli.read<Options>("trayplan") catch e { return cli.report(e) }
  station = read_site(options.file) catch e { return report_error(2, e.message) }
  grid = Grid.new(station)
  (layout, account) = plan_within_stock(station, grid, cores.count())
  map = if options.no_map { "" } else { drawing.draw(station, grid, layout.parts) + "\n" }
  output = map + report.describe(station, layout, account)
  io.with_stdout(add => add(output)) catch e {
    return report_error(3, "the output is incomplete: {e}")
  }

  report_unconnected(layout)
}
