// trayplan [FILE]
//
// Reads a station's plan from the named file, or from standard input, and prints the cable tray
// that it needs.
import cli
import io
import system
import ./drawing
import ./grid { Grid }
import ./planner
import ./report
import ./site { Site }

// Plans a short network of cable trays from a supply panel to a station's equipment.
//
// The plan has one item on each line, in whole centimeters:
//   floor X1 Y1 X2 Y2         a rectangle of floor (one or more)
//   panel X Y                 the supply panel
//   point X Y NAME            a piece of equipment
//   forbid X1 Y1 X2 Y2 NAME   a rectangle that new tray must stay out of
//   tray X1 Y1 X2 Y2          a straight run of existing tray
data Options {
  file: cli.FileOrDash?,  // the plan, or standard input if it's left out
  no_map: Bool,           // leave out the map, which is very wide for a large plan
}

Options is cli.Cli { file as "FILE" }

// Holds the message for the user.
data BadInput { message: Text }

fn read_site(file: cli.FileOrDash?) -> Site {
  bytes = io.reader_or_stdin(file?.path()).read_all() catch e { fail BadInput { message: "{e}" } }
  text = bytes.utf8() else fail BadInput { message: "the plan isn't UTF-8 text" }
  site.parse(text) catch e { fail BadInput { message: e.message() } }
}

fn report_error(exit_code: u8, message: Str) -> u8 {
  io.report(exit_code, "trayplan: {system.unquoted_line(message)}")
}

fn main() -> u8 {
  options = cli.read<Options>("trayplan") catch e { return cli.report(e) }
  station = read_site(options.file) catch e { return report_error(2, e.message) }
  grid = Grid.new(station)
  layout = planner.plan(station, grid)
  map = if options.no_map { "" } else { drawing.draw(station, grid, layout.parts) + "\n" }
  output = map + report.describe(station, layout)
  io.with_stdout(add => add(output)) catch e {
    return report_error(3, "the output is incomplete: {e}")
  }

  if layout.reaches_every_point() { 0 } else { report_error(1, "some points can't be reached") }
}
