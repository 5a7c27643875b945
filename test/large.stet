// Runs the built program on large stations and on the largest coordinates, and audits its reports.
import exec { any_argument }
import io
import system
import /src/site
import ./audit

// The same numbers on every run.
type Dice { seed: Int = 1 }

fn Dice.below(edit self, limit: Int) -> Int {
  @seed = @seed * 16807 % 2147483647
  @seed % limit
}

// Some points, 40 forbidden areas and 20 trays, with hardly a coordinate in common, within 200 m of
// a panel at (corner, corner). The points are in the southern half of each 20 m band, and the areas
// in the northern half, so on a whole floor all can be reached.
fn equipment(corner: Int, points: Int = 200) -> Text {
  var dice = Dice {}, plan = "panel {corner} {corner}\n"
  for number in 0..points {
    x = corner + dice.below(20_000)
    band = corner + dice.below(10) * 2000
    plan.add("point {x} {band + dice.below(1000)} p{number}\n")
  }

  for number in 0..40 {
    (x, y) = (corner + dice.below(19_000), corner + number % 10 * 2000 + 1001 + dice.below(400))
    plan.add("forbid {x} {y} {x + dice.below(1000)} {y + dice.below(500)} area{number}\n")
  }

  for number in 0..20 {
    (x, y, size) = (corner + dice.below(15_000), corner + dice.below(15_000), 1 + dice.below(5000))
    (east, north) = if number % 2 == 1 { (x + size, y) } else { (x, y + size) }
    plan.add("tray {x} {y} {east} {north}\n")
  }

  plan
}

// Two wings around (0, 0), with a corridor between their northern ends.
const two_wings = """
  floor -10000 -10000 -1000 10000
  floor 1000 -10000 10000 10000
  floor -1000 8000 1000 8200

  """

// The only way around the wall is along the very edge of the floor.
const widest = """
  floor -1000000000 -1000000000 1000000000 1000000000
  panel -1000000000 -1000000000
  forbid 0 -1000000000 0 999999999 wall
  point 1000000000 -1000000000 far corner
  """

// Returns what the program prints, with one space between words.
fn audited_report(plan: Str, exit_code: Int) -> Text {
  program = Env.get("PROGRAM") else panic("PROGRAM isn't set")
  io.save("station", plan)
  run = exec.run("{program} station", timeout: 5m)
  if not (run.status is :exited(code) and code == exit_code) { panic("the exit code is wrong") }
  report = run.unchecked_output.utf8() else panic("the output isn't text")
  audit.check(site.parse(plan), report)
  report.words().list().join(" ")
}

fn main() {
  hall = audited_report("floor 0 0 20000 20000\n" + equipment(corner: 0), exit_code: 0)
  if hall.contains("NOT CONNECTED") { panic("a point in the hall has no cable") }
  if not hall.contains("Replacing branches saved") { panic("no branch was replaced") }

  // Some points are outdoors, between the wings.
  _ = audited_report(two_wings + equipment(corner: -10_000), exit_code: 1)

  detour = audited_report(widest, exit_code: 0)
  for total in ["new tray in all", "cable in all"] {
    if not detour.contains("{total} 6,000,000,000 cm") { panic("the way around the wall is wrong") }
  }

  too_little = "stock straight 300 200\nstock elbow 25\nstock tee 30\n"
  rationed = audited_report(
    "floor 0 0 20000 20000\n" + too_little + equipment(corner: 0, points: 50),
    exit_code: 1,
  )
  if not rationed.contains("splices") { panic("none of the stock was used") }

  // Here it's the tray that runs out, with the widest saw.
  sawn = audited_report(
    "floor 0 0 20000 20000\nsaw 100\nstock straight 600 100\nstock elbow 99\nstock tee 99\n"
      + equipment(corner: 0, points: 50),
    exit_code: 1,
  )
  if not sawn.contains("lost to the saw: ") { panic("nothing was sawn") }

  // The way around the wall takes thousands of different lengths.
  var many_lengths = "stock elbow 1000000\nstock straight 1 1000000\n"
  for length in reverse 900_000..=1_000_000 { many_lengths.add("stock straight {length} 1\n") }
  _ = audited_report(many_lengths + widest, exit_code: 0)
  _ = audited_report("saw 100\n" + many_lengths + widest, exit_code: 0)
}
