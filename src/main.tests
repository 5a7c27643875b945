// These tests run the real main on a simulated machine, to check its input, options and exit codes.
// Those in test/reports/ use the same helpers to check what it reports.
import server/scenarios { CommandResult, run_command, start_command }

pub const hut = """
  floor 0 0 600 400
  panel 0 200
  point 500 200 heater
  """

const station: [u8] = embed "../examples/station.txt"

pub fn with_tool(scene: fn()) {
  scenarios.run(main, autostart: false, files: [("hut", hut)], scene)
}

pub fn expect_report(input: Str, report: Str, exit_code: Int) {
  with_tool(() => {
    run = run_command("--no-map", input)
    expect run.stdout == report and run.exit_code == exit_code
  })
}

pub fn expect_unconnected(input: Str, report: Str, message: Str) {
  with_tool(() => {
    expect run_command("--no-map", input)
      == CommandResult { exit_code: 1, stdout: report, stderr: "trayplan: {message}\n" }
  })
}

fn refusal(message: Str) -> CommandResult {
  CommandResult { exit_code: 2, stderr: "trayplan: {message}\n" }
}

test "the plan comes from a file or from standard input" with scenarios {
  with_tool(() => {
    from_file = run_command("hut")
    expect from_file.exit_code == 0 and from_file.stdout.contains("heater")
    expect run_command(each("", "-"), input: hut) == from_file
  })
}

test "a plan in a file gets its map and its report" with scenarios {
  input = """
    floor 0 0 480 120
    panel 0 0
    tray 0 0 200 0
    forbid 301 41 399 79 fuel
    point 480 120 lamp
    point 100 120 radio

    """
  report = """
    Layout, in cm (crowded places are stretched)
      120 ··········●━━━━━━━━━━━━━━━━━━━━━━━━━━━━━━━━━━━━━●  radio, lamp
          ··········┃······································
       80 ··········┃······································
          ··········┃····················▒▒▒▒▒▒▒▒▒·········
       40 ··········┃······································
          ··········┃······································
        0 P─────────┸┄┄┄┄┄┄┄┄┄╴····························
          |         |         |         |         |       |
          0         100       200       300       400     480
      P panel  ● point  ━━ new  ── reused  ┄┄ unused  ▒ forbidden  · floor

    New tray
      (100, 120) to (480, 120)  380 cm
      (100, 0) to (100, 120)    120 cm

    Existing tray reused
      (0, 0) to (100, 0)  100 cm

    Fittings
      elbow at (100, 120)
      tee at (100, 0)

    Parts needed
      straight, 380 cm       1
      straight, 120 cm       1
      elbow                  1
      tee                    1
      new tray in all   500 cm

    Cables
      lamp at (480, 120)   600 cm
      radio at (100, 120)  220 cm
      cable in all         820 cm

    """
  with_tool(() => {
    scenarios.write_file("hut.txt", input)
    expect run_command("hut.txt") == CommandResult { exit_code: 0, stdout: report }
  })
}

test "the example station is planned" with scenarios {
  with_tool(() => {
    run = run_command("", input: station)
    expect run.exit_code == 0 and run.stdout.contains("new tray in all   2,950 cm")
  })
}

test "the map comes first, unless it's left out" with scenarios {
  with_tool(() => {
    (full, short) = (run_command("hut").stdout, run_command("hut --no-map").stdout)
    expect full.starts_with("Layout") and short.starts_with("New tray") and full.ends_with(short)
  })
}

test "the help describes the plan's format" with scenarios {
  with_tool(() => {
    expect run_command("--help").stdout.contains("forbid X1 Y1 X2 Y2 NAME")
    expect run_command("--help").stdout.contains("stock straight LENGTH COUNT")
    expect run_command("--help").stdout.contains("saw WIDTH")
  })
}

test "a point that can't be reached gives 1, and the rest is still planned" with scenarios {
  with_tool(() => {
    run = run_command("", input: "{hut}\npoint 700 200 mast")
    expect run.exit_code == 1 and run.stderr == "trayplan: some points can't be reached\n"
    expect run.stdout.contains("heater at (500, 200)  500 cm")
    expect run.stdout.contains("mast at (700, 200): it is outside the floor")
  })
}

test "a point that waits gives 1, and is still on the map" with scenarios {
  with_tool(() => {
    run = run_command("", input: "{hut}\nstock straight 499 1")
    expect run.exit_code == 1
      and run.stderr == "trayplan: there isn't enough stock for some points\n"
    expect run.stdout.lines().any(line => line.contains("·●·") and line.ends_with("heater"))
    expect run_command("", input: "{hut}\nstock tee 1\npoint 700 200 mast").stderr
      == "trayplan: some points can't be reached\n{run.stderr}"
  })
}

test "input that can't be used is refused with 2" with scenarios {
  with_tool(() => {
    expect run_command("x") == refusal("\"x\": no such file or folder")
    expect run_command("", input: "") == refusal("the plan has no floor")
    expect run_command("", input: "{hut}\npoint 1 2") == refusal("line 4: expected point X Y NAME")
    scenarios.write_file("binary", [0xff, 0xfe])
    expect run_command("binary") == refusal("the plan isn't UTF-8 text")
  })
}

test "a name that's repeated is refused, however it's spaced and its line ends" with scenarios {
  start = "floor 0 0 400 300\r\n# The pumps\rpanel 0 0\n"
  with_tool(() => {
    expect run_command("--no-map", input: "{start}point 100 0 pump #2\rpoint 200 0 pump   #2\n")
      == refusal("line 5: another point already has this name")
  })
}

test "a wrong stock line is refused with its number" with scenarios {
  with_tool(() => {
    run = run_command(
      "--no-map",
      input: "floor 0 0 100 100\npanel 0 0\nstock straight 0 4\npoint 50 0 lamp\n",
    )
    expect run == refusal("line 3: a length in stock must be whole centimeters, from 1 to 1000000")
  })
}

test "a wrong or second saw line is refused with its number" with scenarios {
  start = "floor 0 0 400 300\npanel 0 0\npoint 250 0 lamp"
  with_tool(() => {
    expect run_command("--no-map", input: "{start}\nsaw 1\nstock straight 300 2\nsaw 1\n")
      == refusal("line 6: there is already a saw")
    expect run_command("--no-map", input: "{start}\nstock straight 300 2\nsaw 0.3\n")
      == refusal("line 5: the saw's width must be whole centimeters, from 0 to 100")
  })
}

test "a reader that goes away ends the tool with 141" with scenarios {
  with_tool(() => {
    process = start_command("hut")
    process.close_output()
    expect process.wait_for_exit(1m) == 141
  })
}
