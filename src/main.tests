// These tests run the real main on a simulated machine.
import server/scenarios { CommandResult, run_command, start_command }

const hut = """
  floor 0 0 600 400
  panel 0 200
  point 500 200 heater
  """

const station: [u8] = embed "../examples/station.txt"

fn with_tool(scene: fn()) {
  scenarios.run(main, autostart: false, files: [("hut", hut)], scene)
}

fn refusal(message: Str) -> CommandResult {
  CommandResult { exit_code: 2, stderr: "trayplan: {message}\n" }
}

test "the plan comes from a file or from standard input" with scenarios {
  with_tool(() => {
    from_file = run_command("hut")
    expect from_file.exit_code == 0 and from_file.stdout.contains("heater")
    expect run_command(each("", "-"), input: hut) == from_file
  })
}

test "the example station is planned" with scenarios {
  with_tool(() => {
    run = run_command("", input: station)
    expect run.exit_code == 0 and run.stdout.contains("new tray in all   2,950 cm")
  })
}

test "the map comes first, unless it's left out" with scenarios {
  with_tool(() => {
    (full, short) = (run_command("hut").stdout, run_command("hut --no-map").stdout)
    expect full.starts_with("Layout") and short.starts_with("New tray") and full.ends_with(short)
  })
}

test "a point that can't be reached gives 1, and the rest is still planned" with scenarios {
  with_tool(() => {
    run = run_command("", input: "{hut}\npoint 700 200 mast")
    expect run.exit_code == 1 and run.stderr == "trayplan: some points can't be reached\n"
    expect run.stdout.contains("heater at (500, 200)  500 cm")
    expect run.stdout.contains("mast at (700, 200): it is outside the floor")
  })
}

test "input that can't be used is refused with 2" with scenarios {
  with_tool(() => {
    expect run_command("x") == refusal("\"x\": no such file or folder")
    expect run_command("", input: "") == refusal("the plan has no floor")
    expect run_command("", input: "{hut}\npoint 1 2") == refusal("line 4: expected point X Y NAME")
    scenarios.write_file("binary", [0xff, 0xfe])
    expect run_command("binary") == refusal("the plan isn't UTF-8 text")
  })
}

test "the help describes the plan's format" with scenarios {
  with_tool(() => {
    expect run_command("--help").stdout.contains("forbid X1 Y1 X2 Y2 NAME")
  })
}

test "a reader that goes away ends the tool with 141" with scenarios {
  with_tool(() => {
    process = start_command("hut")
    process.close_output()
    expect process.wait_for_exit(1m) == 141
  })
}
