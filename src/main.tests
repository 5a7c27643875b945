// These tests run the real main on a simulated machine.
import server/scenarios { CommandResult, run_command, start_command }

const hut = """
  floor 0 0 600 400
  panel 0 200
  point 500 200 heater
  """

const station: [u8] = embed "../examples/station.txt"

fn with_tool(scene: fn()) {
  scenarios.run(main, autostart: false, files: [("hut", hut)], scene)
}

fn refusal(message: Str) -> CommandResult {
  CommandResult { exit_code: 2, stderr: "trayplan: {message}\n" }
}

test "the plan comes from a file or from standard input" with scenarios {
  with_tool(() => {
    from_file = run_command("hut")
    expect from_file.exit_code == 0 and from_file.stdout.contains("heater")
    expect run_command(each("", "-"), input: hut) == from_file
  })
}

test "the example station is planned" with scenarios {
  with_tool(() => {
    run = run_command("", input: station)
    expect run.exit_code == 0 and run.stdout.contains("new tray in all   2,950 cm")
  })
}

test "the map comes first, unless it's left out" with scenarios {
  with_tool(() => {
    (full, short) = (run_command("hut").stdout, run_command("hut --no-map").stdout)
    expect full.starts_with("Layout") and short.starts_with("New tray") and full.ends_with(short)
  })
}

test "a point that can't be reached gives 1, and the rest is still planned" with scenarios {
  with_tool(() => {
    run = run_command("", input: "{hut}\npoint 700 200 mast")
    expect run.exit_code == 1 and run.stderr == "trayplan: some points can't be reached\n"
    expect run.stdout.contains("heater at (500, 200)  500 cm")
    expect run.stdout.contains("mast at (700, 200): it is outside the floor")
  })
}

test "input that can't be used is refused with 2" with scenarios {
  with_tool(() => {
    expect run_command("x") == refusal("\"x\": no such file or folder")
    expect run_command("", input: "") == refusal("the plan has no floor")
    expect run_command("", input: "{hut}\npoint 1 2") == refusal("line 4: expected point X Y NAME")
    scenarios.write_file("binary", [0xff, 0xfe])
    expect run_command("binary") == refusal("the plan isn't UTF-8 text")
  })
}

test "the help describes the plan's format" with scenarios {
  with_tool(() => {
    expect run_command("--help").stdout.contains("forbid X1 Y1 X2 Y2 NAME")
    expect run_command("--help").stdout.contains("stock straight LENGTH COUNT")
    expect run_command("--help").stdout.contains("saw WIDTH")
  })
}

test "a reader that goes away ends the tool with 141" with scenarios {
  with_tool(() => {
    process = start_command("hut")
    process.close_output()
    expect process.wait_for_exit(1m) == 141
  })
}

fn expect_report(input: Str, report: Str, exit_code: Int) {
  with_tool(() => {
    run = run_command("--no-map", input)
    expect run.stdout == report and run.exit_code == exit_code
  })
}

test "with enough stock, the report says how to cut it and what's left" with scenarios {
  input = """
    floor 0 0 480 100
    panel 0 40
    forbid 200 0 300 59 fuel
    tray 0 40 140 40
    point 100 100 radio
    point 400 100 lamp
    point 400 0 pump
    stock straight 200 3
    stock elbow 3
    stock tee 2
    """
  report = """
    New tray
      (140, 60) to (400, 60)   260 cm
      (100, 40) to (100, 100)   60 cm
      (140, 40) to (140, 60)    20 cm
      (400, 0) to (400, 60)     60 cm
      (400, 60) to (400, 100)   40 cm

    Existing tray reused
      (0, 40) to (140, 40)  140 cm

    Fittings
      elbow at (140, 40)
      elbow at (140, 60)
      tee at (100, 40)
      tee at (400, 60)

    Parts needed
      straight, 260 cm       1
      straight, 60 cm        2
      straight, 40 cm        1
      straight, 20 cm        1
      elbow                  2
      tee                    2
      new tray in all   440 cm

    Replacing branches saved 20 cm of new tray.

    Cables
      radio at (100, 100)    160 cm
      lamp at (400, 100)     460 cm
      pump at (400, 0)       480 cm
      cable in all         1,100 cm

    Cutting list
      (140, 60) to (400, 60): 1 x 200 + 60 from 200
      (100, 40) to (100, 100): 60 from 140
      (400, 0) to (400, 60): 60 from 80
      (400, 60) to (400, 100): 40 from 200
      (140, 40) to (140, 60): 1 x 20
      splices: 1

    Stock left
      straight, 160 cm       1
      elbow                  1
      tee                    0
      tray in all       160 cm

    """
  expect_report(input, report, exit_code: 0)
}

test "stock lines add up, and an exact fit counts as whole" with scenarios {
  input = """
    stock straight 300 2
    floor 0 0 2000 100
    panel 0 0
    tray 0 0 500 0
    point 1750 0 heater
    stock straight 50 1
    stock straight 300 2
    """
  report = """
    New tray
      (500, 0) to (1750, 0)  1,250 cm

    Existing tray reused
      (0, 0) to (500, 0)  500 cm

    Parts needed
      straight, 1,250 cm         1
      elbow                      0
      tee                        0
      new tray in all     1,250 cm

    Cables
      heater at (1750, 0)  1,750 cm
      cable in all         1,750 cm

    Cutting list
      (500, 0) to (1750, 0): 4 x 300 + 1 x 50
      splices: 4

    Stock left
      elbow           0
      tee             0
      tray in all  0 cm

    """
  expect_report(input, report, exit_code: 0)
}

test "a point that needs 1 cm too much waits, and a later one is kept" with scenarios {
  input = """
    floor 0 0 1000 100
    panel 400 0
    point 700 0 heater
    point 199 0 radio
    point 900 0 lamp
    stock straight 250 2
    """
  report = """
    New tray
      (400, 0) to (900, 0)  500 cm

    Parts needed
      straight, 500 cm       1
      elbow                  0
      tee                    0
      new tray in all   500 cm

    Cables
      heater at (700, 0)  300 cm
      lamp at (900, 0)    500 cm
      cable in all        800 cm

    Cutting list
      (400, 0) to (900, 0): 2 x 250
      splices: 1

    Stock left
      elbow           0
      tee             0
      tray in all  0 cm

    Short for the whole plan
      tray  201 cm

    NOT CONNECTED
      radio at (199, 0): not enough stock

    """
  expect_report(input, report, exit_code: 1)
}

test "a point that didn't fit at first is kept in the next round" with scenarios {
  input = """
    floor 0 0 400 300
    panel 0 0
    point 100 100 radio
    point 300 0 heater
    point 400 300 lathe
    stock straight 300 2
    stock tee 1
    """
  report = """
    New tray
      (0, 0) to (100, 0)      100 cm
      (100, 0) to (300, 0)    200 cm
      (100, 0) to (100, 100)  100 cm

    Fittings
      tee at (100, 0)

    Parts needed
      straight, 200 cm       1
      straight, 100 cm       2
      elbow                  0
      tee                    1
      new tray in all   400 cm

    Cables
      radio at (100, 100)  200 cm
      heater at (300, 0)   300 cm
      cable in all         500 cm

    Cutting list
      (100, 0) to (300, 0): 200 from 300
      (0, 0) to (100, 0): 1 x 100
      (100, 0) to (100, 100): 100 from 300
      splices: 0

    Stock left
      straight, 200 cm       1
      elbow                  0
      tee                    0
      tray in all       200 cm

    Short for the whole plan
      tray   200 cm
      elbow       1

    NOT CONNECTED
      lathe at (400, 300): not enough stock

    """
  expect_report(input, report, exit_code: 1)
}

test "waiting points are listed in order among those that can't be reached" with scenarios {
  input = """
    floor 0 0 600 400
    panel 0 200
    forbid 500 300 600 400 fuel
    tray 0 200 400 200
    point 550 350 gauge
    point 200 400 radio
    point 200 50 pump
    point 400 200 lamp
    stock straight 300 2
    stock elbow 4
    stock tee 1
    """
  report = """
    New tray
      (200, 200) to (200, 400)  200 cm

    Existing tray reused
      (0, 200) to (400, 200)  400 cm

    Fittings
      tee at (200, 200)

    Parts needed
      straight, 200 cm       1
      elbow                  0
      tee                    1
      new tray in all   200 cm

    Cables
      radio at (200, 400)  400 cm
      lamp at (400, 200)   400 cm
      cable in all         800 cm

    Cutting list
      (200, 200) to (200, 400): 200 from 300
      splices: 0

    Stock left
      straight, 300 cm       1
      straight, 100 cm       1
      elbow                  4
      tee                    0
      tray in all       400 cm

    Short for the whole plan
      tee  1

    NOT CONNECTED
      gauge at (550, 350): it is in the forbidden area "fuel"
      pump at (200, 50): not enough stock

    """
  expect_report(input, report, exit_code: 1)
}

test "with a stock of nothing, only existing tray is used" with scenarios {
  input = """
    floor 0 0 600 400
    panel 0 0
    tray 0 0 300 0
    point 300 200 radio
    point 250 0 lamp
    stock tee 0
    """
  report = """
    Existing tray reused
      (0, 0) to (250, 0)  250 cm

    Parts needed
      elbow               0
      tee                 0
      new tray in all  0 cm

    Cables
      lamp at (250, 0)  250 cm
      cable in all      250 cm

    Stock left
      elbow           0
      tee             0
      tray in all  0 cm

    Short for the whole plan
      tray   200 cm
      elbow       1

    NOT CONNECTED
      radio at (300, 200): not enough stock

    """
  expect_report(input, report, exit_code: 1)
}

test "the layout of all the points is used if it fits" with scenarios {
  input = """
    floor 0 0 400 400
    panel 0 0
    point 400 200 pump
    point 100 200 lamp
    stock straight 300 2
    stock elbow 1
    """
  report = """
    New tray
      (0, 200) to (400, 200)  400 cm
      (0, 0) to (0, 200)      200 cm

    Fittings
      elbow at (0, 200)

    Parts needed
      straight, 400 cm       1
      straight, 200 cm       1
      elbow                  1
      tee                    0
      new tray in all   600 cm

    Cables
      pump at (400, 200)  600 cm
      lamp at (100, 200)  300 cm
      cable in all        900 cm

    Cutting list
      (0, 200) to (400, 200): 1 x 300 + 100 from 300
      (0, 0) to (0, 200): 1 x 200
      splices: 1

    Stock left
      elbow           0
      tee             0
      tray in all  0 cm

    """
  expect_report(input, report, exit_code: 0)
}

test "a wrong stock line is refused with its number" with scenarios {
  with_tool(() => {
    run = run_command(
      "--no-map",
      input: "floor 0 0 100 100\npanel 0 0\nstock straight 0 4\npoint 50 0 lamp\n",
    )
    expect run == refusal("line 3: a length in stock must be whole centimeters, from 1 to 1000000")
  })
}

test "a point that waits gives 1, and is still on the map" with scenarios {
  with_tool(() => {
    run = run_command("", input: "{hut}\nstock straight 499 1")
    expect run.exit_code == 1
      and run.stderr == "trayplan: there isn't enough stock for some points\n"
    expect run.stdout.lines().any(line => line.contains("·●·") and line.ends_with("heater"))
    expect run_command("", input: "{hut}\nstock tee 1\npoint 700 200 mast").stderr
      == "trayplan: some points can't be reached\n{run.stderr}"
  })
}

test "nothing is said to be short if no point waits" with scenarios {
  // The gauge is out of reach, but its lines on the grid cost the others an elbow.
  input = """
    floor 0 0 30 30
    panel 10 20
    forbid 3 6 3 7 vent
    point 10 6 radio
    point 3 6 gauge
    point 2 21 lamp
    """
  with_tool(() => {
    expect run_command("", input).stdout.count("elbow at") > 1
    run = run_command("", input: "{input}\nstock straight 50 1\nstock elbow 1\nstock tee 4")
    expect run.stdout.count("elbow at") == 1 and not run.stdout.contains("Short for")
    expect run.stderr == "trayplan: some points can't be reached\n"
  })
}

test "a wrong or second saw line is refused with its number" with scenarios {
  start = "floor 0 0 400 300\npanel 0 0\npoint 250 0 lamp"
  with_tool(() => {
    expect run_command("--no-map", input: "{start}\nsaw 1\nstock straight 300 2\nsaw 1\n")
      == refusal("line 6: there is already a saw")
    expect run_command("--no-map", input: "{start}\nstock straight 300 2\nsaw 0.3\n")
      == refusal("line 5: the saw's width must be whole centimeters, from 0 to 100")
  })
}

test "without stock, a saw line changes nothing" with scenarios {
  input = """
    floor 0 0 400 300
    panel 0 0
    point 250 0 lamp
    saw 1
    """
  report = """
    New tray
      (0, 0) to (250, 0)  250 cm

    Parts needed
      straight, 250 cm       1
      elbow                  0
      tee                    0
      new tray in all   250 cm

    Cables
      lamp at (250, 0)  250 cm
      cable in all      250 cm

    """
  expect_report(input, report, exit_code: 0)
}

test "each offcut is shorter by the saw's width" with scenarios {
  input = """
    floor 0 0 480 100
    panel 0 40
    forbid 200 0 300 59 fuel
    tray 0 40 140 40
    point 100 100 radio
    point 400 100 lamp
    point 400 0 pump
    stock straight 200 3
    stock elbow 3
    stock tee 2
    saw 1
    """
  report = """
    New tray
      (140, 60) to (400, 60)   260 cm
      (100, 40) to (100, 100)   60 cm
      (140, 40) to (140, 60)    20 cm
      (400, 0) to (400, 60)     60 cm
      (400, 60) to (400, 100)   40 cm

    Existing tray reused
      (0, 40) to (140, 40)  140 cm

    Fittings
      elbow at (140, 40)
      elbow at (140, 60)
      tee at (100, 40)
      tee at (400, 60)

    Parts needed
      straight, 260 cm       1
      straight, 60 cm        2
      straight, 40 cm        1
      straight, 20 cm        1
      elbow                  2
      tee                    2
      new tray in all   440 cm

    Replacing branches saved 20 cm of new tray.

    Cables
      radio at (100, 100)    160 cm
      lamp at (400, 100)     460 cm
      pump at (400, 0)       480 cm
      cable in all         1,100 cm

    Cutting list
      (140, 60) to (400, 60): 1 x 200 + 60 from 200
      (100, 40) to (100, 100): 60 from 139
      (400, 0) to (400, 60): 60 from 78
      (400, 60) to (400, 100): 40 from 200
      (140, 40) to (140, 60): 20 from 159
      splices: 1
      lost to the saw: 5 cm

    Stock left
      straight, 138 cm       1
      straight, 17 cm        1
      elbow                  1
      tee                    0
      tray in all       155 cm

    """
  expect_report(input, report, exit_code: 0)
}

test "pieces that are used whole lose nothing to the saw" with scenarios {
  input = """
    saw 2
    floor 0 0 2000 100
    panel 0 0
    tray 0 0 500 0
    point 1750 0 heater
    stock straight 300 6
    stock straight 50 1
    """
  report = """
    New tray
      (500, 0) to (1750, 0)  1,250 cm

    Existing tray reused
      (0, 0) to (500, 0)  500 cm

    Parts needed
      straight, 1,250 cm         1
      elbow                      0
      tee                        0
      new tray in all     1,250 cm

    Cables
      heater at (1750, 0)  1,750 cm
      cable in all         1,750 cm

    Cutting list
      (500, 0) to (1750, 0): 4 x 300 + 1 x 50
      splices: 4
      lost to the saw: 0 cm

    Stock left
      straight, 300 cm       2
      elbow                  0
      tee                    0
      tray in all       600 cm

    """
  expect_report(input, report, exit_code: 0)
}

test "the saw takes no more than what's over" with scenarios {
  input = """
    floor 0 0 600 400
    panel 0 0
    point 298 0 lamp
    point 595 0 heater
    point 298 296 radio
    stock straight 300 5
    stock tee 1
    saw 3
    """
  report = """
    New tray
      (0, 0) to (298, 0)      298 cm
      (298, 0) to (595, 0)    297 cm
      (298, 0) to (298, 296)  296 cm

    Fittings
      tee at (298, 0)

    Parts needed
      straight, 298 cm       1
      straight, 297 cm       1
      straight, 296 cm       1
      elbow                  0
      tee                    1
      new tray in all   891 cm

    Cables
      lamp at (298, 0)       298 cm
      heater at (595, 0)     595 cm
      radio at (298, 296)    594 cm
      cable in all         1,487 cm

    Cutting list
      (0, 0) to (298, 0): 298 from 300
      (298, 0) to (595, 0): 297 from 300
      (298, 0) to (298, 296): 296 from 300
      splices: 0
      lost to the saw: 8 cm

    Stock left
      straight, 300 cm       2
      straight, 1 cm         1
      elbow                  0
      tee                    0
      tray in all       601 cm

    """
  expect_report(input, report, exit_code: 0)
}

test "an offcut that's just long enough after sawing is used whole" with scenarios {
  input = """
    floor 0 0 400 300
    panel 0 0
    point 199 0 heater
    point 199 100 radio
    saw 1
    stock straight 300 2
    stock elbow 1
    """
  report = """
    New tray
      (0, 0) to (199, 0)      199 cm
      (199, 0) to (199, 100)  100 cm

    Fittings
      elbow at (199, 0)

    Parts needed
      straight, 199 cm       1
      straight, 100 cm       1
      elbow                  1
      tee                    0
      new tray in all   299 cm

    Cables
      heater at (199, 0)   199 cm
      radio at (199, 100)  299 cm
      cable in all         498 cm

    Cutting list
      (0, 0) to (199, 0): 199 from 300
      (199, 0) to (199, 100): 1 x 100
      splices: 0
      lost to the saw: 1 cm

    Stock left
      straight, 300 cm       1
      elbow                  0
      tee                    0
      tray in all       300 cm

    """
  expect_report(input, report, exit_code: 0)
}

test "the saw's loss is for the kept points' layout" with scenarios {
  input = """
    floor 0 0 600 400
    panel 0 200
    tray 0 200 400 200
    point 200 400 radio
    point 200 50 pump
    stock straight 300 4
    stock tee 1
    saw 2
    """
  report = """
    New tray
      (200, 200) to (200, 400)  200 cm

    Existing tray reused
      (0, 200) to (200, 200)  200 cm

    Fittings
      tee at (200, 200)

    Parts needed
      straight, 200 cm       1
      elbow                  0
      tee                    1
      new tray in all   200 cm

    Cables
      radio at (200, 400)  400 cm
      cable in all         400 cm

    Cutting list
      (200, 200) to (200, 400): 200 from 300
      splices: 0
      lost to the saw: 2 cm

    Stock left
      straight, 300 cm       3
      straight, 98 cm        1
      elbow                  0
      tee                    0
      tray in all       998 cm

    Short for the whole plan
      tee  1

    NOT CONNECTED
      pump at (200, 50): not enough stock

    """
  expect_report(input, report, exit_code: 1)
}

test "a point waits if the saw leaves too little for it" with scenarios {
  input = """
    floor 0 0 400 300
    panel 0 0
    point 200 0 heater
    point 200 100 radio
    stock straight 300 1
    stock elbow 1
    saw 1
    """
  report = """
    New tray
      (0, 0) to (200, 0)  200 cm

    Parts needed
      straight, 200 cm       1
      elbow                  0
      tee                    0
      new tray in all   200 cm

    Cables
      heater at (200, 0)  200 cm
      cable in all        200 cm

    Cutting list
      (0, 0) to (200, 0): 200 from 300
      splices: 0
      lost to the saw: 1 cm

    Stock left
      straight, 99 cm      1
      elbow                1
      tee                  0
      tray in all      99 cm

    Short for the whole plan
      tray              1 cm
      tray with sawing  2 cm

    NOT CONNECTED
      radio at (200, 100): not enough stock

    """
  expect_report(input, report, exit_code: 1)
}

test "a large loss to the saw has commas" with scenarios {
  // The way to the lamp has ten gaps, and each takes half a piece.
  trays = List.filled_by(10, at => "tray {at * 200} 0 {at * 200 + 100} 0\n").join("")
  input = "floor 0 0 2000 9\npanel 0 0\npoint 2000 0 lamp\n{trays}stock straight 200 10\nsaw 100"
  with_tool(() => {
    expect run_command("--no-map", input).stdout.contains("\n  lost to the saw: 1,000 cm\n")
  })
}

test "a saw of no width adds just its line, and with no new tray there's no line" with scenarios {
  with_tool(() => {
    plain = run_command("", input: "{hut}\nstock straight 300 2").stdout
    expect run_command("", input: "{hut}\nstock straight 300 2\nsaw 0").stdout
      == plain.replace("splices: 1\n", "splices: 1\n  lost to the saw: 0 cm\n")
    short = run_command("", input: "{hut}\nstock tee 1")
    expect run_command("", input: "{hut}\nstock tee 1\nsaw 0") == short
    with_sawing = "tray              500 cm\n  tray with sawing  501 cm"
    expect run_command("", input: "{hut}\nstock tee 1\nsaw 1")
      == CommandResult { ..short, stdout: short.stdout.replace("tray  500 cm", with_sawing) }
  })
}

test "the tray that's short is also given with sawing" with scenarios {
  input = """
    floor 0 0 400 300
    panel 0 0
    point 200 100 radio
    stock elbow 1
    saw 3
    """
  report = """
    Parts needed
      elbow               0
      tee                 0
      new tray in all  0 cm

    Cables
      cable in all  0 cm

    Stock left
      elbow           1
      tee             0
      tray in all  0 cm

    Short for the whole plan
      tray              300 cm
      tray with sawing  306 cm

    NOT CONNECTED
      radio at (200, 100): not enough stock

    """
  expect_report(input, report, exit_code: 1)
}

test "the tray with sawing allows for every straight, and comes before the fittings"
    with scenarios {
  input = """
    floor 0 0 400 300
    panel 0 0
    point 250 200 radio
    stock straight 200 1
    stock straight 150 1
    stock straight 100 1
    saw 1
    """
  report = """
    Parts needed
      elbow               0
      tee                 0
      new tray in all  0 cm

    Cables
      cable in all  0 cm

    Stock left
      straight, 200 cm       1
      straight, 150 cm       1
      straight, 100 cm       1
      elbow                  0
      tee                    0
      tray in all       450 cm

    Short for the whole plan
      tray              1 cm
      tray with sawing  2 cm
      elbow                1

    NOT CONNECTED
      radio at (250, 200): not enough stock

    """
  expect_report(input, report, exit_code: 1)
}

test "the tray with sawing has commas" with scenarios {
  input = "floor 0 0 2000 9\npanel 0 0\npoint 2000 9 lamp\nstock straight 999 1\nsaw 100"
  with_tool(() => {
    expect run_command("--no-map", input).stdout.contains("\n  tray with sawing  1,210 cm\n")
  })
}

test "a point doesn't wait for a tee at an existing corner, if an open end is as near"
    with scenarios {
  input = """
    floor 0 0 400 400
    panel 0 0
    tray 0 0 300 0
    tray 300 0 300 200
    tray 0 0 0 300
    tray 0 300 200 300
    tray 200 300 200 400
    point 300 300 lamp
    stock straight 100 1
    """
  report = """
    New tray
      (300, 200) to (300, 300)  100 cm

    Existing tray reused
      (0, 0) to (300, 0)      300 cm
      (300, 0) to (300, 200)  200 cm

    Parts needed
      straight, 100 cm       1
      elbow                  0
      tee                    0
      new tray in all   100 cm

    Cables
      lamp at (300, 300)  600 cm
      cable in all        600 cm

    Cutting list
      (300, 200) to (300, 300): 1 x 100
      splices: 0

    Stock left
      elbow           0
      tee             0
      tray in all  0 cm

    """
  expect_report(input, report, exit_code: 0)
}

test "a route makes no detour to an existing corner" with scenarios {
  input = """
    floor 0 0 400 400
    panel 0 200
    point 200 0 pump
    forbid 0 0 100 100 fuel
    tray 0 300 200 300
    tray 0 300 0 400
    """
  report = """
    New tray
      (0, 200) to (200, 200)  200 cm
      (200, 0) to (200, 200)  200 cm

    Fittings
      elbow at (200, 200)

    Parts needed
      straight, 200 cm       2
      elbow                  1
      tee                    0
      new tray in all   400 cm

    Cables
      pump at (200, 0)  400 cm
      cable in all      400 cm

    """
  expect_report(input, report, exit_code: 0)
}

test "one elbow is preferred to a four-way junction" with scenarios {
  input = """
    floor 0 0 600 600
    panel 300 100
    point 100 500 heater
    tray 300 500 400 500
    tray 300 500 300 600
    """
  report = """
    New tray
      (100, 100) to (300, 100)  200 cm
      (100, 100) to (100, 500)  400 cm

    Fittings
      elbow at (100, 100)

    Parts needed
      straight, 400 cm       1
      straight, 200 cm       1
      elbow                  1
      tee                    0
      new tray in all   600 cm

    Cables
      heater at (100, 500)  600 cm
      cable in all          600 cm

    """
  expect_report(input, report, exit_code: 0)
}

test "of two runs that take the same parts, the one with the shorter cable is joined"
    with scenarios {
  input = """
    floor 0 0 5000 300
    panel 0 0
    tray 0 0 5000 0
    tray 5000 0 5000 200
    tray 0 200 5000 200
    point 100 100 lamp
    """
  report = """
    New tray
      (100, 0) to (100, 100)  100 cm

    Existing tray reused
      (0, 0) to (100, 0)  100 cm

    Fittings
      tee at (100, 0)

    Parts needed
      straight, 100 cm       1
      elbow                  0
      tee                    1
      new tray in all   100 cm

    Cables
      lamp at (100, 100)  200 cm
      cable in all        200 cm

    """
  expect_report(input, report, exit_code: 0)
}

test "a later point takes the shorter cable too" with scenarios {
  input = """
    floor 0 0 5000 300
    panel 0 0
    tray 0 0 5000 0
    tray 5000 0 5000 200
    tray 0 200 5000 200
    point 100 100 lamp
    point 1000 50 radio
    """
  report = """
    New tray
      (100, 0) to (100, 100)   100 cm
      (1000, 0) to (1000, 50)   50 cm

    Existing tray reused
      (0, 0) to (1000, 0)  1,000 cm

    Fittings
      tee at (100, 0)
      tee at (1000, 0)

    Parts needed
      straight, 100 cm       1
      straight, 50 cm        1
      elbow                  0
      tee                    2
      new tray in all   150 cm

    Cables
      lamp at (100, 100)     200 cm
      radio at (1000, 50)  1,050 cm
      cable in all         1,250 cm

    """
  expect_report(input, report, exit_code: 0)
}

test "a fitting is worth more than any length of cable" with scenarios {
  input = """
    floor 0 0 5000 300
    panel 0 0
    tray 0 0 5000 0
    tray 5000 0 5000 100
    tray 200 100 5000 100
    point 100 100 lamp
    """
  report = """
    New tray
      (100, 100) to (200, 100)  100 cm

    Existing tray reused
      (0, 0) to (5000, 0)        5,000 cm
      (200, 100) to (5000, 100)  4,800 cm
      (5000, 0) to (5000, 100)     100 cm

    Parts needed
      straight, 100 cm       1
      elbow                  0
      tee                    0
      new tray in all   100 cm

    Cables
      lamp at (100, 100)  10,000 cm
      cable in all        10,000 cm

    """
  expect_report(input, report, exit_code: 0)
}
