// What the saw takes from the stock, as the command reports it.
import server/scenarios { CommandResult, run_command }
import /src/main { expect_report, hut, with_tool }

test "each offcut is shorter by the saw's width" with scenarios {
  input = """
    floor 0 0 480 100
    panel 0 40
    forbid 200 0 300 59 fuel
    tray 0 40 140 40
    point 100 100 radio
    point 400 100 lamp
    point 400 0 pump
    stock straight 200 3
    stock elbow 3
    stock tee 2
    saw 1
    """
  report = """
    New tray
      (140, 60) to (400, 60)   260 cm
      (100, 40) to (100, 100)   60 cm
      (140, 40) to (140, 60)    20 cm
      (400, 0) to (400, 60)     60 cm
      (400, 60) to (400, 100)   40 cm

    Existing tray reused
      (0, 40) to (140, 40)  140 cm

    Fittings
      elbow at (140, 40)
      elbow at (140, 60)
      tee at (100, 40)
      tee at (400, 60)

    Parts needed
      straight, 260 cm       1
      straight, 60 cm        2
      straight, 40 cm        1
      straight, 20 cm        1
      elbow                  2
      tee                    2
      new tray in all   440 cm

    Replacing branches saved 20 cm of new tray.

    Cables
      radio at (100, 100)    160 cm
      lamp at (400, 100)     460 cm
      pump at (400, 0)       480 cm
      cable in all         1,100 cm

    Cutting list
      (140, 60) to (400, 60): 1 x 200 + 60 from 200
      (100, 40) to (100, 100): 60 from 139
      (400, 0) to (400, 60): 60 from 78
      (400, 60) to (400, 100): 40 from 200
      (140, 40) to (140, 60): 20 from 159
      splices: 1
      lost to the saw: 5 cm

    Stock left
      straight, 138 cm       1
      straight, 17 cm        1
      elbow                  1
      tee                    0
      tray in all       155 cm

    """
  expect_report(input, report, exit_code: 0)
}

test "pieces that are used whole lose nothing to the saw" with scenarios {
  input = """
    saw 2
    floor 0 0 2000 100
    panel 0 0
    tray 0 0 500 0
    point 1750 0 heater
    stock straight 300 6
    stock straight 50 1
    """
  report = """
    New tray
      (500, 0) to (1750, 0)  1,250 cm

    Existing tray reused
      (0, 0) to (500, 0)  500 cm

    Parts needed
      straight, 1,250 cm         1
      elbow                      0
      tee                        0
      new tray in all     1,250 cm

    Cables
      heater at (1750, 0)  1,750 cm
      cable in all         1,750 cm

    Cutting list
      (500, 0) to (1750, 0): 4 x 300 + 1 x 50
      splices: 4
      lost to the saw: 0 cm

    Stock left
      straight, 300 cm       2
      elbow                  0
      tee                    0
      tray in all       600 cm

    """
  expect_report(input, report, exit_code: 0)
}

test "the saw takes no more than what's over" with scenarios {
  input = """
    floor 0 0 600 400
    panel 0 0
    point 298 0 lamp
    point 595 0 heater
    point 298 296 radio
    stock straight 300 5
    stock tee 1
    saw 3
    """
  report = """
    New tray
      (0, 0) to (298, 0)      298 cm
      (298, 0) to (595, 0)    297 cm
      (298, 0) to (298, 296)  296 cm

    Fittings
      tee at (298, 0)

    Parts needed
      straight, 298 cm       1
      straight, 297 cm       1
      straight, 296 cm       1
      elbow                  0
      tee                    1
      new tray in all   891 cm

    Cables
      lamp at (298, 0)       298 cm
      heater at (595, 0)     595 cm
      radio at (298, 296)    594 cm
      cable in all         1,487 cm

    Cutting list
      (0, 0) to (298, 0): 298 from 300
      (298, 0) to (595, 0): 297 from 300
      (298, 0) to (298, 296): 296 from 300
      splices: 0
      lost to the saw: 8 cm

    Stock left
      straight, 300 cm       2
      straight, 1 cm         1
      elbow                  0
      tee                    0
      tray in all       601 cm

    """
  expect_report(input, report, exit_code: 0)
}

test "an offcut that's just long enough after sawing is used whole" with scenarios {
  input = """
    floor 0 0 400 300
    panel 0 0
    point 199 0 heater
    point 199 100 radio
    saw 1
    stock straight 300 2
    stock elbow 1
    """
  report = """
    New tray
      (0, 0) to (199, 0)      199 cm
      (199, 0) to (199, 100)  100 cm

    Fittings
      elbow at (199, 0)

    Parts needed
      straight, 199 cm       1
      straight, 100 cm       1
      elbow                  1
      tee                    0
      new tray in all   299 cm

    Cables
      heater at (199, 0)   199 cm
      radio at (199, 100)  299 cm
      cable in all         498 cm

    Cutting list
      (0, 0) to (199, 0): 199 from 300
      (199, 0) to (199, 100): 1 x 100
      splices: 0
      lost to the saw: 1 cm

    Stock left
      straight, 300 cm       1
      elbow                  0
      tee                    0
      tray in all       300 cm

    """
  expect_report(input, report, exit_code: 0)
}

test "the saw's loss is for the kept points' layout" with scenarios {
  input = """
    floor 0 0 600 400
    panel 0 200
    tray 0 200 400 200
    point 200 400 radio
    point 200 50 pump
    stock straight 300 4
    stock tee 1
    saw 2
    """
  report = """
    New tray
      (200, 200) to (200, 400)  200 cm

    Existing tray reused
      (0, 200) to (200, 200)  200 cm

    Fittings
      tee at (200, 200)

    Parts needed
      straight, 200 cm       1
      elbow                  0
      tee                    1
      new tray in all   200 cm

    Cables
      radio at (200, 400)  400 cm
      cable in all         400 cm

    Cutting list
      (200, 200) to (200, 400): 200 from 300
      splices: 0
      lost to the saw: 2 cm

    Stock left
      straight, 300 cm       3
      straight, 98 cm        1
      elbow                  0
      tee                    0
      tray in all       998 cm

    Short for the whole plan
      tee  1

    NOT CONNECTED
      pump at (200, 50): not enough stock

    """
  expect_report(input, report, exit_code: 1)
}

test "a large loss to the saw has commas" with scenarios {
  // The way to the lamp has ten gaps, and each takes half a piece.
  trays = List.filled_by(10, at => "tray {at * 200} 0 {at * 200 + 100} 0\n").join("")
  input = "floor 0 0 2000 9\npanel 0 0\npoint 2000 0 lamp\n{trays}stock straight 200 10\nsaw 100"
  with_tool(() => {
    expect run_command("--no-map", input).stdout.contains("\n  lost to the saw: 1,000 cm\n")
  })
}

test "a saw of no width adds just its line, and with no new tray there's no line" with scenarios {
  with_tool(() => {
    plain = run_command("", input: "{hut}\nstock straight 300 2").stdout
    expect run_command("", input: "{hut}\nstock straight 300 2\nsaw 0").stdout
      == plain.replace("splices: 1\n", "splices: 1\n  lost to the saw: 0 cm\n")
    short = run_command("", input: "{hut}\nstock tee 1")
    expect run_command("", input: "{hut}\nstock tee 1\nsaw 0") == short
    with_sawing = "tray              500 cm\n  tray with sawing  501 cm"
    expect run_command("", input: "{hut}\nstock tee 1\nsaw 1")
      == CommandResult { ..short, stdout: short.stdout.replace("tray  500 cm", with_sawing) }
  })
}

test "without stock, a saw line changes nothing" with scenarios {
  input = """
    floor 0 0 400 300
    panel 0 0
    point 250 0 lamp
    saw 1
    """
  report = """
    New tray
      (0, 0) to (250, 0)  250 cm

    Parts needed
      straight, 250 cm       1
      elbow                  0
      tee                    0
      new tray in all   250 cm

    Cables
      lamp at (250, 0)  250 cm
      cable in all      250 cm

    """
  expect_report(input, report, exit_code: 0)
}
