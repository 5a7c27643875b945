// What the report says is short for the whole plan.
import server/scenarios { run_command }
import /src/main { expect_report, expect_unconnected, with_tool }

test "the tray that's short is also given with sawing" with scenarios {
  input = """
    floor 0 0 400 300
    panel 0 0
    point 200 100 radio
    stock elbow 1
    saw 3
    """
  report = """
    Parts needed
      elbow               0
      tee                 0
      new tray in all  0 cm

    Cables
      cable in all  0 cm

    Stock left
      elbow           1
      tee             0
      tray in all  0 cm

    Short for the whole plan
      tray              300 cm
      tray with sawing  306 cm

    NOT CONNECTED
      radio at (200, 100): not enough stock

    """
  expect_report(input, report, exit_code: 1)
}

test "the tray with sawing allows for every straight, and comes before the fittings"
    with scenarios {
  input = """
    floor 0 0 400 300
    panel 0 0
    point 250 200 radio
    stock straight 200 1
    stock straight 150 1
    stock straight 100 1
    saw 1
    """
  report = """
    Parts needed
      elbow               0
      tee                 0
      new tray in all  0 cm

    Cables
      cable in all  0 cm

    Stock left
      straight, 200 cm       1
      straight, 150 cm       1
      straight, 100 cm       1
      elbow                  0
      tee                    0
      tray in all       450 cm

    Short for the whole plan
      tray              1 cm
      tray with sawing  2 cm
      elbow                1

    NOT CONNECTED
      radio at (250, 200): not enough stock

    """
  expect_report(input, report, exit_code: 1)
}

test "the tray with sawing has commas" with scenarios {
  input = "floor 0 0 2000 9\npanel 0 0\npoint 2000 9 lamp\nstock straight 999 1\nsaw 100"
  with_tool(() => {
    expect run_command("--no-map", input).stdout.contains("\n  tray with sawing  1,210 cm\n")
  })
}

test "nothing is said to be short if no point waits" with scenarios {
  // The gauge is out of reach, but its lines on the grid cost the others an elbow.
  input = """
    floor 0 0 30 30
    panel 10 20
    forbid 3 6 3 7 vent
    point 10 6 radio
    point 3 6 gauge
    point 2 21 lamp
    """
  with_tool(() => {
    expect run_command("", input).stdout.count("elbow at") > 1
    run = run_command("", input: "{input}\nstock straight 50 1\nstock elbow 1\nstock tee 4")
    expect run.stdout.count("elbow at") == 1 and not run.stdout.contains("Short for")
    expect run.stderr == "trayplan: some points can't be reached\n"
  })
}

test "a saw of no width gives no tray with sawing" with scenarios {
  input = """
    floor 0 0 400 300
    panel 0 0
    point 200 0 heater
    point 400 0 lamp
    stock straight 300 1
    saw 0
    """
  report = """
    New tray
      (0, 0) to (200, 0)  200 cm

    Parts needed
      straight, 200 cm       1
      elbow                  0
      tee                    0
      new tray in all   200 cm

    Cables
      heater at (200, 0)  200 cm
      cable in all        200 cm

    Cutting list
      (0, 0) to (200, 0): 200 from 300
      splices: 0
      lost to the saw: 0 cm

    Stock left
      straight, 100 cm       1
      elbow                  0
      tee                    0
      tray in all       100 cm

    Short for the whole plan
      tray  100 cm

    NOT CONNECTED
      lamp at (400, 0): not enough stock

    """
  expect_unconnected(input, report, "there isn't enough stock for some points")
}
