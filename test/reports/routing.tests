// Which route a point gets, as the command reports it.
import server/scenarios
import /src/main { expect_report }

test "a route makes no detour to an existing corner" with scenarios {
  input = """
    floor 0 0 400 400
    panel 0 200
    point 200 0 pump
    forbid 0 0 100 100 fuel
    tray 0 300 200 300
    tray 0 300 0 400
    """
  report = """
    New tray
      (0, 200) to (200, 200)  200 cm
      (200, 0) to (200, 200)  200 cm

    Fittings
      elbow at (200, 200)

    Parts needed
      straight, 200 cm       2
      elbow                  1
      tee                    0
      new tray in all   400 cm

    Cables
      pump at (200, 0)  400 cm
      cable in all      400 cm

    """
  expect_report(input, report, exit_code: 0)
}

test "one elbow is preferred to a four-way junction" with scenarios {
  input = """
    floor 0 0 600 600
    panel 300 100
    point 100 500 heater
    tray 300 500 400 500
    tray 300 500 300 600
    """
  report = """
    New tray
      (100, 100) to (300, 100)  200 cm
      (100, 100) to (100, 500)  400 cm

    Fittings
      elbow at (100, 100)

    Parts needed
      straight, 400 cm       1
      straight, 200 cm       1
      elbow                  1
      tee                    0
      new tray in all   600 cm

    Cables
      heater at (100, 500)  600 cm
      cable in all          600 cm

    """
  expect_report(input, report, exit_code: 0)
}

test "a point doesn't wait for a tee at an existing corner, if an open end is as near"
    with scenarios {
  input = """
    floor 0 0 400 400
    panel 0 0
    tray 0 0 300 0
    tray 300 0 300 200
    tray 0 0 0 300
    tray 0 300 200 300
    tray 200 300 200 400
    point 300 300 lamp
    stock straight 100 1
    """
  report = """
    New tray
      (300, 200) to (300, 300)  100 cm

    Existing tray reused
      (0, 0) to (300, 0)      300 cm
      (300, 0) to (300, 200)  200 cm

    Parts needed
      straight, 100 cm       1
      elbow                  0
      tee                    0
      new tray in all   100 cm

    Cables
      lamp at (300, 300)  600 cm
      cable in all        600 cm

    Cutting list
      (300, 200) to (300, 300): 1 x 100
      splices: 0

    Stock left
      elbow           0
      tee             0
      tray in all  0 cm

    """
  expect_report(input, report, exit_code: 0)
}

test "a fitting is worth more than any length of cable" with scenarios {
  input = """
    floor 0 0 5000 300
    panel 0 0
    tray 0 0 5000 0
    tray 5000 0 5000 100
    tray 200 100 5000 100
    point 100 100 lamp
    """
  report = """
    New tray
      (100, 100) to (200, 100)  100 cm

    Existing tray reused
      (0, 0) to (5000, 0)        5,000 cm
      (200, 100) to (5000, 100)  4,800 cm
      (5000, 0) to (5000, 100)     100 cm

    Parts needed
      straight, 100 cm       1
      elbow                  0
      tee                    0
      new tray in all   100 cm

    Cables
      lamp at (100, 100)  10,000 cm
      cable in all        10,000 cm

    """
  expect_report(input, report, exit_code: 0)
}

test "of two runs that take the same parts, the one with the shorter cable is joined"
    with scenarios {
  input = """
    floor 0 0 5000 300
    panel 0 0
    tray 0 0 5000 0
    tray 5000 0 5000 200
    tray 0 200 5000 200
    point 100 100 lamp
    """
  report = """
    New tray
      (100, 0) to (100, 100)  100 cm

    Existing tray reused
      (0, 0) to (100, 0)  100 cm

    Fittings
      tee at (100, 0)

    Parts needed
      straight, 100 cm       1
      elbow                  0
      tee                    1
      new tray in all   100 cm

    Cables
      lamp at (100, 100)  200 cm
      cable in all        200 cm

    """
  expect_report(input, report, exit_code: 0)
}

test "a later point takes the shorter cable too" with scenarios {
  input = """
    floor 0 0 5000 300
    panel 0 0
    tray 0 0 5000 0
    tray 5000 0 5000 200
    tray 0 200 5000 200
    point 100 100 lamp
    point 1000 50 radio
    """
  report = """
    New tray
      (100, 0) to (100, 100)   100 cm
      (1000, 0) to (1000, 50)   50 cm

    Existing tray reused
      (0, 0) to (1000, 0)  1,000 cm

    Fittings
      tee at (100, 0)
      tee at (1000, 0)

    Parts needed
      straight, 100 cm       1
      straight, 50 cm        1
      elbow                  0
      tee                    2
      new tray in all   150 cm

    Cables
      lamp at (100, 100)     200 cm
      radio at (1000, 50)  1,050 cm
      cable in all         1,250 cm

    """
  expect_report(input, report, exit_code: 0)
}

test "four runs from the panel take two tees, and points may share a spot" with scenarios {
  input = """
    floor 0 0 400 400
    panel 200 200
    point 200 200 meter
    point 400 200 heater
    point 400 200 Heater
    point 50 200 pump
    point 200 300 radio
    point 200 100 lamp
    """
  report = """
    New tray
      (50, 200) to (200, 200)   150 cm
      (200, 200) to (400, 200)  200 cm
      (200, 100) to (200, 200)  100 cm
      (200, 200) to (200, 300)  100 cm

    Fittings
      tee at (200, 200)
      tee at (200, 200)

    Parts needed
      straight, 200 cm       1
      straight, 150 cm       1
      straight, 100 cm       2
      elbow                  0
      tee                    2
      new tray in all   550 cm

    Cables
      meter at (200, 200)     0 cm
      heater at (400, 200)  200 cm
      Heater at (400, 200)  200 cm
      pump at (50, 200)     150 cm
      radio at (200, 300)   100 cm
      lamp at (200, 100)    100 cm
      cable in all          750 cm

    """
  expect_report(input, report, exit_code: 0)
}
