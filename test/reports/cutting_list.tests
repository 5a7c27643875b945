// The cutting list and the stock left, when there's enough stock and no saw.
import server/scenarios
import /src/main { expect_report }

test "with enough stock, the report says how to cut it and what's left" with scenarios {
  input = """
    floor 0 0 480 100
    panel 0 40
    forbid 200 0 300 59 fuel
    tray 0 40 140 40
    point 100 100 radio
    point 400 100 lamp
    point 400 0 pump
    stock straight 200 3
    stock elbow 3
    stock tee 2
    """
  report = """
    New tray
      (140, 60) to (400, 60)   260 cm
      (100, 40) to (100, 100)   60 cm
      (140, 40) to (140, 60)    20 cm
      (400, 0) to (400, 60)     60 cm
      (400, 60) to (400, 100)   40 cm

    Existing tray reused
      (0, 40) to (140, 40)  140 cm

    Fittings
      elbow at (140, 40)
      elbow at (140, 60)
      tee at (100, 40)
      tee at (400, 60)

    Parts needed
      straight, 260 cm       1
      straight, 60 cm        2
      straight, 40 cm        1
      straight, 20 cm        1
      elbow                  2
      tee                    2
      new tray in all   440 cm

    Replacing branches saved 20 cm of new tray.

    Cables
      radio at (100, 100)    160 cm
      lamp at (400, 100)     460 cm
      pump at (400, 0)       480 cm
      cable in all         1,100 cm

    Cutting list
      (140, 60) to (400, 60): 1 x 200 + 60 from 200
      (100, 40) to (100, 100): 60 from 140
      (400, 0) to (400, 60): 60 from 80
      (400, 60) to (400, 100): 40 from 200
      (140, 40) to (140, 60): 1 x 20
      splices: 1

    Stock left
      straight, 160 cm       1
      elbow                  1
      tee                    0
      tray in all       160 cm

    """
  expect_report(input, report, exit_code: 0)
}

test "stock lines add up, and an exact fit counts as whole" with scenarios {
  input = """
    stock straight 300 2
    floor 0 0 2000 100
    panel 0 0
    tray 0 0 500 0
    point 1750 0 heater
    stock straight 50 1
    stock straight 300 2
    """
  report = """
    New tray
      (500, 0) to (1750, 0)  1,250 cm

    Existing tray reused
      (0, 0) to (500, 0)  500 cm

    Parts needed
      straight, 1,250 cm         1
      elbow                      0
      tee                        0
      new tray in all     1,250 cm

    Cables
      heater at (1750, 0)  1,750 cm
      cable in all         1,750 cm

    Cutting list
      (500, 0) to (1750, 0): 4 x 300 + 1 x 50
      splices: 4

    Stock left
      elbow           0
      tee             0
      tray in all  0 cm

    """
  expect_report(input, report, exit_code: 0)
}
