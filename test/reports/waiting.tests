// Which points wait when there's too little stock, as the command reports it.
import server/scenarios
import /src/main { expect_report }

test "the layout of all the points is used if it fits" with scenarios {
  input = """
    floor 0 0 400 400
    panel 0 0
    point 400 200 pump
    point 100 200 lamp
    stock straight 300 2
    stock elbow 1
    """
  report = """
    New tray
      (0, 200) to (400, 200)  400 cm
      (0, 0) to (0, 200)      200 cm

    Fittings
      elbow at (0, 200)

    Parts needed
      straight, 400 cm       1
      straight, 200 cm       1
      elbow                  1
      tee                    0
      new tray in all   600 cm

    Cables
      pump at (400, 200)  600 cm
      lamp at (100, 200)  300 cm
      cable in all        900 cm

    Cutting list
      (0, 200) to (400, 200): 1 x 300 + 100 from 300
      (0, 0) to (0, 200): 1 x 200
      splices: 1

    Stock left
      elbow           0
      tee             0
      tray in all  0 cm

    """
  expect_report(input, report, exit_code: 0)
}

test "a point that needs 1 cm too much waits, and a later one is kept" with scenarios {
  input = """
    floor 0 0 1000 100
    panel 400 0
    point 700 0 heater
    point 199 0 radio
    point 900 0 lamp
    stock straight 250 2
    """
  report = """
    New tray
      (400, 0) to (900, 0)  500 cm

    Parts needed
      straight, 500 cm       1
      elbow                  0
      tee                    0
      new tray in all   500 cm

    Cables
      heater at (700, 0)  300 cm
      lamp at (900, 0)    500 cm
      cable in all        800 cm

    Cutting list
      (400, 0) to (900, 0): 2 x 250
      splices: 1

    Stock left
      elbow           0
      tee             0
      tray in all  0 cm

    Short for the whole plan
      tray  201 cm

    NOT CONNECTED
      radio at (199, 0): not enough stock

    """
  expect_report(input, report, exit_code: 1)
}

test "a point that didn't fit at first is kept in the next round" with scenarios {
  input = """
    floor 0 0 400 300
    panel 0 0
    point 100 100 radio
    point 300 0 heater
    point 400 300 lathe
    stock straight 300 2
    stock tee 1
    """
  report = """
    New tray
      (0, 0) to (100, 0)      100 cm
      (100, 0) to (300, 0)    200 cm
      (100, 0) to (100, 100)  100 cm

    Fittings
      tee at (100, 0)

    Parts needed
      straight, 200 cm       1
      straight, 100 cm       2
      elbow                  0
      tee                    1
      new tray in all   400 cm

    Cables
      radio at (100, 100)  200 cm
      heater at (300, 0)   300 cm
      cable in all         500 cm

    Cutting list
      (100, 0) to (300, 0): 200 from 300
      (0, 0) to (100, 0): 1 x 100
      (100, 0) to (100, 100): 100 from 300
      splices: 0

    Stock left
      straight, 200 cm       1
      elbow                  0
      tee                    0
      tray in all       200 cm

    Short for the whole plan
      tray   200 cm
      elbow       1

    NOT CONNECTED
      lathe at (400, 300): not enough stock

    """
  expect_report(input, report, exit_code: 1)
}

test "a point waits if the saw leaves too little for it" with scenarios {
  input = """
    floor 0 0 400 300
    panel 0 0
    point 200 0 heater
    point 200 100 radio
    stock straight 300 1
    stock elbow 1
    saw 1
    """
  report = """
    New tray
      (0, 0) to (200, 0)  200 cm

    Parts needed
      straight, 200 cm       1
      elbow                  0
      tee                    0
      new tray in all   200 cm

    Cables
      heater at (200, 0)  200 cm
      cable in all        200 cm

    Cutting list
      (0, 0) to (200, 0): 200 from 300
      splices: 0
      lost to the saw: 1 cm

    Stock left
      straight, 99 cm      1
      elbow                1
      tee                  0
      tray in all      99 cm

    Short for the whole plan
      tray              1 cm
      tray with sawing  2 cm

    NOT CONNECTED
      radio at (200, 100): not enough stock

    """
  expect_report(input, report, exit_code: 1)
}

test "with a stock of nothing, only existing tray is used" with scenarios {
  input = """
    floor 0 0 600 400
    panel 0 0
    tray 0 0 300 0
    point 300 200 radio
    point 250 0 lamp
    stock tee 0
    """
  report = """
    Existing tray reused
      (0, 0) to (250, 0)  250 cm

    Parts needed
      elbow               0
      tee                 0
      new tray in all  0 cm

    Cables
      lamp at (250, 0)  250 cm
      cable in all      250 cm

    Stock left
      elbow           0
      tee             0
      tray in all  0 cm

    Short for the whole plan
      tray   200 cm
      elbow       1

    NOT CONNECTED
      radio at (300, 200): not enough stock

    """
  expect_report(input, report, exit_code: 1)
}

test "waiting points are listed in order among those that can't be reached" with scenarios {
  input = """
    floor 0 0 600 400
    panel 0 200
    forbid 500 300 600 400 fuel
    tray 0 200 400 200
    point 550 350 gauge
    point 200 400 radio
    point 200 50 pump
    point 400 200 lamp
    stock straight 300 2
    stock elbow 4
    stock tee 1
    """
  report = """
    New tray
      (200, 200) to (200, 400)  200 cm

    Existing tray reused
      (0, 200) to (400, 200)  400 cm

    Fittings
      tee at (200, 200)

    Parts needed
      straight, 200 cm       1
      elbow                  0
      tee                    1
      new tray in all   200 cm

    Cables
      radio at (200, 400)  400 cm
      lamp at (400, 200)   400 cm
      cable in all         800 cm

    Cutting list
      (200, 200) to (200, 400): 200 from 300
      splices: 0

    Stock left
      straight, 300 cm       1
      straight, 100 cm       1
      elbow                  4
      tee                    0
      tray in all       400 cm

    Short for the whole plan
      tee  1

    NOT CONNECTED
      gauge at (550, 350): it is in the forbidden area "fuel"
      pump at (200, 50): not enough stock

    """
  expect_report(input, report, exit_code: 1)
}
