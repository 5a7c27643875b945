// Which points tray can reach, and the reasons that the command gives for the others.
import server/scenarios
import /src/main { expect_report, expect_unconnected }

test "a wall with no width cuts off the points on it and beyond it" with scenarios {
  input = """
    floor 0 0 600 400
    panel 0 200
    forbid 300 0 300 400 inside wall
    point 301 200 lathe
    point 300 200 socket
    point 299 200 heater
    point 0 401 mast
    """
  report = """
    New tray
      (0, 200) to (299, 200)  299 cm

    Parts needed
      straight, 299 cm       1
      elbow                  0
      tee                    0
      new tray in all   299 cm

    Cables
      heater at (299, 200)  299 cm
      cable in all          299 cm

    NOT CONNECTED
      lathe at (301, 200): walls or forbidden areas cut it off from the panel
      socket at (300, 200): it is in the forbidden area "inside wall"
      mast at (0, 401): it is outside the floor

    """
  expect_unconnected(input, report, "some points can't be reached")
}

test "floors that share only a corner are joined" with scenarios {
  input = """
    floor -300 -200 0 0
    floor 400 300 0 0
    panel -300 0
    point 0 250 lamp
    """
  report = """
    New tray
      (-300, 0) to (0, 0)  300 cm
      (0, 0) to (0, 250)   250 cm

    Fittings
      elbow at (0, 0)

    Parts needed
      straight, 300 cm       1
      straight, 250 cm       1
      elbow                  1
      tee                    0
      new tray in all   550 cm

    Cables
      lamp at (0, 250)  550 cm
      cable in all      550 cm

    """
  expect_report(input, report, exit_code: 0)
}

test "existing tray reaches points in a forbidden area and off the floor" with scenarios {
  input = """
    floor 0 0 600 400
    panel 0 100
    tray 0 100 500 100
    tray 300 0 300 900
    forbid 200 200 400 300 fuel
    point 300 250 gauge
    point 300 900 mast
    """
  report = """
    Existing tray reused
      (0, 100) to (300, 100)    300 cm
      (300, 100) to (300, 900)  800 cm

    Parts needed
      elbow               0
      tee                 0
      new tray in all  0 cm

    Cables
      gauge at (300, 250)    450 cm
      mast at (300, 900)   1,100 cm
      cable in all         1,550 cm

    """
  expect_report(input, report, exit_code: 0)
}

test "a panel in a forbidden area serves only the point that's on it" with scenarios {
  input = """
    floor 0 0 400 300
    panel 50 50
    forbid 0 0 100 100 fuel
    point 300 200 lamp
    point 50 50 meter
    """
  report = """
    Parts needed
      elbow               0
      tee                 0
      new tray in all  0 cm

    Cables
      meter at (50, 50)  0 cm
      cable in all       0 cm

    NOT CONNECTED
      lamp at (300, 200): the panel is in the forbidden area "fuel"

    """
  expect_unconnected(input, report, "some points can't be reached")
}
