import ./grid { Grid }
import ./planner
import ./site

fn report_for(plan: Str) -> Text {
  station = site.parse(plan)
  describe(station, planner.plan(station, Grid.new(station)))
}

test "the report lists the runs, the parts and the cables" {
  plan = """
    floor 0 0 2000 600
    panel 0 100
    tray 0 100 1000 100
    point 1200 300 heater
    point 1200 100 pump
    point 400 250 radio
    """
  expect report_for(plan) == """
    New tray
      (1000, 100) to (1200, 100)  200 cm
      (400, 100) to (400, 250)    150 cm
      (1200, 100) to (1200, 300)  200 cm

    Existing tray reused
      (0, 100) to (1000, 100)  1,000 cm

    Fittings
      elbow at (1200, 100)
      tee at (400, 100)

    Parts needed
      straight, 200 cm       2
      straight, 150 cm       1
      elbow                  1
      tee                    1
      new tray in all   550 cm

    Cables
      heater at (1200, 300)  1,400 cm
      pump at (1200, 100)    1,200 cm
      radio at (400, 250)      550 cm
      cable in all           3,150 cm

    """
}

test "the report says what replacing branches saved" {
  expect report_for("floor 0 0 200 200\npanel 0 0\npoint 100 100 a\npoint 200 50 b")
    .contains("Replacing branches saved 50 cm of new tray.")
}

test "each point without a cable is listed, with the reason" {
  plan = """
    floor 0 0 100 100
    panel 0 0
    forbid 40 0 60 100 fuel store
    point 40 50 gauge
    point 0 101 mast
    point 90 50 lamp
    """
  expect report_for(plan).ends_with("""
    NOT CONNECTED
      gauge at (40, 50): it is in the forbidden area "fuel store"
      mast at (0, 101): it is outside the floor
      lamp at (90, 50): walls or forbidden areas cut it off from the panel

    """)
  expect report_for("floor 0 0 9 9\npanel -1 0\npoint 5 5 lamp")
    .ends_with("lamp at (5, 5): the panel is outside the floor\n")
}
