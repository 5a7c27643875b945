import ./model
import ./planner
import ./site

fn map_of(station: Site) -> Text {
  grid = Grid.new(station)
  draw(station, grid, planner.plan(station, grid).parts)
}

test "the map shows each kind of tray, the forbidden areas and the points' names" {
  plan = """
    floor 0 0 480 100
    panel 0 40
    forbid 200 0 300 59 fuel
    tray 0 40 140 40
    tray 0 0 60 0
    point 400 100 lamp
    point 100 100 radio
    point 400 0 pump
    """
  expect map_of(site.parse(plan)) == """
    Layout, in cm (crowded places are stretched)
      100 ··········●···························●········  radio, lamp
          ··········┃···························┃········
       60 ··········┃···┏━━━━━━━━━━━━━━━━━━━━━━━┫········
          ··········┃···┃·····▒▒▒▒▒▒▒▒▒·········┃········
       40 P─────────┸───┚·····▒▒▒▒▒▒▒▒▒·········┃········
          ····················▒▒▒▒▒▒▒▒▒·········┃········
        0 ╶┄┄┄┄┄╴·············▒▒▒▒▒▒▒▒▒·········●········  pump
          |     |   |   |    |         |        |       |
          0     60  100 140  199       301      400     480
      P panel  ● point  ━━ new  ── reused  ┄┄ unused  ▒ forbidden  · floor

    """
}

test "a site that's a single spot can be drawn" {
  expect map_of(site.parse("floor 0 0 0 0\npanel 0 0\npoint 0 0 lamp")).lines()[1] == "  0 P  lamp"
}

test "no point hides another that's somewhere else" (seed: u64) {
  station = model.random_site(seed, max_points: 9)
  spots = Set.of(station.points.map(point => point.spot).filter(spot => spot != station.panel))
  expect map_of(station).count("●") == spots.size + 1  // The legend has one too.
}
