# trayplan

trayplan is for an electrician who has only the cable tray that came on the last ship. It plans a short
branching network of right-angled trays from a supply panel to a station's equipment, keeping out of
forbidden areas and reusing existing tray. It prints the layout, the straight lengths, elbows and tees
needed, and each cable's length. Given your stock, it also says how to cut it, and which equipment must wait.

Build it, and then run it on a plan:

    stet release -o out/trayplan
    out/trayplan examples/station.txt

With no file, it reads standard input. `--no-map` leaves out the map. It exits with 0 if every point
is connected, 1 if some can't be reached or wait for stock (the rest are still planned), 2 for bad input,
and 3 if output was lost.

## The plan

One item goes on each line, in any order. Numbers are whole centimeters, within a billion of 0, with x
to the east and y to the north. A line that begins with `#` is a comment.

| Line | Meaning |
|-|-|
| `floor X1 Y1 X2 Y2` | A rectangle of floor, by two opposite corners. Give one or more. Those that touch are joined. |
| `panel X Y` | The supply panel. |
| `point X Y NAME` | A piece of equipment, with a name of its own. |
| `forbid X1 Y1 X2 Y2 NAME` | A rectangle that new tray mustn't touch. It may have no width, as for an inside wall. |
| `tray X1 Y1 X2 Y2` | A straight run of existing tray. |
| `stock straight LENGTH COUNT` | Straight pieces that you have. LENGTH is 1 to 1000000, and COUNT is 0 to 1000000. |
| `stock elbow COUNT`, `stock tee COUNT` | Fittings that you have. |
| `saw WIDTH` | What each cut takes from the offcut, from 0 to 100. Give at most one. Without stock, it changes nothing. |

A name takes the rest of its line, stray numbers included, so `point 1 200 300 lamp` is a point called
`300 lamp` at (1, 200).

Tray is treated as its center line, so draw forbidden areas with the clearance that you need. Lengths
go to the centers of fittings, and cables have no allowance for drops or slack.

```sh
out/trayplan <<PLAN
floor 0 0 480 100
panel 0 40
forbid 200 0 300 59 fuel
tray 0 40 140 40
point 100 100 radio
point 400 100 lamp
point 400 0 pump
PLAN
```
```text
Layout, in cm (crowded places are stretched)
  100 ··········●···························●········  radio, lamp
      ··········┃···························┃········
   60 ··········┃···┏━━━━━━━━━━━━━━━━━━━━━━━┫········
      ··········┃···┃·····▒▒▒▒▒▒▒▒▒·········┃········
   40 P─────────┸───┚·····▒▒▒▒▒▒▒▒▒·········┃········
      ····················▒▒▒▒▒▒▒▒▒·········┃········
    0 ····················▒▒▒▒▒▒▒▒▒·········●········  pump
      |         |   |    |         |        |       |
      0         100 140  199       301      400     480
  P panel  ● point  ━━ new  ── reused  ┄┄ unused  ▒ forbidden  · floor

New tray
  (140, 60) to (400, 60)   260 cm
  (100, 40) to (100, 100)   60 cm
  (140, 40) to (140, 60)    20 cm
  (400, 0) to (400, 60)     60 cm
  (400, 60) to (400, 100)   40 cm

Existing tray reused
  (0, 40) to (140, 40)  140 cm

Fittings
  elbow at (140, 40)
  elbow at (140, 60)
  tee at (100, 40)
  tee at (400, 60)

Parts needed
  straight, 260 cm       1
  straight, 60 cm        2
  straight, 40 cm        1
  straight, 20 cm        1
  elbow                  2
  tee                    2
  new tray in all   440 cm

Replacing branches saved 20 cm of new tray.

Cables
  radio at (100, 100)    160 cm
  lamp at (400, 100)     460 cm
  pump at (400, 0)       480 cm
  cable in all         1,100 cm
```

## Stock

Parts are limited only if the plan has stock lines, which add up. You then have nothing that isn't listed,
no part stands in for another, and the report gains a cutting list and the stock left. A layout fits if its
new tray in all, its elbows and its tees are each within the stock, and the order of cutting below makes
every straight.

If the layout of all the points doesn't fit, earlier `point` lines matter more. The planner goes through
the reachable points in order, and keeps one if the layout of it and those already kept fits. It goes
through the rest again until a round keeps none. Any other point that the tray then joins to the panel
gets its cable too. It tries just one layout for each choice of points, so **another layout might connect
more.** Routes take no account of the stock, so a point can wait for elbows though a longer, straight run
would need none.

Straights are cut longest first. While what remains of one is longer than every piece, the longest piece
is used whole. The rest comes from the shortest piece that's long enough, and its offcut goes back on
hand. Without a saw line, cutting loses nothing. Each joint within a straight needs a splice, and splices
never run out. No splice is counted where new tray goes straight on from existing tray.

```sh
out/trayplan <<PLAN | sed -n '/^Cutting list/,$p'
floor 0 0 400 300
panel 0 0
point 100 100 radio
point 300 0 heater
point 400 300 lathe
stock straight 150 3
stock tee 1
PLAN
```
```text
Cutting list
  (100, 0) to (300, 0): 1 x 150 + 50 from 150
  (0, 0) to (100, 0): 1 x 100
  (100, 0) to (100, 100): 100 from 150
  splices: 1

Stock left
  straight, 50 cm      1
  elbow                0
  tee                  0
  tray in all      50 cm

Short for the whole plan
  tray   350 cm
  elbow       1

NOT CONNECTED
  lathe at (400, 300): not enough stock
```

`Short for the whole plan` is how far the layout of all the points exceeds the stock that you listed.

### The saw

With `saw WIDTH`, each offcut is WIDTH shorter. If no more than WIDTH would be over, the saw takes just
that, and there's no offcut. A piece that's used whole loses nothing. The loss, the new tray and the tray
left add up to the stock. The report mentions the saw only if the plan has a saw line.

```sh
out/trayplan <<PLAN | sed -n '/^Cutting list/,$p'
floor 0 0 400 300
panel 0 0
point 200 0 heater
point 200 100 radio
stock straight 300 1
stock elbow 1
saw 1
PLAN
```
```text
Cutting list
  (0, 0) to (200, 0): 200 from 300
  splices: 0
  lost to the saw: 1 cm

Stock left
  straight, 99 cm      1
  elbow                1
  tee                  0
  tray in all      99 cm

Short for the whole plan
  tray              1 cm
  tray with sawing  2 cm

NOT CONNECTED
  radio at (200, 100): not enough stock
```

The radio waits, since it needs 100 cm and the offcut is 99. Only the order of cutting above is tried, so
another might lose less. The `tray` that's short is what's still to be made when the rack runs out.
**Order the `tray with sawing`,** which is enough in pieces of any lengths. It's the new tray in the layout
of all the points, plus the saw's width for each of its straights, less all the tray that you listed. It's
given whenever tray is short and the saw is wider than 0.

## How it plans

It draws a grid through the important coordinates, and grows a network from the panel by joining the
nearest point each time. Then it cuts out the branches at each fork and joins what's left in the best
way, for as long as that saves new tray. The result is short, but with three or more points it may not
be the shortest possible.

When a point is first joined, it takes the route on the grid with:
1. the least new tray;
2. then the fewest new fittings, as the parts list counts them, so a tee at an existing corner is one, and
   a four-way junction there is two;
3. then the shortest cable from the panel.

Replacements count fittings in the same way, but are accepted only for less new tray. Branches are chosen
one at a time, so **with several points, another layout may need fewer fittings or less cable.**

## How long it takes

A plan with 200 points, no two in line, takes under a second. One with 750 takes about 5 seconds and
130 MB. The grid grows with the square of the number of different coordinates, and forbidden areas add
to those: 200 points among 200 areas take about 2 seconds, and 500 among 500 about 20 seconds and 500 MB.

It takes longer with too little stock, since each point that's tried needs a layout of its own. These
times are for four cores, and one core takes two or three times as long.

| Points | On an open floor | Among 40 forbidden areas and 20 trays |
|-|-|-|
| 50 | under half a second | under 3 seconds |
| 200 | under 40 seconds | under 90 seconds |

More forbidden areas take longer, so 50 points among 100 areas take a few seconds. To check the times for
too little stock on your machine, run `stet build && slow/times.py tmp/main`.

## What you can rely on

These rules are **proved** of every layout that the planner returns.

- **New tray stays where it's allowed.** It's on the floor, touches no forbidden area, and isn't laid where
  there's tray already. Tray that's listed as reused exists.
- **Each connected point has exactly one route to the panel** through the listed tray, and its cable is as
  long as that whole route.
- **Shared tray is counted once.** The straight lengths add up to just the new tray in the layout.
- **Every point that tray can reach gets a cable,** unless the layout of it and the kept points doesn't fit
  your stock.
- **A branch is replaced only by one that uses less new tray.**
- **No answer uses more than you have.** Each straight's pieces add up to it, no piece is used twice, and
  each offcut has its true length after sawing. What's listed, lost to the saw and left adds up to the stock.
- **Ordering what's short is enough.** The layout of all the points fits once you add the fittings that are
  short and the `tray with sawing`, in pieces of any lengths.

Two of those also depend on **checks made on every run.** If one fails, the planner stops and prints no
layout. That every point gets its cable needs the check that no replacement dropped a point. That no answer
uses more than you have needs the checks that the final cutting list doesn't run out, and that the cables
of points that weren't kept changed no parts.

The proofs start once the plan has been read, and stop before anything is printed. They don't show that
the planner always finishes, or never crashes. Nor do they show that it uses the least tray, fittings or
cable, so a point that waits for stock might be connected by another layout, or another way of cutting.

The rest is **only tested,** on examples and on random sites.

- The plan is read as it was written, and the printed map, lists and totals agree with it and each other.
- The elbows and tees are those that the layout needs, and the straight lengths end at them.
- The network has no dead end, and each cable takes the shortest way through the new and existing tray.
- Routes are chosen, and replacements are found, as described above. With one or two points, no layout
  needs less new tray.
- Points are kept, straights are cut and splices are counted as described above, and the `tray` that's
  short is exact.
- Once you have what was short, the next run finds the layout that fits.

The mistakes that a plan is refused for, the reason that a point isn't connected, the printed list of
what's short, the exit codes and the map's scale are tested only on examples.

## Working on the code

A change has to pass `stet prove --thorough` and `stet test --thorough --scripts`, and keep the rules in
NOTES.md. src/main.stet runs the stages below, and each module begins by saying what it's for.

| Stage | Start in src/ at | Then see |
|-|-|-|
| Read the plan, and draw its grid | site.stet | geometry, stock, grid |
| Plan a layout | planner.stet | network, cables, parts, shape |
| For that, grow the first network | grow.stet | frontier |
| Then replace its branches | improve.stet | branches, rejoin, remains, survey, flood |
| In both, search for routes | search.stet | cost, labels, arms, ends, routes |
| Keep within the stock | ration.stet | shortage, account, cutting |
| Print the answer | report.stet | drawing |

The main claims are in planner.stet, network.stet, improve.stet, ration.stet and cutting.stet, and
rules.stet defines most of their terms. Each module's tests are beside it, and test/reports/ has examples
of the command's reports, by subject. The random sites are checked in these ways:

- src/model.tests works out sites 14 cm across, a centimeter at a time.
- The `by_hand` helpers in src/ration.tests and src/cutting.tests keep points and cut pieces one at a time.
- test/audit.stet checks a printed report on a site of any size, though not how short the layout is.
  test/large.stet also runs it on the built program's reports, with up to 200 points.

Those, the spec functions and rules.stet may look like copies of the code that they check. Keep them
separate from it, so that one slip can't change both.
