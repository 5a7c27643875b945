# Reviews

## 2027-01-08, of 349655d

Two bugs, neither in the saw's arithmetic. In the plans below, `;` stands for a new line.

### Bugs

**1. A tie can cost 100 m of cable, and save nothing.**

    floor 0 0 5000 300
    panel 0 0
    tray 0 0 5000 0
    tray 5000 0 5000 200
    tray 0 200 5000 200
    point 100 100 lamp

The lamp is midway between two existing runs, and joining either takes one 100 cm straight and one tee.
The right answer is `(100, 0) to (100, 100)`, with a cable of 200 cm. The program lays
`(100, 100) to (100, 200)`, asks for **10,200 cm** of cable, and exits with 0. It chose the far run at
each of 40 spots along that line. With `floor 0 0 5000 200` it gives 200 cm, though neither route uses
the floor that's gone. No written rule covers this tie. NOTES.md accepts longer cable for less tray, but
here the parts are the same, so no owner would want it.

**2. With too few elbows among forbidden areas, it's slower than promised.** The stock ticket (d6bd7c3)
says that 50 points "should take a few seconds at most". These times are from `stet build`, on four cores.
The first plan is as slow without its saw line.

| Arguments: points, areas, elbows, seed | Promised | Took | Without stock lines |
|-|-|-|-|
| `50 100 10 1` | a few seconds, by the ticket | 14 to 17 s | 0.5 s |
| `50 40 14 3` | 1 to 3 s, by README.md | 4 to 7 s | 0.1 s |
| `200 40 40 2` | 20 to 90 s, by README.md | 171 s | 1.3 s |

This prints the plans:

```python
import random, sys
points, areas, elbows, seed = map(int, sys.argv[1:])
r = random.Random(seed).randint
spot = lambda: (r(0, 10000), r(0, 10000))
print("floor 0 0 10000 10000\npanel 5000 0\nsaw 1")
print("stock straight 300 3333\nstock tee 999\nstock elbow", elbows)
for i in range(points): print("point", *spot(), f"p{i}")
for i in range(areas): x, y = spot(); print("forbid", x, y, x + r(50, 400), y + r(50, 400), "f")
for i in range(20): x, y = spot(); print("tray", x, y, x + i % 2 * 1000, y + (1 - i % 2) * 1000)
```

### For the owner to decide

Each of these was seen, and follows from README.md or NOTES.md.

- **A point can wait though the rack would do with no sawing at all.** `floor 0 0 400 300; panel 0 0;
  point 250 200 radio; stock elbow 1; saw 1`, with one piece each of 200, 150 and 100, is 1 cm short.
  150 + 100 and a whole 200 would make it, but the cutting rule spends the 200 on the 250.
- **Ordering just what's short may not be enough.** `floor 0 0 400 300; panel 0 0; point 200 100 radio;
  stock elbow 1; saw 3` is 300 cm short. With `stock straight 300 1` it's still 3 cm short. README.md
  warns of this, but the report and the help don't.
- **Routes take no account of the stock.** `floor 0 0 400 300; panel 0 0; tray 100 1 300 1;
  point 400 0 a; stock straight 300 10` waits for two elbows, though one straight run would do. The
  layout that it wants has two straights of 1 cm, shorter than any real elbow.
- **Existing trays that cross count as joined,** so a cable turns from one to the other with no tee.
  A cable also follows existing tray through a forbidden area with no warning, and new tray passes
  between floors that share only a corner.
- **A name can swallow a forbidden area.** If `cat` joins two files and the first has no last newline,
  `point 400 100 aforbid 100 0 200 150 fuel` is one point, and tray crosses the fuel store. Nor is a plan
  that's cut off between lines noticed.
- **Three points can already get more tray than they need.** `floor 0 0 12 12; panel 3 7; point 3 4 a;
  point 11 1 b; point 9 10 c` gets 23 cm where 20 would do. That happened to 3% of small plans with three
  or four points, by at most 20%.

### Tried, with nothing found

- 30,000 random plans, around 0 and at the limits, against a separate model of the tree, reach, fittings,
  cables, kept points, cutting list, loss, stock left, shortage and exit code. In 4,686 of them the tray
  was enough in all, but not after sawing.
- 5,444 plans with one or two points, against the least possible tray.
- Saw lines at and past their limits, malformed and repeated. A million different lengths in stock, a
  floor two billion cm across, 2,500 points in rows, a mesh of trays, and a corridor of rooms.
- A byte-order mark, and names with keywords, wide letters and control characters. A link, a pipe, a
  folder, empty input, a full disk, the same plan twice, and the report fed back in.
