# Reviews

Bugs 1 to 3 below have since been fixed, as have the short order and the four-way junction. The owner has
let the other gaps stand.

## 2027-01-08, of 349655d

Two bugs, neither in the saw's arithmetic. In the plans below, `;` stands for a new line.

### Bugs

**1. A tie can cost 100 m of cable, and save nothing.**

    floor 0 0 5000 300
    panel 0 0
    tray 0 0 5000 0
    tray 5000 0 5000 200
    tray 0 200 5000 200
    point 100 100 lamp

The lamp is midway between two existing runs, and joining either takes one 100 cm straight and one tee.
The right answer is `(100, 0) to (100, 100)`, with a cable of 200 cm. The program lays
`(100, 100) to (100, 200)`, asks for **10,200 cm** of cable, and exits with 0. It chose the far run at
each of 40 spots along that line. With `floor 0 0 5000 200` it gives 200 cm, though neither route uses
the floor that's gone. No written rule covers this tie. NOTES.md accepts longer cable for less tray, but
here the parts are the same, so no owner would want it.

**2. With too few elbows among forbidden areas, it's slower than promised.** The stock ticket (d6bd7c3)
says that 50 points "should take a few seconds at most". These times are from `stet build`, on four cores.
The first plan is as slow without its saw line.

| Arguments: points, areas, elbows, seed | Promised | Took | Without stock lines |
|-|-|-|-|
| `50 100 10 1` | a few seconds, by the ticket | 14 to 17 s | 0.5 s |
| `50 40 14 3` | 1 to 3 s, by README.md | 4 to 7 s | 0.1 s |
| `200 40 40 2` | 20 to 90 s, by README.md | 171 s | 1.3 s |

This prints the plans:

```python
import random, sys
points, areas, elbows, seed = map(int, sys.argv[1:])
r = random.Random(seed).randint
spot = lambda: (r(0, 10000), r(0, 10000))
print("floor 0 0 10000 10000\npanel 5000 0\nsaw 1")
print("stock straight 300 3333\nstock tee 999\nstock elbow", elbows)
for i in range(points): print("point", *spot(), f"p{i}")
for i in range(areas): x, y = spot(); print("forbid", x, y, x + r(50, 400), y + r(50, 400), "f")
for i in range(20): x, y = spot(); print("tray", x, y, x + i % 2 * 1000, y + (1 - i % 2) * 1000)
```

### For the owner to decide

Each of these was seen, and follows from README.md or NOTES.md.

- **A point can wait though the rack would do with no sawing at all.** `floor 0 0 400 300; panel 0 0;
  point 250 200 radio; stock elbow 1; saw 1`, with one piece each of 200, 150 and 100, is 1 cm short.
  150 + 100 and a whole 200 would make it, but the cutting rule spends the 200 on the 250.
- **Ordering just what's short may not be enough.** `floor 0 0 400 300; panel 0 0; point 200 100 radio;
  stock elbow 1; saw 3` is 300 cm short. With `stock straight 300 1` it's still 3 cm short. README.md
  warns of this, but the report and the help don't.
- **Routes take no account of the stock.** `floor 0 0 400 300; panel 0 0; tray 100 1 300 1;
  point 400 0 a; stock straight 300 10` waits for two elbows, though one straight run would do. The
  layout that it wants has two straights of 1 cm, shorter than any real elbow.
- **Existing trays that cross count as joined,** so a cable turns from one to the other with no tee.
  A cable also follows existing tray through a forbidden area with no warning, and new tray passes
  between floors that share only a corner.
- **A name can swallow a forbidden area.** If `cat` joins two files and the first has no last newline,
  `point 400 100 aforbid 100 0 200 150 fuel` is one point, and tray crosses the fuel store. Nor is a plan
  that's cut off between lines noticed.
- **Three points can already get more tray than they need.** `floor 0 0 12 12; panel 3 7; point 3 4 a;
  point 11 1 b; point 9 10 c` gets 23 cm where 20 would do. That happened to 3% of small plans with three
  or four points, by at most 20%.

### Tried, with nothing found

- 30,000 random plans, around 0 and at the limits, against a separate model of the tree, reach, fittings,
  cables, kept points, cutting list, loss, stock left, shortage and exit code. In 4,686 of them the tray
  was enough in all, but not after sawing.
- 5,444 plans with one or two points, against the least possible tray.
- Saw lines at and past their limits, malformed and repeated. A million different lengths in stock, a
  floor two billion cm across, 2,500 points in rows, a mesh of trays, and a corridor of rooms.
- A byte-order mark, and names with keywords, wide letters and control characters. A link, a pipe, a
  folder, empty input, a full disk, the same plan twice, and the report fed back in.

## 2027-01-08, second review, of cbfe817

One new bug. The code hasn't changed, so the two above are still open. Again, `;` stands for a new line.

### Bug

**3. It asks for a tee at an existing corner, where as much tray would need no fitting.** So a point can
wait for a part that it doesn't need.

    floor 0 0 400 400
    panel 0 0
    tray 0 0 300 0
    tray 300 0 300 200
    tray 0 0 0 300
    tray 0 300 200 300
    tray 200 300 200 400
    point 300 300 lamp
    stock straight 100 1

The right answer is `(300, 200) to (300, 300)`, which goes straight on from the open end of a tray. It
takes the one piece and no fitting, and the cable is 600 cm. The program says **`not enough stock`**, is
short of one tee, and exits with 1. Without the stock line it lays `(200, 300) to (300, 300)` and a
`tee at (200, 300)`, for the same tray and cable.

NOTES.md prefers fewer bends among routes with the same new tray, and "a bend is a new elbow or junction,
even at the route's ends". It adds that "the corners of existing tray don't count", but this tee is a new
junction, and it's on the list of parts. There's one branch, so the caveat on choosing branches one at a
time doesn't apply.

It can also make a detour to reach such a corner. `floor 0 0 400 400; panel 0 200; point 200 0 a;
tray 0 300 200 300; tray 0 300 0 400` gets an elbow, a tee and 600 cm of cable. The same 400 cm of tray by
way of (0, 0) needs one elbow and 400 cm of cable, and that's the answer without the last line. Of 20,000
random plans with one point and up to five trays, 30 had a bend too many.

### More on bug 2

It needs neither forbidden areas nor a lack of elbows, and a release is as slow. With too few tees, these
200 points on an open floor took 48 to 50 s from `stet release` on four cores. README.md says 5 to 40.

```python
import random
r = random.Random(1).randint
print("floor 0 0 10000 10000\npanel 0 0\nstock straight 300 999\nstock elbow 999\nstock tee 77")
for i in range(200): print("point", r(0, 10000), r(0, 10000), f"p{i}")
```

### For the owner to decide

- **A four-way junction is one bend, but takes two tees.** `floor 0 0 600 600; panel 300 100;
  point 100 500 a; tray 300 500 400 500; tray 300 500 300 600` gets two tees, to meet tray that no cable
  uses. One elbow at (100, 100) would do, with the same tray and cable.
- **No splice is counted where new tray goes straight on from existing tray.** `floor 0 0 400 100;
  panel 0 0; tray 0 0 100 0; point 400 0 a; stock straight 300 1` lists no fitting and `splices: 0`, so
  nothing on the list makes that joint.
- **A stray number moves a point with no warning.** `point 1 200 300 lamp`, with a space in 1 200, is
  `300 lamp` at (1, 200).
- **Listing more existing tray can cost more new tray.** `floor 0 0 400 400; panel 200 250;
  point 150 250 a; point 250 100 b; point 50 150 c` gets 400 cm, and 450 cm with `tray 400 350 400 150`.
  That happened to 29 of 8,000 small plans. README.md doesn't promise the least tray.

### Tried, with nothing found

- 3,000 random plans with 10 to 45 points among walls, areas and trays. The map's symbols, labels and
  names match the plan and the lists at the grid's crossings. Each cable takes the shortest way, and no
  straight is needless or could be swapped for less. Shuffling the lines that aren't points changes no
  layout, and with too little stock one core gives the same report as four.
- One more piece in stock made no point wait, on 8,000 small plans with a saw.
- Times for 50 and 200 points in clusters, along walls, on a diagonal, and among combs and rings of tray,
  and for four kinds of site when short of tray, tees or everything. One point among 2,000 forbidden areas
  takes 3 s and 1.1 GB.
- Numbers such as `+5`, `1_0` and `0x10`, names that reverse the text's direction, UTF-16 and Latin-1,
  line numbers with mixed line ends, odd file names and options, and closed input and output.
