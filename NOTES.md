# Notes

## Open questions about the spec

None.

## Rules that must always hold

1. Every point that tray can reach gets a cable, unless the plan has stock and the layout of that
   point and the kept ones doesn't fit it. Every point without a cable is reported.
2. Each cable has exactly one route to the panel: the network has no loops.
3. No new tray enters a forbidden area, or leaves the floor.
4. Tray that several cables share is counted once, and existing tray is never counted as new.
5. Each cable is counted in full, from the panel to its point.
6. A replacement branch is accepted only if it uses less new tray, and it never drops a point.
7. The straight lengths, elbows and tees on the list are just those that the layout needs.
8. No answer uses more tray, elbows or tees than the stock has. Each straight's pieces add up to it, no
   piece is used twice, and every offcut is as long as it will really be after sawing. The new tray,
   the loss to the saw and the tray left add up to the stock.
9. Once the `tray with sawing` is added to the stock, in pieces of any lengths, along with the fittings
   that are short, no point waits for stock.
10. Less new tray always wins, then fewer new fittings, and then less cable. When a point is first
    joined, no route on the grid beats its own, so with one point none beats the layout. The same order
    decides which point is joined next, and which replacement is taken. A route's fittings are what it
    adds to the parts list, so turning a new elbow into a tee counts as none. A replacement's cable is
    that of its own routes and the way to them from the panel. A centimeter of tray outweighs any number
    of fittings, so a straight length can be shorter than a real elbow.

## Other rules

### Reading the plan

- A line of the plan ends at any of Unicode's line breaks, such as LF, CR LF or CR alone, in any mix.
- Two points can't have the same name. Case counts, but the number of spaces between words doesn't. A
  control character in a name prints as �.
- Points may share a spot, with each other or with the panel. A cable may be 0 cm long.
- The limit on COUNT is for one line. Lines may add up to more.
- A wrong or second saw line is refused even in a plan with no stock line.

### Where tray and cables go

- New tray may not touch the edge of a forbidden area. It stays at least 1 cm away, so it can't slip
  between two areas that touch, or between an area and a wall, or reach equipment on an area's edge.
- A cable may use existing tray that crosses a forbidden area or leaves the floor. Equipment in such a
  place is connected only if existing tray reaches it, or it's at the panel. Otherwise it's listed as
  not connected, with the reason, and isn't an error in the plan.
- Trays that touch or cross are joined. The plan has one level, so nothing passes over anything else.
- Floors that share only a corner are joined, so tray may pass through that corner. A `forbid` on the
  corner keeps them apart.
- Once the new tray is chosen, each cable takes the shortest way through the new and existing trays.
  Existing trays may form loops, and the parts of them that no cable uses aren't in the network.

### Fittings

- Fittings depend only on the tray's shape. A cable drops out at its point, or at the panel, with no
  fitting, and a straight length goes on past it.
- A four-way junction is two tees back to back.
- New tray that joins existing tray needs the fitting for all the arms there, even those that carry no
  cable. An existing tee is kept. A fitting that's taken out isn't counted as a spare.

### Too little stock

- A point that wasn't kept, but that the tray joins to the panel, changes no new tray, no fitting and
  no kept point's route. The existing tray that its cable uses is listed as reused.
- The layout of all the points includes those that can't be reached, so it's just what the plan gives
  without its stock lines. Such a point needs no tray, but it adds lines to the grid, which can change
  how a tie falls.
- The `tray` that's short includes what the saw took until the rack ran out, and nothing for sawing the
  tray that's yet to come.
- The saving from replacing branches is that of the kept points' layout.

### What's printed

- The map shades a forbidden area only where it's on the floor. Unused tray is dashed only along
  straight stretches, so at its ends, bends and junctions it looks like reused tray.
- With no new tray there's no cutting list, and so no `lost to the saw` line.
- If a point waits for stock, standard error says `there isn't enough stock for some points`. If
  another can't be reached at all, it says `some points can't be reached` first.
