# Notes

## Open questions about the spec

None.

## Rules that must always hold

1. Every point that tray can reach gets a cable, unless the plan has stock and the layout of that
   point and the kept ones doesn't fit it. Every point without a cable is reported.
2. Each cable has exactly one route to the panel: the network has no loops.
3. No new tray enters a forbidden area, or leaves the floor.
4. Tray that several cables share is counted once, and existing tray is never counted as new.
5. Each cable is counted in full, from the panel to its point.
6. A replacement branch is accepted only if it uses less new tray, and it never drops a point.
7. The straight lengths, elbows and tees on the list are just those that the layout needs.
8. No answer uses more tray, elbows or tees than the stock has. What the saw takes counts as used.
9. Each straight's pieces add up to it, and no piece is used twice. The new tray, the loss to the saw
   and the tray left add up to the stock.
10. A plan with no stock line has no limit on its parts, and its report says nothing of stock or
    the saw.
11. Every offcut that's used or left is as long as it will really be after sawing.
12. A plan with no saw line loses nothing in cutting, and its report says nothing of the saw. Allowing
    for the saw doesn't slow it.
13. Once the `tray with sawing` is added to the stock, in pieces of any lengths, along with the fittings
    that are short, no point waits for stock.
14. When a point is first joined, no route on the grid beats its route on new tray, then new fittings,
    then cable. So with one point, none beats the layout.

## Other rules

- New tray may not touch the edge of a forbidden area. It stays at least 1 cm away, so it can't slip
  between two areas that touch, or between an area and a wall, or reach equipment on an area's edge.
- A cable may use existing tray that crosses a forbidden area or leaves the floor.
- A four-way junction is two tees back to back.
- Trays that touch or cross are joined. The plan has one level, so nothing passes over anything else.
- Floors that share only a corner are joined, so tray may pass through that corner. A `forbid` on the
  corner keeps them apart.
- A centimeter of tray is worth more than any number of fittings, so the list can have straight lengths
  that are shorter than a real elbow.
- A route's fittings are what it adds to the parts list, so turning a new elbow into a tee counts as
  none.
- Of two points that need the same new tray, the one that needs fewer fittings is joined first, and
  then the one with the shorter cable.
- Of two replacements with the same new tray and fittings, the one with less cable is taken, counting
  its own routes and the way to them from the panel.
- A branch that needs less new tray always wins over one with fewer fittings or shorter cables.
- Once the new tray is chosen, each cable takes the shortest way through the new and existing trays.
  Existing trays may form loops, and the parts of them that no cable uses aren't in the network.
- Fittings depend only on the tray's shape. A cable drops out at its point, or at the panel, with no
  fitting, and a straight length goes on past it.
- New tray that joins existing tray needs the fitting for all the arms there, even those that carry no
  cable. An existing tee is kept. A fitting that's taken out isn't counted as a spare.
- Points may share a spot, with each other or with the panel. A cable may be 0 cm long.
- Equipment in a forbidden area, or outside the floor, is connected only if existing tray reaches it,
  or it's at the panel. Otherwise it's listed as not connected, with the reason, and isn't an error in
  the plan.
- A line of the plan ends at any of Unicode's line breaks, such as LF, CR LF or CR alone, in any mix.
- Two points can't have the same name, and case counts. A control character in a name prints as �.
- The map shades a forbidden area only where it's on the floor. Unused tray is dashed only along
  straight stretches, so at its ends, bends and junctions it looks like reused tray.
- A point that wasn't kept, but that the tray joins to the panel, changes no new tray, no fitting and
  no kept point's route. The existing tray that its cable uses is listed as reused.
- The layout of all the points includes those that can't be reached, so it's just what the plan gives
  without its stock lines. Such a point needs no tray, but it adds lines to the grid, which can change
  how a tie falls.
- A layout fits only if the usual order of cutting and choice of pieces make every straight, with the
  saw's loss. Otherwise points wait, even if some other way of cutting would have done.
- The `tray` that's `Short for the whole plan` is the length that's still to be made when the rack runs
  out. It includes what the saw took until then, and nothing for sawing the tray that's yet to come.
- With no new tray there's no cutting list, and so no `lost to the saw` line.
- A wrong or second saw line is refused even in a plan with no stock line.
- With too little stock, the saving from replacing branches is that of the kept points' layout.
- The limit on COUNT is for one line. Lines may add up to more.
- If a point waits for stock, standard error says `there isn't enough stock for some points`. If
  another can't be reached at all, it says `some points can't be reached` first.
