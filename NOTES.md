# Notes

## Open questions about the spec

- **May new tray touch the edge of a forbidden area?** Taken as no, which is the safer reading. New
  tray stays at least 1 cm away, so it can't slip between two areas that touch, or between an area
  and a wall. Equipment right on an area's edge is therefore out of reach of new tray.
- **May a cable use existing tray that crosses a forbidden area?** Taken as yes, since the spec only
  keeps *new* tray out. The same goes for existing tray that leaves the floor.
- **What does a four-way junction need?** The spec names only elbows and tees, so it's counted as
  two tees back to back.
- **Are trays that touch or cross joined?** Taken as yes. The plan has one level, so nothing passes
  over anything else.
- **Should the command know how much tray came on the ship?** The spec doesn't list that among the
  inputs, so it prints what's needed and leaves the comparison to the electrician.
- **Are floors that share only a corner joined?** Taken as yes, like any that touch, so tray may pass
  through that corner. A `forbid` on the corner keeps them apart.
- **Is a centimeter of tray worth more than any number of fittings?** Taken as yes, since the spec
  measures only tray. So the list can have straight lengths that are shorter than a real elbow.

## Rules that must always hold

1. Every point that tray can reach gets a cable, and every other point is reported.
2. Each cable has exactly one route to the panel: the network has no loops.
3. No new tray enters a forbidden area, or leaves the floor.
4. Tray that several cables share is counted once, and existing tray is never counted as new.
5. Each cable is counted in full, from the panel to its point.
6. A replacement branch is accepted only if it uses less new tray, and it never drops a point.
7. The straight lengths, elbows and tees on the list are just those that the layout needs.

## Other rules

- Among routes that need the same new tray, the one that makes fewer bends is preferred. A bend is a
  new elbow or junction, even at the route's ends, and the corners of existing tray don't count.
  Branches are chosen one at a time, so another layout with as much tray may need fewer fittings.
- A branch that needs less new tray always wins over one with fewer fittings or shorter cables.
- Once the new tray is chosen, each cable takes the shortest way through the new and existing trays.
  Existing trays may form loops, and the parts of them that no cable uses aren't in the network.
- Fittings depend only on the tray's shape. A cable drops out at its point, or at the panel, with no
  fitting, and a straight length goes on past it.
- New tray that joins existing tray needs the fitting for all the arms there, even those that carry no
  cable. An existing tee is kept. A fitting that's taken out isn't counted as a spare.
- Points may share a spot, with each other or with the panel. A cable may be 0 cm long.
- Equipment in a forbidden area, or outside the floor, is connected only if existing tray reaches it,
  or it's at the panel. Otherwise it's listed as not connected, with the reason, and isn't an error in
  the plan.
- A line of the plan ends at any of Unicode's line breaks, such as LF, CR LF or CR alone, in any mix.
- Two points can't have the same name, and case counts. A control character in a name prints as �.
- The map shades a forbidden area only where it's on the floor. Unused tray is dashed only along
  straight stretches, so at its ends, bends and junctions it looks like reused tray.
