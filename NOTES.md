# Notes

## Open questions about the spec

- **May new tray touch the edge of a forbidden area?** Taken as no, which is the safer reading. New
  tray stays at least 1 cm away, so it can't slip between two areas that touch, or between an area
  and a wall. Equipment right on an area's edge is therefore out of reach of new tray.
- **May a cable use existing tray that crosses a forbidden area?** Taken as yes, since the spec only
  keeps *new* tray out. The same goes for existing tray that leaves the floor.
- **What does a four-way junction need?** The spec names only elbows and tees, so it's counted as
  two tees back to back.
- **Are trays that touch or cross joined?** Taken as yes. The plan has one level, so nothing passes
  over anything else.
- **Should the command know how much tray came on the ship?** The spec doesn't list that among the
  inputs, so it prints what's needed and leaves the comparison to the electrician.

## Rules that must always hold

1. Every point that tray can reach gets a cable, and every other point is reported.
2. Each cable has exactly one route to the panel: the network has no loops.
3. No new tray enters a forbidden area, or leaves the floor.
4. Tray that several cables share is counted once, and existing tray is never counted as new.
5. Each cable is counted in full, from the panel to its point.
6. A replacement branch is accepted only if it uses less new tray, and it never drops a point.
7. The straight lengths, elbows and tees on the list are just those that the layout needs.
