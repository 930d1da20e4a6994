# Notes

## Open questions about the spec
- **Does a bad entry get refused, or marked?** Marked. A row is often wrong halfway through being
  built, so the grid takes the trip, shows its fault, and carries the fault into the export.
- **When is an inspection due?** The spec gives no distances, so each train has two: one at which
  it's due that night, and a limit that no trip may take it past.
- **What does it take to "suit" a trip?** The right length, and enough distance left before the
  limit. Nothing else about a train, such as air conditioning, is looked at.
- **Should an exchange that spoils the night be offered?** It is, with the problems that it would
  cause, since the spec's three conditions are all about the day.

## Rules that must always hold
1. Each trip is worked by one train or listed as uncovered: never twice, and never neither.
2. A trip is marked whenever its train is somewhere else, has no time to turn, is the wrong length,
   or would run past its inspection limit.
3. An exchange is offered only when both trains are at the same station, have time to turn, and
   suit their new trips.
4. An exchange swaps the rest of those two rows, changes nothing else, and never gives a sound trip
   a fault.
5. The night never looks better than it is. A siding holds one train that fits it, and a first
   departure counts as covered only if a suitable train of its own is standing there.
6. A change that the screen shows is saved, or the screen says that it isn't.
