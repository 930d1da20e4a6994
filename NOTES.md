# Notes
No question about the spec is open.

## Rules that must always hold
1. Each trip is worked by one train or listed as uncovered: never twice, and never neither. An empty
   run belongs to exactly one train, and is never listed or counted as uncovered.
2. A trip is marked whenever its train is somewhere else, has no time to turn, is the wrong length,
   or would run past its inspection limit. So is an empty run, which any length suits.
3. An exchange is offered only when both trains are at the same station, have time to turn, and have
   the length and the distance left for their new trips. It swaps the rest of those two rows, changes
   nothing else, and never gives a fault to a trip that had none.
4. An offered run has no fault, and never costs a later trip its time to turn or takes the train
   past its limit.
5. The night never looks better than it is. A siding holds one train that fits it, and a first
   departure counts as covered only if a suitable train of its own is standing there. A station
   stables and inspects only trains that end there, and no more than stations.csv allows.
6. No first departure goes to an unsound train while a sound train that could take it has none. A
   train is sound if it has a siding and hasn't missed an inspection.
7. The screens and the exports say what the checks find for the current plan, and an exchange's
   preview shows every fault that either train would take over.
8. The list of tomorrow's trains has every train once, at the station where the Night page has it.
   Its distance goes back to 0 only if its inspection is booked.
9. A change that the screen shows is saved, or the screen says that it isn't. When the program ends
   after a change, the plan is in links.csv, or it's printed with the reason.
10. A save never loses what someone else has put in links.csv, unless they write during that save.
11. The program never writes in any folder but the one that it opened, and an export never changes
    the five timetable files or links.csv.
12. No line of a file is ever hidden inside another line's cell.

## Other rules that a user would notice
These are the ones that neither SPEC.md nor README.md gives.

### The grid
- A trip that's entered goes to its place in time, wherever the cursor is. If another train has it,
  it's moved, after asking.
- When no trip has exactly the number that's entered, and just one has it apart from the case of its
  letters, accented or not, Enter takes that one. If several do, it asks for a pick and adds nothing.
- A trip is suggested for a train that can work it, is in time for its next trip, and then ends the
  day within its limit.
- A day's first trip needs no turnaround.
- A train is taken to be where its previous trip ended, even if that trip has a fault.
- `/` finds the trip when a train has the same name.
- PgUp and PgDn move by ten trains in the grid. They move a preview by four lines, or by as many as
  are in view if that's fewer.
- Undo goes back as far as when the program started.

### Exchanges
- A spare train, or one that has finished, can take over another's remaining trips.
- An offer names the first trip that the train would give up and the first that it would take. The
  offers that leave the fewest night problems come first, and one that spoils the night is still
  offered, with its problems.
- The preview has a "Carries over:" line for each fault of a trip that would change trains, with the
  new train's name. These come just before the causes and solves, the cursor's train first, each row
  in its order.

### Empty runs
- A run keeps its stations and times whatever else changes, and can't be typed, suggested or found
  by number.
- A run leaves at the train's latest arrival so far plus the station's turnaround, or at 00:00 if it
  hasn't moved, but not before a time that's typed. `r` gives one reason for each route from that
  station that it doesn't offer.
- Runs are listed by fewest faults, then fewest night problems, then shortest distance, and then in
  the order of trains.csv and routes.csv. Typing a time picks the first again. While what's typed
  isn't a time, no run is listed, and Enter does nothing.
- A run's preview has the night of every train that it changes, its own first. A "New fault:" line
  gives each fault that a later trip or run doesn't have now, even if it has another.
- A sentence about a fault calls a run "the 22:05 run to CLA", on the screen and in workings.csv.
- After a run is made, the cursor is just past it, so that `r` chains another.

### The night
- An inspection starts when the train arrives, and comes before the turnaround. It resets the
  distance for tomorrow's first trip. The train still needs a siding, but keeps its booking even if
  it then has none, or misses a departure.
- When there aren't enough sidings, they go first to the trains that are booked for inspection, and
  then to the others, each group in the order of trains.csv.
- First departures are covered with the earliest first. A sound train moves to another departure if
  that lets an unsound one stay. An unsound train still takes one that needs it, within its limit,
  and stays listed as a problem.
- The same plan always gives the same night.

### Loading and saving
- Only one copy of the program can have a folder open.
- A line of links.csv is a mistake if its trip, train or route has left the timetable, or its run
  would now arrive after 47:59, so that no link is silently dropped. So is a route of 0 minutes.
- links.csv has the columns `from`, `departs` and `to` only while the plan has a run. They're
  ignored on a line that names a trip.
- An edit to links.csv while the program runs isn't taken up. A copy is kept of any links.csv that
  isn't byte for byte what the program would write, even if only its order or line endings differ.
  The warning stays up, and is repeated at the end.
- A failed save is tried again every two seconds. If it fails at the end too, the exit code is 1. At
  the end, a change that was undone still counts as one, and a links.csv that can't be read counts as
  different. That save fails, since no copy can be kept.
- A symbolic link in the folder is followed only while the folder has the name that it was opened by.
  After that, a day whose timetable is read through one is still saved, but an export fails. A link
  that leads out of the folder isn't read, and a links.csv that's a link can't be saved: each gives
  "access is denied". An export writes nothing, and names the link, if one of its files is a link,
  even a dangling one, or if a timetable file or links.csv is a link that leads to one of them or
  can't be followed.

### Exporting
- Neither export is refused for faults or uncovered trips.
- `e` replaces its last export. If workings.csv can't be written, stabling.csv is left alone. If only
  stabling.csv can't, the notice says "Wrote workings.csv, but not stabling.csv:" and the reason.
- The warning that a timetable file has changed is on the line below an export's notice, and lasts
  until the next key. It's given whenever a file was written, even if only workings.csv was.
- `E` refuses the name of a timetable file or links.csv in any case of its letters, even if that file
  isn't there yet, but the name of a kept copy only if it's there. It does replace workings.csv or
  stabling.csv, until the next `e`.
- `E` takes a name just as it's typed: spaces aren't trimmed, the 30 characters don't count a `.csv`
  that's added, and `sat.CSV` gives sat.CSV.csv. A well-formed name closes the box, whether or not
  the file can be written.
- `e` puts a `'` before a name that looks like a formula. `E` doesn't, so that names read back. It
  writes a distance above 1,000,000 km as it is too, though trains.csv won't take it.
