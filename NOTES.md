# Notes

## Open questions about the spec
None is open. The owner has settled these:
- A bad entry is marked, not refused, and its fault is carried into the export.
- A train has two distances: one at which it's due for inspection that night, and a limit that no
  trip may take it past.
- To suit a trip is to have the length and the distance left.
- An exchange that spoils the night is offered, with its problems.
- Inspections go to the due trains with the least distance left, even if one then has no siding or
  misses a departure.
- `/` finds the trip when a train has the same name.
- `E` never replaces the day's own files or a kept copy of links.csv, and writes a name such as
  `=1+1` as it is.
- The night has no end. A train counts where its row ends, however late, even if the row has a fault.
- The next day's folder doesn't know when an inspection finishes. Only tonight's check of the first
  departures does.
- `00:30` means this morning, and `24:30` is after midnight.
- A trip's number that starts with a letter needs Enter first.

## Rules that must always hold
1. Each trip is worked by one train or listed as uncovered: never twice, and never neither.
2. A trip is marked whenever its train is somewhere else, has no time to turn, is the wrong length,
   or would run past its inspection limit. So is an empty run, which any length suits.
3. An exchange is offered only when both trains are at the same station, have time to turn, and
   suit their new trips.
4. An exchange swaps the rest of those two rows, changes nothing else, and never gives a sound trip
   a fault.
5. The night never looks better than it is. A siding holds one train that fits it, and a first
   departure counts as covered only if a suitable train of its own is standing there. A station
   stables and inspects only trains that end there, and no more than stations.csv allows.
6. A change that the screen shows is saved, or the screen says that it isn't.
7. A save never loses what someone else has put in links.csv, unless they write during that save.
8. The screens and the exports say what the checks find for the current plan.
9. An export never changes the five timetable files or links.csv.
10. No first departure goes to an unsound train while a sound train that could take it has none. A
    train is sound if it has a siding and hasn't missed an inspection.
11. A preview shows every fault that either train would take over.
12. An empty run always belongs to exactly one train, and is never listed or counted as uncovered.
13. An offered run has no fault, and never costs a later trip its time to turn or takes the train
    past its limit.
14. The list of tomorrow's trains has every train once, at the station where the Night page has it.
15. In that list, a train's distance goes back to 0 only if its inspection is booked.
16. The program never writes in any folder but the one that it opened.
17. When it ends after a change, the plan is in links.csv, or it's printed with the reason.
18. No line of a file is ever hidden inside another line's cell.

## Other rules that a user would notice
- A row is always in order of departure, so a trip goes to its place in time, wherever the cursor is.
  An empty run comes after any trip that leaves in the same minute.
- When no trip has exactly the number that's entered, and just one has it apart from the case of its
  letters, accented or not, Enter takes that one. If several do, it asks for a pick and adds nothing.
- Entering a trip that another train has moves it, after asking.
- A trip is suggested for a train that can work it, is in time for its next trip, and then ends the
  day within its limit. It may leave the train at the wrong station for that next trip.
- The turnaround is that of the station that the trip leaves from. A day's first trip needs none.
- A train is taken to be where its previous trip ended, even if that trip has a fault.
- An offer names the first trip that the train would give up and the first that it would take. The
  offers that leave the fewest night problems come first.
- A gap or a short turn further along a row doesn't stop an exchange. The preview has a "Carries
  over:" line for each fault of a trip that would change trains, with the new train's name. These
  come just before the causes and solves, the cursor's train first, each row in its order.
- PgUp and PgDn move a preview by four lines, or by as many as are in view if that's fewer.
- A spare train, or one that has finished, can take over another's remaining trips.
- An empty run counts as a trip does in the checks, the night and exchanges. It keeps its stations
  and times whatever else changes, can't be typed, suggested or found by number, and Del deletes it.
- A run leaves at the train's latest arrival so far plus the station's turnaround, or at 00:00 if it
  hasn't moved, but not before a time that's typed. It's offered if it arrives by 47:59 and fits as
  a suggested trip would. `r` gives one reason for each other route from that station.
- Runs are listed by fewest faults, then fewest night problems, then shortest distance, and then in
  the order of trains.csv and routes.csv. Typing a time picks the first again. While what's typed
  isn't a time, no run is listed, and Enter does nothing.
- A run's preview has the night of every train that it changes, its own first. A "New fault:" line
  gives each fault that a later trip or run doesn't have now, even if it has another.
- A sentence about a fault calls a run "the 22:05 run to CLA", on the screen and in workings.csv.
- After a run is made, the cursor is just past it, so that `r` chains another.
- An inspection starts when the train arrives, and comes before the turnaround. It resets the
  distance for tomorrow's first trip. The train still needs a siding.
- As many trains get a siding as can. When there aren't enough, they go first to the trains that are
  booked for inspection, and then to the others, each group in the order of trains.csv.
- As many first departures are covered as can be, the earliest first, with as few unsound trains as
  possible, even if that moves a sound train to another departure. An unsound train still takes one
  that needs it, within its limit, and stays listed as a problem. The same plan always gives the
  same night.
- A mistake in any file stops the program from starting, and it names the line. That includes a line
  of links.csv whose trip, train or route has left the timetable, or whose run would now arrive
  after 47:59, so that no link is silently dropped. routes.csv may not list a pair twice, a station
  to itself, or 0 minutes.
- links.csv has the columns `from`, `departs` and `to` only while the plan has a run. They're
  ignored on a line that names a trip.
- The files are loaded once, at the start, so an edit to links.csv while the program runs isn't
  taken up. A copy is kept of any links.csv that isn't byte for byte what the program would write,
  even if only its order or line endings differ. The warning stays up, and is repeated at the end.
- Only one copy of the program can have a folder open.
- A symbolic link in the folder is followed only while the folder has the name that it was opened
  by. After that, a day whose timetable is read through one is still saved, but an export fails.
- A symbolic link that leads out of the folder isn't read, and a links.csv that's a symbolic link
  can't be saved. Each gives "access is denied".
- A failed save is tried again every two seconds. If it still fails at the end, the links are
  printed, and the exit code is 1.
- For saving again at the end, a change that was undone still counts as one, and a links.csv that
  can't be read counts as changed. It isn't replaced, since no copy can be kept, so the links are
  printed.
- `e` replaces its last export, and isn't refused for faults or uncovered trips. If
  workings.csv can't be written, stabling.csv is left alone. If only stabling.csv can't, the notice
  says "Wrote workings.csv, but not stabling.csv:" and the reason.
- The warning that a timetable file has changed is on the line below an export's notice, and lasts
  until the next key. It's given whenever a file was written, even if only workings.csv was.
- An export writes nothing if any of its files is a symbolic link, even a dangling one. Nor does
  it if a timetable file or links.csv is a link that leads to one of them, or can't be followed. The
  notice names the link.
- `E` won't write one of the five timetable files or links.csv, in any case of its letters, even if
  it isn't there yet. Nor will it replace a links-replaced-N.csv that's there. It does replace
  workings.csv or stabling.csv, until the next `e`.
- `E` takes a name just as it's typed: spaces aren't trimmed, the 30 characters don't count a `.csv`
  that's added, and `sat.CSV` gives sat.CSV.csv. A well-formed name closes the box, whether or not
  the file can be written.
- `E` writes names just as trains.csv has them, so that they read back, without the `'` that `e` puts
  before one that looks like a formula. A distance above 1,000,000 km is written as it is too, though
  trains.csv won't take it.
- Undo goes back as far as when the program started.
