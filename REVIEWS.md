# Reviews

## 2027-01-08, at 3375d57
I found one bug, which needs the day's folder to be replaced while the program has it open.

### What I tried
All of it was on the built program, through a pseudo-terminal.
- 600 random days, with ties, distances at each limit and awkward names. Each had 200 random actions
  on screens from 1x1 to 200x60. The exports agreed with a separate model of the faults, sidings,
  inspections and first departures. They were the same after a restart, and `E`'s file opened as the
  next day's trains.csv.
- `E` with odd, pasted and protected names, onto a folder and a named pipe, with trains.csv linked to
  its file in seven ways, and with a write that fails partway.
- Files that are cut short, doubled or replaced, or have a byte-order mark, stray quotes or odd
  numbers. A second copy, a pipe, and 30 signals and kills amid saves and exports.
- README.md's walk through the sample, long station names, and 300 and 1,500 trains. README.md's
  times hold: `X` took up to 0.95 s with 300, and 50 s with 1,500.

### Bug: a session writes into another day's folder that has taken its folder's name
Input:
1. `cp -r sample today`, and start `tmp/main today`. Type `E`, `next` and Enter. Leave this session,
   Friday's, open.
2. Roll the day over: `mv today friday; cp -r friday today; cp friday/next.csv today/trains.csv`.
3. In another terminal, start `tmp/main today` for Saturday. Type `E`, `next` and Enter.
   today/next.csv now has `5201,12,TNA,8598.98,8000.00,8600.00`. Leave this open too.
4. In Friday's session, type `E`, `next` and Enter, and then Del.

Right answer: Saturday's files don't change. Friday's session writes in the folder that it opened, or
says that it can't. NOTES.md says "Only one copy of the program can have a folder open", and the
ticket says that `E` writes "in the day's folder".

What it did: both sessions wrote in today/, neither gave a warning, and both exited with 0.
- Friday's said "Wrote next.csv", and replaced Saturday's list. It now has 5201 on 8119.49 km, so
  Sunday would start with 480 km in hand for a train that has 1.
- Del took 95102 out of Saturday's links.csv, with no copy kept, while Saturday's screen still
  counted it as covered. friday/links.csv still has 95102, so Friday's change is missing there.

### For the owner to decide
I saw each of these. The tickets or the notes allow them, but they could hurt. The examples use the
day in the cases of "Export tomorrow's trains": R1 has 7,990 km and works 101, KYN 21:00 to TNA 22:00.

1. **Should the night have an end?** Give TNA no sidings, and at the end of R1's row type `r`, `47:00`
   and Enter. R1 stands at TNA all night, and leaves at 23:00 tomorrow. Yet the Night page says "No
   problems", with R1 stabled and inspected at CLA, and `E` writes `R1,12,CLA,0.00,…`. The ticket for
   runs offers them up to 47:59, but rule 5 says that the night never looks better than it is.
2. **Should the next day know that an inspection runs into it?** If 101 reaches CLA at 26:00, R1 is
   inspected until 05:00. `E` gives it 0 km, and the next day it can leave at 04:00 with no fault.
   Only tonight's check of tomorrow.csv allows for the inspection's time.
3. **Should `00:30` in a list of runs mean after midnight?** Typed at the end of R1's row, it's taken
   as this morning, so the run is still offered at 22:05. Nothing there says to type `24:30`.
4. **Should quitting notice that links.csv was replaced?** Make a run, put the earlier links.csv back,
   as a spreadsheet that had it open would, and press `q`. The session's work is in no file, and
   nothing is said.
5. **Should `E` guard a name that looks like a formula?** A train called `=1+1` is written as it is, so
   that it reads back, but a spreadsheet could run it.

## 2027-01-08, at 7ed40d7
A second review of the same code, so the bug above is still open. That review checked the files, and
this one checked the screens. I found one small bug, which needs a terminal of 12 rows or fewer.

### What I tried
All of it was on the built program, in tmux or through a pseudo-terminal.
- 250 random days of 40 actions each, with the screen compared against a separate model: the grid and
  its `⇄` marks, the faults' words, the suggested trips, the Night page's problems, where an uncovered
  trip fits, and the lists of `x`, `X`, `r` and `R`, with their order, their counts and the faults and
  problems in their previews. links.csv agreed after every action, undo and redo.
- The same keys typed slowly and all at once, Ctrl-Z and a resize amid an entry, a closed terminal,
  Marathi names, and previews in terminals of 8 to 24 rows.
- The folder named in 24 ways, such as through links, or with a name that isn't UTF-8. CR line
  endings, UTF-16, invisible characters in names, and a link or a folder at links-replaced-1.csv.
- A save that still fails at `q`, Ctrl-C or SIGTERM. Each printed the links intact.
- Typing in all 4,200 trips of a 300-train day, undoing them all and redoing them. That took 210 MB.
- Other shapes of day with 300 trains. README.md's "under a second" for `X` holds with 21 stations,
  but it took 1.2 s with six, and up to 6 s with two.

### Bug: in a short terminal, paging through a preview skips some of its faults
Input: a terminal of 80x11, which is half of a 24-row tmux window. KYN and TNA each have `6x12` and a
turnaround of 5 minutes. R1 to R6 have 12 cars, and start at KYN with 100 km. R1 works 201 to 206,
which each go from KYN to TNA in 40 minutes, on the hour from 06:00 to 11:00. So 202 to 206 each
have a fault. Press `x` on 201, and then PgDn twice.

Right answer: the pages show a "Carries over:" line for each of the five, as they do at 80x24. Rule
11 in NOTES.md is "A preview shows every fault that either train would take over."

What it did: the first PgDn showed 202 and 203, and the second showed 206 and the preview's last
line. 204 and 205 never appeared, with PgUp either, and nor did R2's night. With 12 rows, PgDn skips
every fourth line, though here PgUp then showed it. With 13 or more, no fault was skipped.

### For the owner to decide
I saw each of these. README.md or NOTES.md allows them, but they could hurt. The list above still
stands, and these examples use its day.

6. **Should an export warn that the timetable's files have changed?** Start with R1's 7,990 km
   mistyped as 799. Mend trains.csv while the program is open, and press `E`. It writes R1 on 849.00
   km, not 8040.00, with "0 faults" and no night problem. Nothing on the screen says to restart.
7. **Should a train that can't work its row count as inspected?** Let 101 go from TNA to CLA, while R1
   still starts at KYN. 101 is marked, and the notice counts 1 fault. But the Night page says "No
   problems", stabling.csv has R1 `booked` and `ok` at CLA, and `E` puts it there on 0.00 km.
8. **Should a number that starts with a letter be safe to type in the grid?** Without the Enter that
   should come first, `K12` and Enter add trip 12, if there is one, and say nothing. In the sample,
   `X5` and Enter exchange 5201 with 5202, and `E12` and Enter write 12.csv, each with its notice.
9. **Should a cell that runs over several lines bring a warning?** Add a `note` column to the sample's
   tomorrow.csv in a text editor, with a ditto mark (`"`) for 97001 and for 95106. As CSV, that's one
   long note, so four first departures go unchecked, and the missing train for 95106 isn't reported.
