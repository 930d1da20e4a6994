# Suburban Train Working Links

This program is for the controllers of Mumbai's suburban railway. Their timetable is fixed, but they
must decide which physical train works each trip.

It's a table that fills the terminal. Each row is one train's day, and you enter trip numbers across
it. A trip that no train has is *uncovered*. A trip has a *fault* if its train is at another station,
has no time to turn, is the wrong length, or would run too far without an inspection. Such an entry
isn't refused, but it's marked, on the screen and in the exported workings.

The table also shows where each train spends the night. It counts a *night problem* for each train
with no siding, each missed inspection, and each of tomorrow's first departures that has no train.
To mend those, you can exchange the rest of two trains' days where they meet, or run a train empty,
and see beforehand what that would do.

## Try it on the sample
The sample is a made-up day on the Central line. Build the program, and open a copy of the sample,
since every change is saved as you make it:

    stet build
    cp -r sample tmp/day
    tmp/main tmp/day

In a terminal of 80 columns, the screen begins like this:

    [Workings]   Night    Uncovered          2 uncovered  0 faults  3 night problems
    Train Cars From   1      2      3      4      5           Night      km  Insp.
    5201    12 KYN  │ 95102  97013  97026  97033  97038     › TNA     8,119  missed!
    5202    12 KYN  │⇄97002  97011  97020  97031  97032     › TNA     2,548

1. Two trips are uncovered, which leaves a train without a siding and a first departure without a
   train. Press Down, and type `97074` Enter `97087` Enter to give them to 5202. The top line now has
   "0 uncovered" and "1 night problem".
2. That problem is that 5201 is due for inspection, but ends at Thane (TNA), which can't do one.
   Press Up and `X` to compare its exchanges. The best is first, with 5208 at Kalyan (KYN), and its
   preview says "Solves: 5201 is due, but can't be inspected at TNA". Press Enter to make it, and the
   top line has "0 night problems".
3. Press Tab to see the night at each station. The page says "No problems".
4. Press `e` to export. The bottom line says "Wrote workings.csv and stabling.csv, with 0 uncovered
   trips and 0 faults."
5. Press `E`, and type `sat` Enter to write tomorrow's list of trains. Then press `q` to quit.

There are now three more files in tmp/day. They show that 5201 is inspected at Kurla (CLA), and
starts from there tomorrow on 0 km:

    $ head -n 2 tmp/day/workings.csv tmp/day/stabling.csv tmp/day/sat.csv
    ==> tmp/day/workings.csv <==
    train,trip,from,departs,to,arrives,km,status,km_since_inspection,faults
    5201,95102,KYN,04:40,CSMT,05:45,53.21,covered,7693.21,

    ==> tmp/day/stabling.csv <==
    train,cars,station,km_since_inspection,siding,inspection,tomorrow,status
    5201,12,CLA,8119.38,yes,booked,97004,ok

    ==> tmp/day/sat.csv <==
    train,cars,starts_at,km,due_km,limit_km
    5201,12,CLA,0.00,8000.00,8600.00

You could do step 2 with empty runs instead. Press Up, End, `r` and Enter to run 5201 empty to Kurla,
and then `R` and Enter to send 5203 to Thane in its place. To start again, delete tmp/day and copy
the sample afresh.

## Keys
| Key | What it does |
|-|-|
| Arrows, Home, End, PgUp, PgDn | Move |
| `0`-`9` | Type a trip's number, to add it to this row |
| Enter | The same for a number that starts with a letter, or pick an uncovered trip that fits here |
| Del, Backspace | Remove this trip, or delete this empty run |
| `x` | Exchange this trip and the rest of the row with another train. `⇄` marks the ones that can |
| `X` | Compare the exchanges at all of this train's stops |
| `r` | Run this train empty from where it stands before this cell. The run is shown as `→CLA` |
| `R` | Compare the runs, at the end of any train's day, that would leave fewer night problems |
| `f`, `/` | Go to the next fault (`!`), or find a trip or a train |
| `z`, `Z` | Undo, redo |
| Tab | Turn to the night, and to the uncovered trips |
| `e` | Export the workings and the stabling |
| `E` | Export tomorrow's trains, under a name of your own |
| `?`, `q` | List the keys, quit |

A run leaves as early as it can. To hold it back, type a time such as `22:30` in either list.
`00:30` means this morning, so for half past midnight tonight, type `24:30`.

Always press Enter before a trip's number that starts with a letter. Otherwise the letter is taken
as a key, so that `K12` adds trip 12, and `X5` opens the exchanges.

## The files that you supply
Make a folder for the day, and give its name to the program. It needs four UTF-8 CSV files, and a
fifth if trains may run empty. Together they're the timetable.

| File | Columns |
|-|-|
| stations.csv | `station`, `turnaround` in minutes, `sidings` (`3x12 2x15` is three for 12 cars and two for 15), `inspections` that it can do in a night, `inspection_minutes` |
| trains.csv | `train`, `cars`, `starts_at`, `km` since inspection this morning, `due_km` at which it needs one that night, `limit_km` that it may never pass |
| trips.csv | `trip`, `from`, `departs`, `to`, `arrives`, `km`, `min_cars`, `max_cars`. After midnight, write 00:35 as `24:35` |
| tomorrow.csv | The same columns, for just the first departures: the trips that each need a train to have spent the night there |
| routes.csv, optional | `from`, `to`, `minutes`, `km`. Each line is one way, on which any train may run empty |

Columns may be in any order, and others are ignored. A mistake in any file stops the program from
starting, and it names the line.

No cell may have a line break, even in an ignored column or in links.csv, and the program won't start
if one has. A ditto mark (`"`) begins such a cell, so don't use one.

The files are read once, at the start, so restart the program after you edit one.

## How your work is saved
Each change is saved at once in links.csv, in the day's folder. A run's line there has an empty
`trip`, and its `from`, `departs` and `to`. Its minutes and distance come from routes.csv.

If links.csv has been edited or replaced, or has columns of your own, it's first copied to
links-replaced-1.csv (or -2, and so on), and the screen says so.

If you've made any change, and links.csv is missing or different when you quit, it's saved again in
the same way, after Ctrl-C or SIGTERM too. If it can't be, your links are printed, with the reason.
If you've made no change, quitting writes nothing.

Everything is written in the folder that you opened, even if it's been renamed and another has taken
its name. If it's been deleted, saves and exports fail, and say so.

## Exporting
`e` and `E` write what the screen shows. If a timetable file has changed since the start, they then
name it, and tell you to restart.

### The workings and the stabling
`e` writes two files. If either is a symbolic link, it writes neither.
- workings.csv has a line for every trip and run, with the uncovered trips last. A run has an empty
  `trip`, and the status `empty` or `fault`.
- stabling.csv has a line for every train, and for each first departure that has none.

### Tomorrow's trains
`E` asks for a name, such as `sat`, and writes sat.csv, which can serve as the next day's trains.csv.
Each train starts where it spends the night, on tonight's distance, or on 0 if its inspection is
booked.

A name has 1 to 30 characters from A-Z, a-z, 0-9, `-`, `_` and `.`, and starts with a letter or a
digit. A file of that name is replaced without asking, unless it's one of the timetable's five,
links.csv, a kept copy of links.csv or a symbolic link. So you can't export as `trains`: choose
another name, and copy that file into the next day's folder as trains.csv.

`E` writes a train's name as it is, so a spreadsheet may run one such as `=1+1` as a formula.

## Before you rely on the night or on tomorrow's trains
- The night has no end. A train counts as stabled and inspected where its row ends, however late it
  gets there, and even if the row has a fault. So mend the faults first.
- The next day's folder doesn't know when an inspection finishes. Only tonight's check of the first
  departures in tomorrow.csv allows for it.

## Speed
With 300 trains, 4,200 trips and 420 routes, a change takes about 5 ms, `r` and `R` about a tenth of
a second, and `X` under a second. That's with 21 stations. `X` is slower when the trains share few:
it takes about 1.2 s with six, and up to 6 s with two. It also slows steeply with more trains: with
1,500 through one terminus, it takes half a minute or more, and `R` a few seconds.

## What's proved
The program opens a folder for writing only once, and writes every file through that opened folder,
never by a path. That the folder stays the same one when its name is taken is only tested.

The rules below are proved for every timetable that the program accepts. Those proofs start once its
files have been read, and end before a screen is drawn or a file is written.

The proofs don't show that the program never crashes or hangs. Indexes and arithmetic are checked as
it runs, and the exchange or run that you pick is checked again before it's made.

### The day
- The timetable has no station, train, trip or route twice, and names only stations that are in
  stations.csv. A route joins two different stations. The turnaround before a trip or a run is that
  of the station it leaves from.
- Each trip is in exactly one row, once, or else is listed once as uncovered. A row is always in
  order of departure, with a run after any trip that leaves in the same minute.
- A trip has a fault exactly when its train is at another station, has no time to turn, is the wrong
  length, or would pass its inspection limit.
- A trip that's said to fit a place in a row has no fault there. Each later trip that had no fault
  still has time to turn and is within the limit, but its train may now be at the wrong station.
- An exchange is allowed exactly when both trains are at the same station, at least one has a trip
  left, and each can take whatever trips it's given. That means that the first leaves from there
  after time to turn, its length suits them all, and it ends the day within its limit.
- An exchange swaps the rest of those two rows, and touches no other. It never gives a fault to a
  trip that had none, but a gap or a short turn further along a row goes with those trips.

### Empty runs
- A run has its route's stations, minutes and distance, suits any length, and arrives by 47:59. What
  this page says of a trip's faults, of exchanges and of the night holds for runs too.
- A run is in one row, and only trips are listed as uncovered. Adding or removing a run changes no
  other cell, and entering or moving a trip leaves every run as it was, with its train.
- The runs that are found for a cell are exactly those that leave as early as the train and the
  typed time allow, have no fault, are in time for what comes next, and keep the train's whole day
  within its limit.
- Such a run goes into that cell, and everything later in the row that had time to turn still has.
  It may leave the train at the wrong station for its next trip.

### The night
- A train's night is counted at the station where its row ends, however late it gets there. It's due
  for inspection exactly when it has reached its `due_km`.
- A station books no more inspections than it has places, and only for due trains that end there. A
  due train misses out only if every place went to a train with the same distance left, or less.
- A booked train is free once that station's `inspection_minutes` have passed since its latest
  arrival, which may be well into the next day. Any other train is free when it arrives.
- A siding holds at most one train, which is at its station and fits it, and a train holds at most
  one siding. For any length, a station stables no more trains of that length or more than it has
  sidings for.
- A train that's booked for inspection goes without a siding only if every one that it fits holds
  another booked train.
- A first departure goes to at most one train, and a train gets at most one. That train is at the
  right station in time, with the right length and enough distance left. No first departure is left
  uncovered while such a train stands spare.
- A train that has no siding or missed its inspection gets a first departure only if no spare train
  without those problems could take it.
- Every train that was given no siding, every missed inspection, and every first departure that was
  given no train is listed as a problem.

### What you see and export
- The faults, uncovered trips, night and problems that are kept for the three pages are those of the
  current plan, and the exchanges that are kept for the `⇄` marks are those that are allowed at the
  cursor. Drawing them is only tested.
- workings.csv has one line for each trip. It names the trip's train and says `fault` exactly when
  the trip has one, or else it says `uncovered`. It has as many lines with no trip as there are runs.
  None of those says `uncovered`, and for each run there's one with its train and status.
- stabling.csv has a line for each train, with that night's station, siding, inspection, first
  departure and status, and one for each first departure that has no train.
- The list of tomorrow's trains has one line for each train, in today's order, with its name, cars,
  `due_km` and `limit_km`, and the station where its row ends. Its distance is 0 if its inspection is
  booked, and otherwise this morning's plus all of its trips and runs.
- The check of a name for `E` passes exactly those with the length and characters given above. That
  the box obeys it, and adds `.csv`, is only tested.

## What's only tested
Tests check the following on examples, and much of it on generated days too. None of it is proved.

### Reading the files
- Every line of a file is read, with each cell in the right field, and a mistake gets the right
  message. A cell with a line break is refused.
- links.csv reads back as the plan that was saved, with its runs.

### The night and the offers
- As many trains get a siding, and as many departures a train, as possible. The right ones go
  without, and as few trains with a problem as possible are sent out. The tests compare all that with
  an exhaustive search.
- The right fault is named, and a trip that would fit is suggested.
- `x` and `X` list the exchanges that are allowed, with the best first.
- `r` lists every run that's found, and `R` those that would help, in the right order and with the
  right counts. The tests compare them with a slow model that works out the whole night for each.
- Each route that isn't offered is given the right reason.

### The screen
- The screens have the right text, and the keys work, including undo and redo. Colours aren't tested.
- A preview shows the faults that it would carry over or give, and can be paged through in a short
  terminal.

### Saving and exporting
- Saving and exporting cope with a power cut, a full disk, a second copy of the program, and edits to
  links.csv while it runs.
- A changed plan is in links.csv, or is printed, when the program ends.
- An export never changes the timetable's files or links.csv, whatever symbolic links the folder has
  or name `E` is given. Nor does `E` replace a kept copy of links.csv.
- An export warns if a timetable file has changed.
- The exports have the right headings, and the workings are in order. The columns of `e`'s files that
  the proofs leave out, such as times and distances, are right.
- Tomorrow's trains have two decimals in each distance, and read back as trains.csv.
