// Which of the trains that are due get one of their station's inspections.
import ./night { Inspection, Stabled }
import ./timetable { Station }

// Booking changes nothing but a due train's inspection, and may keep that train for longer.
spec fn only_booked(before: [Stabled], after: [Stabled]) -> Bool {
  after.size == before.size and every at, stabled in after {
    stabled.train == before[at].train
      and stabled.station == before[at].station
      and stabled.km == before[at].km
      and stabled.free_at >= before[at].free_at
      and (stabled.inspection is :not_due) == (before[at].inspection is :not_due)
  }
}

pub spec fn is_at(stabled: Stabled, station: Station, inspection: Inspection) -> Bool {
  stabled.station == station.code and stabled.inspection == inspection
}

pub spec fn km_left(stabled: Stabled) -> Int { stabled.train.limit_km.units - stabled.km.units }

// A station books no more inspections than it has places. A train there misses its own only if
// they've all gone to trains with no more distance left.
pub spec fn is_booked_fairly(trains: [Stabled], station: Station) -> Bool {
  booked = trains.count(stabled => is_at(stabled, station, :booked))
  booked <= station.inspections and every waiting in trains {
    if is_at(waiting, station, :missed) {
      booked == station.inspections and every other in trains {
        if is_at(other, station, :booked) { km_left(other) <= km_left(waiting) }
      }
    }
  }
}

pub fn book_inspections(edit trains: List<Stabled>, stations: [Station]) {
  proved require stations.all_distinct(station => station.code)
  proved require trains.all(stabled => stabled.inspection is not :booked)
  claim only_booked(old trains, trains)
  claim every station in stations { is_booked_fairly(trains, station) }
  claim every at, stabled in trains {
    if stabled.inspection is :booked {
      any station in stations { is_inspected_at((old trains)[at], stabled, station) }
    } else {
      stabled.free_at == (old trains)[at].free_at
    }
  }

  for done, station in stations {
    invariant every earlier in stations[..done] { is_booked_fairly(trains, earlier) }
    invariant every at, stabled in trains {
      if stabled.inspection is :booked {
        any earlier in stations[..done] { is_inspected_at((old trains)[at], stabled, earlier) }
      } else {
        stabled.free_at == (old trains)[at].free_at
      }
    }

    book_at(edit trains, station)
  }
}

spec fn is_inspected_at(before: Stabled, after: Stabled, station: Station) -> Bool {
  is_at(after, station, :booked) and after.free_at == before.free_at + station.inspection_minutes
}

// A station's places go to the due trains that have the least distance left.
fn book_at(edit trains: List<Stabled>, station: Station) {
  proved require not trains.any(stabled => is_at(stabled, station, :booked))
  claim only_booked(old trains, trains)
  claim is_booked_fairly(trains, station)
  claim every at, stabled in trains {
    stabled == (old trains)[at] or is_inspected_at((old trains)[at], stabled, station)
  }

  due = due_at(trains, station)
  for done, at in due.first_items(station.inspections) {
    invariant only_booked(old trains, trains)
    invariant trains.count(stabled => is_at(stabled, station, :booked)) == done
    invariant every train, stabled in trains {
      if due[..done].has(train) {
        is_inspected_at((old trains)[train], stabled, station)
      } else {
        stabled == (old trains)[train]
      }
    }

    trains[at].inspection = :booked
    trains[at].free_at += station.inspection_minutes
  }
}

// The trains that are waiting for an inspection at this station, with the most urgent first.
fn due_at(trains: [Stabled], station: Station) -> List<Size> {
  claim every at in result { at < trains.size and is_at(trains[at], station, :missed) }
  claim every at, stabled in trains {
    if is_at(stabled, station, :missed) { result.has(at) }
  }

  claim result.all_distinct(at => at)
  claim every later in 0..result.size {
    every earlier in 0..later {
      km_left(trains[result[earlier]]) <= km_left(trains[result[later]])
    }
  }

  var due = List<Size>()
  for at, stabled in trains {
    invariant every train in due { train < at and is_at(trains[train], station, :missed) }
    invariant every train in 0..at {
      if is_at(trains[train], station, :missed) { due.has(train) }
    }

    invariant due.all_distinct(train => train)

    if stabled.inspection is :missed and stabled.station == station.code { due.push(at) }
  }

  due.sort_by(at => trains[at].train.limit_km - trains[at].km)
  due
}
