// Whether two trains can take over each other's remaining trips. As in checks.stet, a `Trip` here
// may be a run.
import ./checks { Fault, can_work, has_turned, is_right_length, is_within_limit, place }
import ./timetable { Train, Trip }

// A train's day, cut at one of its stops.
pub data Side { train: read Train, worked: [Trip], rest: [Trip] }

// Why a train can't take over: the fault that this trip would have.
pub data Obstacle { train: Train, trip: Trip, fault: Fault }

pub type Refusal = apart | nothing_to_swap | unsuited(Obstacle)

pub spec fn can_take_over(train: Train, worked: [Trip], rest: [Trip]) -> Bool {
  rest.size == 0
    or (place(train, worked) == rest[0].from
      and has_turned(worked, rest[0])
      and rest.all(trip => is_right_length(train, trip))
      and is_within_limit(train, worked + rest))
}

pub spec fn can_exchange(a: Side, b: Side) -> Bool {
  place(a.train, a.worked) == place(b.train, b.worked)
    and a.rest.size + b.rest.size > 0
    and can_take_over(a.train, a.worked, b.rest)
    and can_take_over(b.train, b.worked, a.rest)
}

pub fn refusal(a: Side, b: Side) -> Refusal? {
  claim (result is none) == can_exchange(a, b)

  if checks.station_after(a.train, a.worked) != checks.station_after(b.train, b.worked)
      or leaves_before_arrival(a, b)
      or leaves_before_arrival(b, a) {
    return :apart
  }

  if a.rest.is_empty() and b.rest.is_empty() { return :nothing_to_swap }
  if obstacle(a.train, a.worked, b.rest) is some(found) { return :unsuited(found) }
  if obstacle(b.train, b.worked, a.rest) is some(found) { return :unsuited(found) }
  none
}

fn leaves_before_arrival(leaving: Side, arriving: Side) -> Bool {
  leaving.rest.first() is some(next) and arriving.worked.any(trip => next.departs < trip.arrives)
}

// A gap or a short turn between two of the trips in `rest` is no obstacle. It's there whichever
// train works them, and it stays marked.
fn obstacle(train: Train, worked: [Trip], rest: [Trip]) -> Obstacle? {
  claim (result is none) == can_take_over(train, worked, rest)

  first = rest.first() else return none
  if checks.faults(train, worked, first).first() is some(fault) {
    return Obstacle { train, trip: first, fault }
  }

  if rest.first_where(trip => not checks.length_suits(train, trip)) is some(trip) {
    return Obstacle { train, trip, fault: :wrong_length }
  }

  excess = checks.km_after(train, worked) + checks.total_km(rest) - train.limit_km
  if excess <= 0 { return none }
  Obstacle { train, trip: rest[rest.size - 1], fault: :over_limit(excess) }
}

// A trip that had no fault with the train that gives it up has none with the one that takes it
// over.
pub proof fn stays_faultless(giver: Side, taker: Side, at: Size) {
  require at < giver.rest.size, can_take_over(taker.train, taker.worked, giver.rest)
  require can_work(giver.train, giver.worked + giver.rest[..at], giver.rest[at])
  claim can_work(taker.train, taker.worked + giver.rest[..at], giver.rest[at])
}
