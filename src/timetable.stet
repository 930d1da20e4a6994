// What's fixed for the day: the stations, the trains, the trips, tomorrow's first departures, and
// the routes on which a train may run empty.

pub const minutes_per_day = 24 * 60
pub const last_minute = 2 * minutes_per_day - 1

// Minutes since the service day's first midnight. The day runs on past the next one, as in 24:35.
pub type Time = Int where 0 <= it <= last_minute
pub type Minutes = u16
pub type Cars = u8 where it >= 1

pub type Km = Decimal(2)

// A distance that was read from a file. The bound keeps a day's total far from overflowing.
pub type Distance = Km where 0 <= it <= 1_000_000

// `count` sidings, each of which holds one train of up to `cars`.
pub data Sidings { count: u16, cars: Cars }

pub data Station {
  code: Text,
  turnaround: Minutes,
  sidings: List<Sidings>,
  inspections: u16,  // how many trains it can inspect in a night
  inspection_minutes: Minutes,
}

// The three distances are all measured from the train's last inspection.
pub data Train {
  name: Text,
  cars: Cars,
  starts_at: Text,
  km: Distance,
  due_km: Distance,
  limit_km: Distance,
}

// The checks see an empty run as a trip too. It has no number, and suits any length.
pub data Trip {
  number: Text,
  from: Text,
  departs: Time,
  to: Text,
  arrives: Time,
  km: Distance,
  min_cars: Cars,
  max_cars: Cars,
  turnaround: Minutes,  // that of the station it leaves from
} where departs < arrives

pub fn Trip.is_empty_run(self) -> Bool { @number.is_empty() }

// One way between two stations, for any train.
pub data Route {
  from: Text,
  to: Text,
  minutes: Minutes,
  km: Distance,
  turnaround: Minutes,  // that of the station it leaves from
} where minutes > 0

// An empty run, on the route at this position in the timetable.
pub data Run { route: Size, departs: Time }

// What a train does in one cell of its row: a timetabled trip, which is known by its position in
// the timetable, or an empty run.
pub type Duty = trip(Size) | run(Run)

pub data Timetable {
  stations: List<Station>,
  trains: List<Train>,
  trips: List<Trip>,
  tomorrow: List<Trip>,
  routes: List<Route> = [],
}

// What the rules take for granted about a day. Every plan's day is like this.
pub spec fn is_consistent(day: Timetable) -> Bool {
  day.stations.all_distinct(station => station.code)
    and day.trains.size > 0
    and day.trains.all_distinct(train => train.name)
    and day.trains.all(train => has_station(day.stations, train.starts_at))
    and are_listed_well(day.trips, day.stations)
    and are_listed_well(day.tomorrow, day.stations)
    and are_routed_well(day.routes, day.stations)
}

pub spec fn has_station(stations: [Station], code: Str) -> Bool {
  stations.any(station => station.code == code)
}

pub spec fn are_listed_well(trips: [Trip], stations: [Station]) -> Bool {
  trips.all_distinct(trip => trip.number)
    and are_in_order(trips)
    and trips.all(trip => agrees_with_stations(trip, stations) and not trip.is_empty_run())
}

pub spec fn are_in_order(trips: [Trip]) -> Bool {
  every later in 0..trips.size {
    every earlier in 0..later { trips[earlier].departs <= trips[later].departs }
  }
}

pub spec fn agrees_with_stations(trip: Trip, stations: [Station]) -> Bool {
  stations.any(station => station.code == trip.from and station.turnaround == trip.turnaround)
    and has_station(stations, trip.to)
}

pub spec fn are_routed_well(routes: [Route], stations: [Station]) -> Bool {
  routes.all_distinct(route => (route.from, route.to))
    and routes.all(route => joins_two_stations(route, stations))
}

pub spec fn joins_two_stations(route: Route, stations: [Station]) -> Bool {
  stations.any(station => station.code == route.from and station.turnaround == route.turnaround)
    and has_station(stations, route.to)
    and route.from != route.to
}

// A run has to be on one of the routes, and to arrive by 47:59.
pub fn Timetable.has_duty(self, duty: Duty) -> Bool {
  match duty {
    :trip(at) => at < @trips.size
    :run(run) =>
      run.route < @routes.size and run.departs + @routes[run.route].minutes <= last_minute
  }
}

pub fn Timetable.trip_of(self, duty: Duty) -> Trip {
  require @has_duty(duty)
  claim if duty is :trip(at) { result == @trips[at] }
  claim if duty is :run(run) {
    route = @routes[run.route]
    (result.from, result.to, result.km) == (route.from, route.to, route.km)
      and result.departs == run.departs
      and result.arrives - result.departs == route.minutes
      and result.turnaround == route.turnaround
      and every cars: Cars { result.min_cars <= cars <= result.max_cars }
  }

  match duty {
    :trip(at) => @trips[at]
    :run(Run { route, departs }) => {
      Route { from, to, minutes, km, turnaround } = @routes[route]
      arrives = departs + minutes
      Trip { number: "", from, departs, to, arrives, km, min_cars: 1, max_cars: 255, turnaround }
    }
  }
}

// Rows are in this order: by departure, and within a minute, the trips as they're listed and then
// the runs.
pub fn Timetable.rank(self, duty: Duty) -> (Time, Size) {
  require @has_duty(duty)

  match duty {
    :trip(at) => (@trips[at].departs, at)
    :run(run) => (run.departs, @trips.size)
  }
}

pub fn Timetable.find_trip(self, number: Str) -> Size? {
  @trips.find_where(trip => trip.number == number)
}

pub fn Timetable.find_train(self, name: Str) -> Size? {
  @trains.find_where(train => train.name == name)
}

// Reads a time such as 05:07 or 24:35.
pub fn parse_time(text: Str) -> Time? {
  (before, some(after)) = text.cut(':') else return none
  if before.size > 2 or after.size != 2 { return none }
  hours = try before.parse_digits(10)
  minutes = try after.parse_digits(10)
  if minutes >= 60 { return none }
  Time.of(hours * 60 + minutes)
}

pub fn clock(time: Time) -> Text { "{(time / 60).zero_pad(2)}:{(time % 60).zero_pad(2)}" }

pub fn km_text(km: Km) -> Text { km.text().without_trailing_zeros().with_commas() }

test "every time reads back" (time: Time) { expect parse_time(clock(time)) == time }

test "what isn't a time is refused" {
  expect parse_time(each("", "5", "5:7", ":07", "05:60", "48:00", "-1:00", "005:00", "5:0x"))
    is none
}

expect parse_time("5:07") == 307 and parse_time("24:35") == 1475
expect km_text(1200) == "1,200" and km_text(53.2) == "53.2"
