// The sidings that the night has to share out, from each station's counts and lengths.
import ./matching { times_held }
import ./night { Stabled }
import ./timetable { Cars, Sidings, Station }

pub data Siding { station: Text, cars: Cars }

// How many of a station's sidings can take a train of this length, as stations.csv has it.
pub spec fn space_for(groups: [Sidings], cars: Int) -> Int {
  groups.sum(group => if group.cars >= cars { Int(group.count) } else { 0 })
}

pub spec fn count_sidings(sidings: [Siding], station: Station, cars: Int) -> Int {
  sidings.count(siding => siding.station == station.code and siding.cars >= cars)
}

// How many trains of this length or more have been given a siding at the station.
pub spec fn count_stabled(
  trains: [Stabled],
  occupants: [Size?],
  station: Station,
  cars: Int,
) -> Int {
  range_list(0, trains.size).count(at => {
    trains[at].station == station.code
      and trains[at].train.cars >= cars
      and times_held(occupants, at) > 0
  })
}

// The list has no more sidings than the station, and has either all of them or one for every train.
pub spec fn lists_space(sidings: [Siding], station: Station, trains: [Stabled]) -> Bool {
  trains_here = trains.count(stabled => stabled.station == station.code)
  every cars: Cars {
    space = space_for(station.sidings, cars)
    min(space, trains_here) <= count_sidings(sidings, station, cars) <= space
  }
}

pub proof fn each_needs_a_siding(
  trains: [Stabled],
  sidings: [Siding],
  occupants: [Size?],
  station: Station,
  cars: Int,
) {
  require occupants.size == sidings.size
  require every at, occupant in occupants {
    if occupant is some(train) { train < trains.size and fits_in(trains[train], sidings[at]) }
  }

  claim count_stabled(trains, occupants, station, cars) <= count_sidings(sidings, station, cars)

  if sidings.size > 0 {
    last = sidings.size - 1
    each_needs_a_siding(trains, sidings[..last], occupants[..last], station, cars)
  }
}

pub fn list_sidings(stations: [Station], trains: [Stabled]) -> List<Siding> {
  proved require stations.all_distinct(station => station.code)
  claim every station in stations { lists_space(result, station, trains) }

  var sidings = List<Siding>()
  for done, station in stations {
    invariant every earlier in stations[..done] { lists_space(sidings, earlier, trains) }
    invariant every siding in sidings { timetable.has_station(stations[..done], siding.station) }

    sidings.append(sidings_at(station, trains))
  }

  sidings
}

// Leaves out sidings that there aren't the trains to fill, so that a huge count costs nothing.
fn sidings_at(station: Station, trains: [Stabled]) -> List<Siding> {
  claim lists_space(result, station, trains)
  claim every siding in result { siding.station == station.code }

  trains_here = trains.count(stabled => stabled.station == station.code)
  var sidings = List<Siding>()
  for done, group in station.sidings {
    invariant every siding in sidings { siding.station == station.code }
    invariant every cars: Cars {
      space = space_for(station.sidings[..done], cars)
      min(space, trains_here) <= count_sidings(sidings, station, cars) <= space
    }

    siding = Siding { station: station.code, cars: group.cars }
    sidings.grow_by(min(Int(group.count), trains_here), siding)
  }

  sidings
}

pub spec fn fits_in(stabled: Stabled, siding: Siding) -> Bool {
  stabled.station == siding.station and stabled.train.cars <= siding.cars
}
