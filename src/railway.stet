// Invents timetables for the valley line.
import random { Rng }
import ./clock { Minute }
import ./timetable { Service, Station, Stop, Timetable, Train, station_count }

// A station is typed by its initial, so that has to differ from the others, the trains' letters and
// q.
const station_names: [Str; station_count] = [
  "Pimlow",
  "Marl Cross",
  "Thistle Jn",
  "Oxcombe",
  "Nether Sop",
  "Wend Quay",
]

const every_station: List<Station> = [0, 1, 2, 3, 4, 5]

// How many minutes slower than a local it is between two neighboring stations.
table slowness(service: Service) -> Int {
  :express => -2
  :local   => 0
  :stopper => 3
}

// `hops` has a local's minutes from each station to the next.
type Line { stops: [Stop; station_count], hops: List<Int> }

// Returns eight trains, all on time, of which the first leaves soon after `opens`. The last calls
// everywhere, so a traveler who comes in the first half hour can get anywhere.
pub fn invent(edit rng: Rng, opens: Minute) -> Timetable {
  claim every train in result.trains {
    train.delay is none and if train.printed[0] is some(leaves) { leaves > opens }
  }

  line = random_line(edit rng)

  junction = rng.between(2, 3)
  stopper = line.train(:stopper, every_station, opens + rng.between(6, 16))
  express = line.train(:express, [0, junction, 5], opens + rng.between(12, 22))
  feeder = line.train(:local, every_station[..rng.between(3, 4)], opens + rng.between(8, 28))
  last = line.train(:local, every_station, opens + rng.between(36, 42))

  var trains: List<Train> = [stopper, express, feeder, last]
  trains.push(line.connection(:local, every_station[junction..5], express, rng.between(0, 4)))
  trains.push(line.connection(:local, every_station[junction..], express, rng.between(8, 14)))
  trains.push(line.connection(:express, [rng.between(1, 2), 4, 5], feeder, rng.between(-2, 3)))
  trains.push(line.connection(:local, [1, 3, rng.between(4, 5)], stopper, rng.between(-2, 3)))
  line.timetable(trains)
}

// The same, but six of the trains are in two relays of three, so that many trips need two changes.
pub fn invent_relays(edit rng: Rng, opens: Minute) -> Timetable {
  line = random_line(edit rng)

  stopper = line.train(:stopper, every_station, opens + rng.between(6, 16))
  feeder = line.train(:local, every_station[..3], opens + rng.between(10, 22))
  express = line.train(:express, [0, 2], opens + rng.between(14, 26))
  last = line.train(:local, every_station, opens + rng.between(36, 42))
  upper_link = line.connection(:express, [1, 3], feeder, rng.between(-1, 3))
  lower_link = line.connection(:local, [2, 3, 4], express, rng.between(0, 4))

  var trains: List<Train> = [stopper, feeder, express, last, upper_link, lower_link]
  trains.push(line.connection(:local, [3, 4, 5], upper_link, rng.between(-1, 3)))
  trains.push(line.connection(:express, [rng.between(3, 4), 5], lower_link, rng.between(-1, 3)))
  line.timetable(trains)
}

// The columns go in the order that the trains pass the middle of the line.
fn Line.timetable(self, take trains: List<Train>) -> Timetable {
  trains.sort_by(train => @passes(train, 2))
  Timetable { stops: @stops, trains }
}

fn random_line(edit rng: Rng) -> Line {
  var stops = [Stop { name: "", minutes_to_change: 0 }; station_count]
  for station, name in station_names {
    stops[station] = Stop { name, minutes_to_change: rng.between(2, 7) }
  }

  Line { stops, hops: List.filled_by(station_count - 1, _ => rng.between(6, 10)) }
}

// The minutes from the top of the line to this station.
fn Line.running_time(self, service: Service, station: Station) -> Int {
  @hops[..station].sum(hop => hop + slowness(service))
}

fn Line.train(self, service: Service, calls: [Station], leaves: Minute) -> Train {
  claim result.delay is none
  claim if result.printed[0] is some(time) {
    calls.has(0) and if calls[0] == 0 { time == leaves }
  }

  var printed: [Minute?; station_count] = [none; station_count]
  for station in calls {
    printed[station] = leaves + @running_time(service, station) - @running_time(service, calls[0])
  }

  Train { service, printed }
}

// A train that's timed to leave `to_spare` minutes after the feeder's passengers could reach it.
fn Line.connection(
  self,
  service: Service,
  calls: [Station],
  feeder: Train,
  to_spare: Int,
) -> Train {
  arrives = feeder.printed[calls[0]] else panic("a feeder calls where its connection starts")
  @train(service, calls, arrives + @stops[calls[0]].minutes_to_change + to_spare)
}

// When the train passes this station, or would if it ran that far.
fn Line.passes(self, train: Train, station: Station) -> Minute {
  for first in every_station {
    leaves = train.printed[first] else continue
    return leaves + @running_time(train.service, station) - @running_time(train.service, first)
  }

  panic("every train calls somewhere")
}
