// One page of a timetable, with its delays. Every train on the page runs the same way along the
// line, so stations are numbered in the order that trains reach them.
import ./clock { Minute }

pub const station_count = 6

// A row of the page.
pub type Station = Int where 0 <= it < station_count

// A column of the page.
pub type TrainId = Size

pub data Stop { name: Text, minutes_to_change: Size }

// The train is late by `minutes` at the station `from`, and at every one after it.
pub data Delay { minutes: Size, from: Station }

pub table Service | title: Str {
  express         | "Express"
  stopper         | "Stopper"
  local           | "Local"
}

// A train arrives and leaves in the same minute. `printed` is none where it doesn't stop.
pub data Train { service: Service, printed: [Minute?; station_count], delay: Delay? = none }

pub data Timetable { stops: [Stop; station_count], trains: List<Train> }

// Whether the train really calls at this station at this minute.
pub spec fn calls_at(train: Train, station: Station, at: Int) -> Bool {
  printed = train.printed[station] else return false
  if train.delay is some(delay) and delay.from <= station {
    at == printed + delay.minutes
  } else {
    at == printed
  }
}

// Whether `train` really leaves the station `here` before `other` leaves the station `there`.
spec fn leaves_first(train: Train, here: Station, other: Train, there: Station) -> Bool {
  mine = train.printed[here] else return false
  theirs = other.printed[there] else return false
  mine + train.minutes_late(here) < theirs + other.minutes_late(there)
}

// On the way into this station, a train is in front if it leaves its previous stop before the other
// has left that stop, or one higher up the line.
pub spec fn is_in_front(train: Train, other: Train, station: Station) -> Bool {
  any previous in 0..station {
    (every between in previous + 1..station { train.printed[between] is none })
      and (any higher in 0..=previous { leaves_first(train, previous, other, higher) })
  }
}

// Whether `train` is printed to call at this station before `other`, with no delay added.
spec fn is_printed_first(train: Train, other: Train, station: Station) -> Bool {
  mine = train.printed[station] else return false
  theirs = other.printed[station] else return false
  mine < theirs
}

// A train that's neither in front nor printed first is behind if it left their last shared stop
// after the other did.
pub spec fn is_behind(train: Train, other: Train, station: Station) -> Bool {
  not is_in_front(train, other, station)
    and not is_printed_first(train, other, station)
    and any last_shared in 0..station {
      leaves_first(other, last_shared, train, last_shared)
        and every between in last_shared + 1..station {
          train.printed[between] is none or other.printed[between] is none
        }
    }
}

pub fn Train.minutes_late(self, station: Station) -> Size {
  if @delay is some(delay) and station >= delay.from { delay.minutes } else { 0 }
}

// When the train really calls at this station, or none if it doesn't stop there.
pub fn Train.time_at(self, station: Station) -> Minute? {
  claim every at: Int { calls_at(self, station, at) == (result == at) }

  (try @printed[station]) + @minutes_late(station)
}

pub fn Train.calls_before(self, station: Station) -> Bool {
  @printed[..station].any(time => time is not none)
}

pub fn Train.calls_after(self, station: Station) -> Bool {
  @printed[station + 1..].any(time => time is not none)
}

// Whether the table shows that this train is behind the other on the way into a station.
pub fn Train.follows(self, other: Train, station: Station) -> Bool {
  claim result == is_behind(self, other, station)

  // The table doesn't show where one train passes another, so one that's printed first gets past.
  if @printed[station] is some(due)
      and other.printed[station] is some(other_due)
      and due < other_due {
    return false
  }

  previous = @printed[..station].find_last_where(time => time is not none) else return false
  leaves = @time_at(previous) else panic("it stops there")
  for stop in 0..=previous {
    if other.time_at(stop) is some(theirs) and leaves < theirs { return false }
  }

  for stop in reverse 0..=previous {
    if @time_at(stop) is some(mine) and other.time_at(stop) is some(theirs) { return mine > theirs }
  }

  false
}

// Trains are known by letters, from A.
pub fn letter(train: TrainId) -> Char { Char(u8(Int('A') + train)) }

pub fn Timetable.train_with_letter(self, typed: Char) -> TrainId? {
  for train in 0..@trains.size {
    if letter(train).lower_ascii() == typed.lower_ascii() { return train }
  }

  none
}

// Stations are known by their initials.
pub fn Timetable.initial(self, station: Station) -> Char { Char(@name(station)[0]) }

pub fn Timetable.station_with_initial(self, typed: Char) -> Station? {
  for station in 0..station_count {
    if @initial(station).lower_ascii() == typed.lower_ascii() { return station }
  }

  none
}

pub fn Timetable.name(self, station: Station) -> Str { @stops[station].name }
