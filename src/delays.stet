// Things that go wrong on the line, and how one late train holds up another.
import random { Rng }
import ./clock { Minute }
import ./timetable { Delay, Station, Timetable, TrainId, is_behind, station_count }

pub table Mishap | story: Str {
  goats          | "goats on the line"
  swan           | "a swan in the signal box"
  leaves         | "the wrong sort of leaves"
  hay            | "a hay cart on the crossing"
  tuba           | "a tuba wedged in the doors"
  bees           | "bees in the driver's cab"
  points         | "sticking points"
  cheese         | "a runaway cheese"
  wedding        | "a wedding party on the platform"
}

pub type Cause = mishap(Mishap) | waiting_for(TrainId) | stuck_behind(TrainId)

pub data Notice { train: TrainId, delay: Delay, cause: Cause }

// Whether the table bears a notice out. The train has that delay, and if it's said to be stuck,
// it's behind a late train, and really calls two minutes after it.
pub spec fn agrees_with(notice: Notice, timetable: Timetable) -> Bool {
  train = timetable.trains.get(notice.train) else return false
  if train.delay != notice.delay { return false }
  :stuck_behind(id) = notice.cause else return true

  station = notice.delay.from
  ahead = timetable.trains.get(id) else return false
  due = train.printed[station] else return false
  ahead_due = ahead.printed[station] else return false
  is_behind(train, ahead, station)
    and ahead.delay is some(delay)
    and delay.from <= station
    and due + notice.delay.minutes == ahead_due + delay.minutes + 2
}

// A train will wait this long for the passengers of a late one.
const longest_wait = 5

// The minutes between a train and one that's stuck behind it.
const headway = 2

// One mishap delays no more trains than this, so that its notices fit on the screen.
pub const max_notices = 3

// Delays a train, and then each that it holds up in turn. Returns a notice for each.
pub fn spread(edit timetable: Timetable, first: Notice) -> List<Notice> {
  proved require first.cause is :mishap(_)
  claim every notice in result { agrees_with(notice, timetable) }

  var notices = List<Notice>(), next: Notice? = first
  while next is some(notice) and notices.size < max_notices {
    timetable.trains[notice.train].delay = notice.delay
    notices.push(notice)
    next = knock_on(timetable, notice)
  }

  notices
}

// The first train that was on time and that this late one holds up.
fn knock_on(timetable: Timetable, late: Notice) -> Notice? {
  for station in late.delay.from..station_count {
    was_due = timetable.trains[late.train].printed[station] else continue
    arrives = was_due + late.delay.minutes
    change = timetable.stops[station].minutes_to_change
    brings_passengers =
      timetable.trains[late.train].printed[..station].any(time => time is not none)

    for id, train in timetable.trains {
      due = train.printed[station] else continue
      if train.delay is not none or due <= was_due { continue }

      was_a_connection =
        brings_passengers and train.calls_after(station) and due >= was_due + change
      wait = arrives + change - due
      if was_a_connection and 0 < wait <= longest_wait {
        delay = Delay { minutes: wait, from: station }
        return Notice { train: id, delay, cause: :waiting_for(late.train) }
      }

      // It can't get past on the way in. One that starts here leaves first, and is missed.
      if train.follows(timetable.trains[late.train], station) and due < arrives + headway {
        delay = Delay { minutes: arrives + headway - due, from: station }
        return Notice { train: id, delay, cause: :stuck_behind(late.train) }
      }
    }
  }

  none
}

// Picks a mishap for a train that's on time, at a call that's still to come. Returns none if
// there's no such call.
pub fn random_mishap(edit rng: Rng, timetable: Timetable, now: Minute) -> Notice? {
  var calls = List<(TrainId, Station)>()
  for id, train in timetable.trains {
    for station, printed in train.printed {
      if train.delay is none and printed is some(due) and due > now { calls.push((id, station)) }
    }
  }

  (train, from) = try rng.choice(calls)
  mishap = Mishap.all[rng.below(Mishap.all.size)]
  Notice { train, delay: Delay { minutes: rng.between(4, 14), from }, cause: :mishap(mishap) }
}

// The mishap that starts every drill.
pub fn goats(timetable: Timetable) -> Notice {
  train = timetable.trains.find_where(
    train => train.service is :express and train.printed[0] is not none
  ) else panic("an invented timetable has an express from the top of the line")
  Notice { train, delay: Delay { minutes: 11, from: 0 }, cause: :mishap(:goats) }
}
