// Things that go wrong on the line, and how one late train holds up another.
import random { Rng }
import ./clock { Minute }
import ./timetable { Delay, Station, Timetable, TrainId, is_behind, station_count }

pub table Mishap | story: Str {
  goats          | "goats on the line"
  swan           | "a swan in the signal box"
  leaves         | "the wrong sort of leaves"
  hay            | "a hay cart on the crossing"
  tuba           | "a tuba wedged in the doors"
  bees           | "bees in the driver's cab"
  points         | "sticking points"
  cheese         | "a runaway cheese"
  wedding        | "a wedding party on the platform"
}

pub type Cause = mishap(Mishap) | waiting_for(TrainId) | stuck_behind(TrainId)

pub data Notice { train: TrainId, delay: Delay, cause: Cause }

// Whether the table bears a notice out: the train has that delay, for the reason that's given.
pub spec fn agrees_with(notice: Notice, timetable: Timetable) -> Bool {
  timetable.trains.get(notice.train) is some(train)
    and train.delay == notice.delay
    and has_true_cause(notice, timetable)
}

spec fn has_true_cause(notice: Notice, timetable: Timetable) -> Bool {
  (station, minutes) = (notice.delay.from, notice.delay.minutes)
  match notice.cause {
    :mishap(_) => true
    :waiting_for(feeder) => {
      minutes > 0 and minutes == minutes_waiting(timetable, notice.train, feeder, station)
    }
    :stuck_behind(ahead) => {
      minutes > 0 and minutes == minutes_stuck(timetable, notice.train, ahead, station)
    }
  }
}

// Whether a notice says that its train is stuck behind one that it's printed to get there before.
pub spec fn blames_a_later_train(notice: Notice, timetable: Timetable) -> Bool {
  notice.cause is :stuck_behind(ahead)
    and timetable.trains.get(notice.train)?.printed[notice.delay.from] is some(due)
    and timetable.trains.get(ahead)?.printed[notice.delay.from] is some(ahead_due)
    and due < ahead_due
}

// How late a train is made by waiting here for the passengers of a late one, or 0 if it doesn't
// wait. It keeps a connection that works as printed, for five minutes at most, and leaves as soon
// as they've had the full changing time.
spec fn minutes_waiting(timetable: Timetable, id: Int, feeder_id: Int, station: Station) -> Int {
  train = timetable.trains.get(id) else return 0
  feeder = timetable.trains.get(feeder_id) else return 0
  due = train.printed[station] else return 0
  feeder_due = feeder.printed[station] else return 0
  delay = feeder.delay else return 0
  change = timetable.stops[station].minutes_to_change

  is_a_connection = feeder_due + change <= due
    and (any before in 0..station { feeder.printed[before] is not none })
    and (any after in station + 1..station_count { train.printed[after] is not none })
  leaves = feeder_due + delay.minutes + change
  if is_a_connection and delay.from <= station and due < leaves <= due + 5 {
    leaves - due
  } else {
    0
  }
}

// How late a train is made by catching up with a late one on the way in, or 0 if it doesn't. It has
// to be behind that train, and then it calls two minutes after it.
spec fn minutes_stuck(timetable: Timetable, id: Int, ahead_id: Int, station: Station) -> Int {
  train = timetable.trains.get(id) else return 0
  ahead = timetable.trains.get(ahead_id) else return 0
  due = train.printed[station] else return 0
  ahead_due = ahead.printed[station] else return 0
  delay = ahead.delay else return 0

  calls = ahead_due + delay.minutes + 2
  if is_behind(train, ahead, station) and delay.from <= station and due < calls {
    calls - due
  } else {
    0
  }
}

// Whether this train is on time, is still to call at this station, and ought to be held there. It
// may be stuck behind any of the trains in the notices, but waits only for the newest.
spec fn should_be_held(
  timetable: Timetable,
  id: Int,
  station: Station,
  notices: [Notice],
  now: Minute,
) -> Bool {
  can_be_delayed(timetable, id, station, now)
    and notices.last() is some(newest)
    and (minutes_waiting(timetable, id, newest.train, station) > 0
      or any late in notices { minutes_stuck(timetable, id, late.train, station) > 0 })
}

// Whether none of the late trains would hold this one for longer than its notice says.
spec fn is_longest(held: Notice, notices: [Notice], timetable: Timetable) -> Bool {
  (id, station, minutes) = (held.train, held.delay.from, held.delay.minutes)
  notices.last() is some(newest)
    and minutes >= minutes_waiting(timetable, id, newest.train, station)
    and every late in notices { minutes >= minutes_stuck(timetable, id, late.train, station) }
}

// A train is delayed only once, and never at a call that it has already made.
pub spec fn can_be_delayed(timetable: Timetable, id: Int, station: Station, now: Minute) -> Bool {
  timetable.trains.get(id) is some(train)
    and train.delay is none
    and train.printed[station] is some(due)
    and due > now
}

// Whether the mishap in these notices has held every train that it should have, or else three.
pub spec fn has_run_its_course(notices: [Notice], timetable: Timetable, now: Minute) -> Bool {
  notices.size == 3 or holds_none_before(station_count, notices, timetable, now)
}

spec fn holds_none_before(end: Int, notices: [Notice], timetable: Timetable, now: Minute) -> Bool {
  every station: Station, id: Int {
    if station < end { not should_be_held(timetable, id, station, notices, now) }
  }
}

// Whether this is a mishap that could happen now.
pub spec fn can_strike(mishap: Notice, timetable: Timetable, now: Minute) -> Bool {
  mishap.cause is :mishap(_) and can_be_delayed(timetable, mishap.train, mishap.delay.from, now)
}

spec fn differs_only_by(notices: [Notice], before: Timetable, after: Timetable) -> Bool {
  after.stops == before.stops
    and after.trains.size == before.trains.size
    and every id, train in before.trains {
      after.trains[id].service == train.service
        and after.trains[id].printed == train.printed
        and (after.trains[id].delay == train.delay or any notice in notices { notice.train == id })
    }
}

// A train will wait this long for the passengers of a late one.
const longest_wait = 5

// The minutes between a train and one that's stuck behind it.
const headway = 2

// One mishap delays no more trains than this, so that its notices fit on the screen.
pub const max_notices = 3

// Delays a train, and then each that it holds up in turn. Returns a notice for each.
pub fn spread(edit timetable: Timetable, first: Notice, now: Minute) -> List<Notice> {
  proved require can_strike(first, timetable, now)
  claim every notice in result { agrees_with(notice, timetable) }
  claim 1 <= result.size <= 3 and result[0] == first
  claim has_run_its_course(result, timetable, now)

  // The past is never rewritten, and nothing changes without a notice.
  claim every notice in result {
    can_be_delayed(old timetable, notice.train, notice.delay.from, now)
  }

  claim differs_only_by(result, old timetable, timetable)

  var notices = List<Notice>(), next: Notice? = first
  while next is some(notice) and notices.size < max_notices {
    invariant every earlier in notices {
      agrees_with(earlier, timetable)
        and can_be_delayed(old timetable, earlier.train, earlier.delay.from, now)
        and earlier.delay.from <= notices[notices.size - 1].delay.from
    }

    invariant if next is some(coming) {
      has_true_cause(coming, timetable)
        and can_be_delayed(timetable, coming.train, coming.delay.from, now)
        and if notices.last() is some(newest) { newest.delay.from <= coming.delay.from }
    }

    invariant if notices.is_empty() { next == first } else { notices[0] == first }
    invariant differs_only_by(notices, old timetable, timetable)
    invariant holds_none_before(next?.delay.from else station_count, notices, timetable, now)

    timetable.trains[notice.train].delay = notice.delay
    notices.push(notice)
    next = knock_on(timetable, notices, now)
  }

  notices
}

// The first train down the line that was on time and that these late ones hold up.
fn knock_on(timetable: Timetable, notices: [Notice], now: Minute) -> Notice? {
  proved require not notices.is_empty()
  proved require every late in notices {
    agrees_with(late, timetable) and late.delay.from <= notices[notices.size - 1].delay.from
  }

  proved require holds_none_before(notices[notices.size - 1].delay.from, notices, timetable, now)
  claim holds_none_before(result?.delay.from else station_count, notices, timetable, now)
  claim if result is some(found) {
    has_true_cause(found, timetable)
      and can_be_delayed(timetable, found.train, found.delay.from, now)
      and notices[notices.size - 1].delay.from <= found.delay.from
  }

  claim if result is some(found) { is_longest(found, notices, timetable) }

  for station in notices[notices.size - 1].delay.from..station_count {
    invariant holds_none_before(station, notices, timetable, now)

    var held = List<Notice>()
    for id in 0..timetable.trains.size {
      invariant every found in held {
        found.delay.from == station
          and has_true_cause(found, timetable)
          and can_be_delayed(timetable, found.train, station, now)
          and is_longest(found, notices, timetable)
      }

      invariant if held.is_empty() {
        every passed in 0..id { not should_be_held(timetable, passed, station, notices, now) }
      }

      if hold(timetable, id, notices, station, now) is some(notice) { held.push(notice) }
    }

    // A train is delayed only once, so one that may yet be stuck behind another comes after it.
    // Three that each run into the next have no front, and then the leftmost goes first.
    front = held.find_where(notice => not held.any(other => runs_into(timetable, notice, other)))
    if not held.is_empty() { return held[front else 0] }
  }

  none
}

// Whether the first of two trains that are held at one station would catch up with the other.
fn runs_into(timetable: Timetable, held: Notice, other: Notice) -> Bool {
  (train, ahead, station) =
    (timetable.trains[held.train], timetable.trains[other.train], held.delay.from)
  train.follows(ahead, station)
    and train.printed[station] is some(due)
    and ahead.printed[station] is some(ahead_due)
    and due + held.delay.minutes < ahead_due + other.delay.minutes + headway
}

// The notice for this train, if the late ones hold it here. It may wait for the newest of them, or
// be stuck behind any. If several hold it, the longest delay counts.
fn hold(
  timetable: Timetable,
  id: TrainId,
  notices: [Notice],
  station: Station,
  now: Minute,
) -> Notice? {
  proved require id < timetable.trains.size, not notices.is_empty()
  proved require every late in notices {
    agrees_with(late, timetable) and late.delay.from <= station
  }

  claim (result is not none) == should_be_held(timetable, id, station, notices, now)
  claim if result is some(found) {
    found.train == id
      and found.delay.from == station
      and has_true_cause(found, timetable)
      and is_longest(found, notices, timetable)
  }

  train = timetable.trains[id]
  due = try train.printed[station]
  if train.delay is not none or due <= now { return none }

  newest = notices[notices.size - 1]
  var longest = waiting(timetable, id, newest, station)
  for at, late in notices {
    invariant (longest?.delay.minutes else 0)
      >= minutes_waiting(timetable, id, newest.train, station)
    invariant every tried in 0..at {
      (longest?.delay.minutes else 0) >= minutes_stuck(timetable, id, notices[tried].train, station)
    }

    held = stuck(timetable, id, late, station) else continue
    if held.delay.minutes > (longest?.delay.minutes else 0) { longest = held }
  }

  longest
}

// The notice for this train, if it waits here for the passengers of the late one.
fn waiting(timetable: Timetable, id: TrainId, late: Notice, station: Station) -> Notice? {
  proved require agrees_with(late, timetable), late.delay.from <= station
  claim (result?.delay.minutes else 0) == minutes_waiting(timetable, id, late.train, station)

  (train, feeder) = (timetable.trains[id], timetable.trains[late.train])
  spare = (try train.printed[station])
    - (try feeder.printed[station])
    - timetable.stops[station].minutes_to_change
  was_a_connection = feeder.calls_before(station) and train.calls_after(station) and spare >= 0
  wait = late.delay.minutes - spare
  if not (was_a_connection and 0 < wait <= longest_wait) { return none }

  Notice {
    train: id,
    delay: Delay { minutes: wait, from: station },
    cause: :waiting_for(late.train),
  }
}

// The notice for this train, if it catches up with the late one on the way in, and can't get past.
fn stuck(timetable: Timetable, id: TrainId, late: Notice, station: Station) -> Notice? {
  proved require agrees_with(late, timetable), late.delay.from <= station
  claim (result?.delay.minutes else 0) == minutes_stuck(timetable, id, late.train, station)

  (train, ahead) = (timetable.trains[id], timetable.trains[late.train])
  minutes = (try ahead.time_at(station)) + headway - (try train.printed[station])
  if minutes <= 0 or not train.follows(ahead, station) { return none }

  Notice { train: id, delay: Delay { minutes, from: station }, cause: :stuck_behind(late.train) }
}

// Picks a mishap for a train that's on time, at a call that's still to come. Returns none if
// there's no such call.
pub fn random_mishap(edit rng: Rng, timetable: Timetable, now: Minute) -> Notice? {
  claim if result is some(mishap) { can_strike(mishap, timetable, now) }

  var calls = List<(TrainId, Station)>()
  for id, train in timetable.trains {
    invariant every call in calls { can_be_delayed(timetable, call.0, call.1, now) }

    for station, printed in train.printed {
      if train.delay is none and printed is some(due) and due > now { calls.push((id, station)) }
    }
  }

  (train, from) = try rng.choice(calls)
  mishap = Mishap.all[rng.below(Mishap.all.size)]
  Notice { train, delay: Delay { minutes: rng.between(4, 14), from }, cause: :mishap(mishap) }
}

// The mishap that starts every drill.
pub fn goats(timetable: Timetable) -> Notice {
  train = timetable.trains.find_where(
    train => train.service is :express and train.printed[0] is not none
  ) else panic("an invented timetable has an express from the top of the line")
  Notice { train, delay: Delay { minutes: 11, from: 0 }, cause: :mishap(:goats) }
}
