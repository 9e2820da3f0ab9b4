import ./railway
import ./samples { at, timetable_of, train }
import ./timetable { Train }

// The notices after the first, when the page's first train is late.
fn held_up(take page: Timetable, minutes: Size, from: Station, now: Minute = 0) -> List<Notice> {
  copy spread(edit page, late(0, minutes, from, :mishap(:goats)), now)[1..]
}

// The same, when an express that's due at Cedar at 09:20 is late there. A change at Cedar takes
// five minutes.
fn knock_ons(minutes: Size, others: List<Train>) -> List<Notice> {
  held_up(timetable_of([train(:express, [9_00, 0, 9_20, 0, 0, 0])] + others), minutes, 2)
}

fn late(train: TrainId, minutes: Size, from: Station, cause: Cause) -> Notice {
  Notice { train, delay: Delay { minutes, from }, cause }
}

test "a connection waits up to five minutes, for exactly the changing time" {
  branch: List<Train> = [train(:local, [0, 0, 9_27, 9_35, 0, 0])]
  expect knock_ons(2, branch) == []
  expect knock_ons(3, branch) == [late(1, 1, 2, :waiting_for(0))]
  expect knock_ons(7, branch) == [late(1, 5, 2, :waiting_for(0))]
  expect knock_ons(8, branch) == []
}

test "a train doesn't wait for passengers who couldn't use it, on either side of midnight" {
  (due, leaves, ends) = each((9_20, 9_25, 9_35), (23_57, 24_02, 24_12))
  feeder = train(:express, [due - 20, 0, due, 0, 0, 0])
  branch = train(:local, [0, 0, leaves, ends, 0, 0])
  expect held_up(timetable_of([feeder, branch]), 4, 2) == [late(1, 4, 2, :waiting_for(0))]

  starts_here = train(:express, [0, 0, due, 0, 0, ends])
  ends_here = train(:local, [0, due - 10, leaves, 0, 0, 0])
  a_minute_short = train(:local, [0, 0, leaves - 1, ends, 0, 0])
  expect held_up(timetable_of([starts_here, branch]), 4, 2) == []
  expect held_up(timetable_of([feeder, each(ends_here, a_minute_short)]), 4, 2) == []
}

test "a delay passes from train to train" {
  others: List<Train> = [
    train(:local, [9_03, 9_13, 9_23, 9_33, 0, 0]),
    train(:local, [0, 0, 0, 9_41, 9_50, 0]),
  ]
  expect knock_ons(9, others) == [late(1, 8, 2, :stuck_behind(0)), late(2, 4, 3, :waiting_for(1))]
}

test "a train in front isn't held up" {
  expect knock_ons(9, [train(:local, [8_59, 9_09, 9_19, 9_29, 0, 0])]) == []
}

fn with_changing_times(take page: Timetable, minutes: [Size; station_count]) -> Timetable {
  for station, change in minutes { page.stops[station].minutes_to_change = change }
  page
}

test "a local that's ahead all the way keeps its times, and a connection still waits" {
  page = timetable_of([
    train(:express, [7_53, 0, 0, 8_07, 0, 8_20]),
    train(:local, [7_50, 7_56, 8_04, 8_10, 0, 0]),
    train(:local, [0, 0, 0, 8_14, 8_22, 0]),
    train(:express, [0, 8_04, 0, 0, 8_20, 8_27]),
    train(:stopper, [7_52, 8_01, 8_12, 8_21, 8_32, 8_44]),
    train(:local, [0, 8_07, 0, 8_21, 0, 8_38]),
    train(:local, [0, 0, 0, 8_22, 8_30, 8_39]),
    train(:local, [8_16, 8_22, 8_30, 8_36, 8_44, 8_53]),
  ])

  // B has no notice. E waits for A, and F, which left Birch after E, catches up with it.
  expect held_up(with_changing_times(page, [3, 7, 7, 7, 7, 2]), 11, 0)
    == [late(4, 4, 3, :waiting_for(0)), late(5, 6, 3, :stuck_behind(4))]
}

test "a local that's in front isn't made late, and so holds up no other train" {
  page = timetable_of([
    train(:express, [7_46, 0, 7_57, 0, 0, 8_14]),
    train(:local, [7_43, 7_52, 7_58, 0, 0, 0]),
    train(:express, [0, 7_54, 0, 0, 8_07, 8_15]),
    train(:stopper, [7_38, 7_50, 7_59, 8_09, 8_18, 8_31]),
    train(:local, [0, 7_54, 0, 8_07, 0, 8_23]),
    train(:local, [0, 0, 8_06, 8_13, 8_19, 0]),
    train(:local, [0, 0, 8_15, 8_22, 8_28, 8_38]),
    train(:local, [8_03, 8_12, 8_18, 8_25, 8_31, 8_41]),
  ])
  expect held_up(with_changing_times(page, [7, 4, 7, 3, 5, 4]), 11, 0) == []
}

// An express from Ash to Cedar, and a local that's printed to leave three minutes after it.
fn express_and_local(express: [Int; 2], local: [Int; 3]) -> Timetable {
  timetable_of([
    train(:express, [express[0], 0, express[1], 0, 0, 0]),
    train(:local, [local[0], local[1], local[2], 0, 0, 0]),
  ])
}

test "a train that left after the late one follows it in, on either side of midnight" {
  page = each(
    express_and_local([9_00, 9_20], [9_03, 9_13, 9_23]),
    express_and_local([23_58, 24_18], [24_01, 24_11, 24_21]),
  )
  expect held_up(page, 9, 2) == [late(1, 8, 2, :stuck_behind(0))]
}

test "a train that gets away before the late one stays on time, on either side of midnight" {
  page = each(
    express_and_local([9_00, 9_20], [9_03, 9_13, 9_23]),
    express_and_local([23_50, 24_10], [23_53, 23_59, 24_13]),
  )
  expect held_up(page, 14, 0) == []
}

test "a train isn't stuck if the table doesn't show which is first" {
  left_together = train(:local, [9_00, 9_13, 9_23, 0, 0, 0])
  left_first = train(:local, [8_59, 9_13, 9_23, 0, 0, 0])
  shares_no_stop = train(:local, [0, 9_13, 9_23, 0, 0, 0])
  expect knock_ons(9, [each(left_together, left_first, shares_no_stop)]) == []
}

test "a train that left after the late one, and has since passed it, is in front" {
  page = timetable_of([
    train(:stopper, [9_00, 9_13, 0, 9_30, 0, 0]),
    train(:express, [9_05, 0, 9_17, 9_32, 0, 0]),
  ])
  expect held_up(page, 5, 1) == []

  // If the two leave in the same minute, their last shared stop decides.
  expect held_up(page, 4, 1) == [late(1, 4, 3, :stuck_behind(0))]
}

test "a faster train that left after the late one is held, unless it's due in first" {
  stopper = train(:stopper, [9_00, 9_13, 9_26, 0, 0, 0])
  due_first = timetable_of([stopper, train(:express, [9_10, 0, 9_24, 0, 0, 0])])
  expect held_up(due_first, 5, each(0, 2)) == []

  due_after = timetable_of([stopper, train(:express, [9_10, 0, 9_27, 0, 0, 0])])
  expect held_up(due_after, 5, each(0, 2)) == [late(1, 6, 2, :stuck_behind(0))]
}

test "once a train has called at a station, it's too late to hold it there" {
  page = timetable_of([
    train(:stopper, [9_00, 9_13, 9_26, 0, 0, 0]),
    train(:express, [9_10, 0, 9_27, 0, 0, 0]),
  ])
  expect held_up(page, 5, 2, now: at(9_26)) == [late(1, 6, 2, :stuck_behind(0))]
  expect held_up(page, 5, 2, now: at(9_27)) == []
}

test "an express that's in before a stopper is due keeps its times, and those behind are held" {
  page = timetable_of([
    train(:stopper, [23_45, 23_54, 24_07, 24_16, 24_25, 24_36]),
    train(:express, [23_56, 0, 24_08, 0, 0, 24_22]),
    train(:local, [0, 23_59, 0, 24_15, 24_21, 0]),
    train(:local, [23_56, 24_02, 24_12, 24_18, 0, 0]),
    train(:local, [0, 0, 24_12, 24_18, 24_24, 0]),
    train(:local, [0, 0, 24_18, 24_24, 24_30, 24_38]),
    train(:express, [0, 24_10, 0, 0, 24_26, 24_32]),
    train(:local, [24_14, 24_20, 24_30, 24_36, 24_42, 24_50]),
  ])

  // B and G are printed at the last station before A. F and H are printed after it.
  expect held_up(with_changing_times(page, [2, 7, 2, 6, 6, 3]), 13, 5, now: at(23_34))
    == [late(5, 13, 5, :stuck_behind(0)), late(7, 3, 5, :stuck_behind(5))]
}

// The notices for an express from Ash to Cedar, when a stopper is six minutes late from Birch.
fn after_a_stopper(stopper: [Int; 3], express: [Int; 2]) -> List<Notice> {
  page = timetable_of([
    train(:stopper, [stopper[0], stopper[1], stopper[2], 0, 0, 0]),
    train(:express, [express[0], 0, express[1], 0, 0, 0]),
  ])
  held_up(page, 6, 1)
}

test "a train that's printed to call before the late one passes it, on either side of midnight" {
  expect after_a_stopper([9_00, 9_12, 9_24], [9_08, 9_23]) == []
  expect after_a_stopper([23_38, 23_50, 24_02], [23_45, 23_59]) == []
}

test "a train that's printed to call in the same minute as the late one, or after it, is held" {
  expect after_a_stopper([9_00, 9_12, 9_24], [9_08, 9_24]) == [late(1, 8, 2, :stuck_behind(0))]
  expect after_a_stopper([23_35, 23_47, 23_59], [23_46, 24_01]) == [late(1, 6, 2, :stuck_behind(0))]
}

test "a train that catches up is held, even if the late one has held another" {
  page = timetable_of([
    train(:express, [9_00, 0, 9_20, 0, 0, 9_45]),
    train(:local, [0, 0, 9_30, 9_38, 0, 0]),
    train(:express, [9_10, 0, 0, 0, 0, 9_50]),
  ])
  expect held_up(page, 9, 2) == [late(1, 4, 2, :waiting_for(0)), late(2, 6, 5, :stuck_behind(0))]
}

test "a train that's behind two late ones follows the later" {
  page = timetable_of([
    train(:stopper, [9_00, 0, 9_20, 0, 0, 9_55]),
    train(:express, [9_05, 0, 9_25, 0, 0, 9_52]),
    train(:express, [9_15, 0, 0, 0, 0, 9_56]),
  ])
  expect held_up(page, 9, 2) == [late(1, 6, 2, :stuck_behind(0)), late(2, 10, 5, :stuck_behind(0))]
}

test "a train that's printed to pass one late train is still held by another" {
  page = timetable_of([
    train(:stopper, [9_00, 0, 9_20, 0, 0, 9_55]),
    train(:express, [9_05, 0, 9_25, 0, 0, 9_45]),
    train(:express, [9_15, 0, 0, 0, 0, 9_50]),
  ])
  expect held_up(page, 9, 2) == [late(1, 6, 2, :stuck_behind(0)), late(2, 3, 5, :stuck_behind(1))]
}

test "two trains that are stuck at one station queue up, whichever column each is in" {
  local = train(:local, [23_24, 23_34, 23_43, 23_53, 0, 0])
  express = train(:express, [23_30, 0, 23_48, 0, 0, 24_06])
  stopper = train(:stopper, [23_23, 23_36, 23_48, 24_01, 24_10, 24_21])
  expect held_up(timetable_of([local, stopper, express]), 13, 2)
    == [late(1, 10, 2, :stuck_behind(0)), late(2, 12, 2, :stuck_behind(1))]
  expect held_up(timetable_of([local, express, stopper]), 13, 2)
    == [late(2, 10, 2, :stuck_behind(0)), late(1, 12, 2, :stuck_behind(2))]
}

test "of two trains that are stuck at one station, one that's printed to pass the other doesn't queue" {
  local = train(:local, [23_24, 23_34, 23_43, 23_53, 0, 0])
  express = train(:express, [23_30, 0, 23_45, 0, 0, 24_03])
  stopper = train(:stopper, [23_23, 23_36, 23_48, 24_01, 24_10, 24_21])
  expect held_up(timetable_of([local, stopper, express]), 13, 2)
    == [late(1, 10, 2, :stuck_behind(0)), late(2, 13, 2, :stuck_behind(0))]
  expect held_up(timetable_of([local, express, stopper]), 13, 2)
    == [late(1, 13, 2, :stuck_behind(0)), late(2, 10, 2, :stuck_behind(0))]
}

fn invented(edit rng: Rng, opens: Minute, has_relays: Bool) -> Timetable {
  if has_relays { railway.invent_relays(edit rng, opens) } else { railway.invent(edit rng, opens) }
}

test "a mishap changes only what its notices say, and never the past" (seed: u32) {
  var rng = random.new(seed)
  var page = invented(edit rng, 450, has_relays: each(false, true))
  for now in 450..600 by 15 {
    mishap = random_mishap(edit rng, page, now) else continue
    var expected = copy page
    for notice in spread(edit page, mishap, now) {
      expect expected.trains[notice.train].delay is none and notice.delay.minutes > 0
      expect page.trains[notice.train].printed[notice.delay.from] is some(due) and due > now
      expected.trains[notice.train].delay = notice.delay
    }

    expect page == expected
  }
}

// Whether a train that's still to call here on time is behind a late one, and catches up with it.
fn catches_up(train: Train, ahead: Train, station: Station, now: Minute) -> Bool {
  due = train.time_at(station) else return false
  arrives = ahead.time_at(station) else return false
  train.minutes_late(station) == 0
    and ahead.minutes_late(station) > 0
    and train.follows(ahead, station)
    and now < due < arrives + 2
}

test "no train is left catching up with a late one, unless the mishap has delayed three" (
  seed: u32,
) {
  var rng = random.new(seed)
  (opens, has_relays) = (at(each(7_30, 23_30)), each(false, true))
  for now in opens..opens + 60 by 3 {
    var page = invented(edit rng, opens, has_relays)
    notices = spread(edit page, random_mishap(edit rng, page, now) else continue, now)
    expect notices.size <= 3
    if notices.size == 3 { continue }

    for notice in notices {
      for station in 0..station_count {
        ahead = page.trains[notice.train]
        expect page.trains.filter(train => catches_up(train, ahead, station, now)) == []
      }
    }
  }
}

// A train that's held for the other's passengers is late because of it, so it can't hold it in
// turn.
test "of two trains that a mishap holds at one station, the one behind is two minutes behind" (
  seed: u32,
) {
  var rng = random.new(seed)
  (opens, has_relays) = (at(each(7_30, 23_30)), each(false, true))
  for _ in 0..100 {
    var page = invented(edit rng, opens, has_relays)
    notices = spread(edit page, random_mishap(edit rng, page, opens) else continue, opens)
    for held in notices[1..] {
      (train, station) = (page.trains[held.train], held.delay.from)
      for other in notices {
        if other.delay.from != station or other.cause == :waiting_for(held.train) { continue }

        ahead = page.trains[other.train]
        if train.follows(ahead, station)
            and train.time_at(station) is some(calls)
            and ahead.time_at(station) is some(theirs) {
          expect calls >= theirs + 2
        }
      }
    }
  }
}
