import ./railway
import ./samples { timetable_of, train }
import ./timetable { Train }

// The notices after the first, when an express that's due at Cedar at 09:20 is late there. A change
// at Cedar takes five minutes.
fn knock_ons(minutes: Size, others: List<Train>) -> List<Notice> {
  var page = timetable_of([train(:express, [9_00, 0, 9_20, 0, 0, 0])] + others)
  first = Notice { train: 0, delay: Delay { minutes, from: 2 }, cause: :mishap(:goats) }
  copy spread(edit page, first)[1..]
}

fn late(train: TrainId, minutes: Size, from: Station, cause: Cause) -> Notice {
  Notice { train, delay: Delay { minutes, from }, cause }
}

test "a connection waits up to five minutes, for exactly the changing time" {
  branch: List<Train> = [train(:local, [0, 0, 9_27, 9_35, 0, 0])]
  expect knock_ons(2, branch) == []
  expect knock_ons(3, branch) == [late(1, 1, 2, :waiting_for(0))]
  expect knock_ons(7, branch) == [late(1, 5, 2, :waiting_for(0))]
  expect knock_ons(8, branch) == []
}

test "a delay passes from train to train" {
  others: List<Train> = [
    train(:local, [9_03, 9_13, 9_23, 9_33, 0, 0]),
    train(:local, [0, 0, 0, 9_41, 9_50, 0]),
  ]
  expect knock_ons(9, others) == [late(1, 8, 2, :stuck_behind(0)), late(2, 4, 3, :waiting_for(1))]
}

test "a train in front isn't held up" {
  expect knock_ons(9, [train(:local, [8_59, 9_09, 9_19, 9_29, 0, 0])]) == []
}

test "a mishap changes only what its notices say, and never the past" (seed: u32) {
  var rng = random.new(seed)
  var page = railway.invent(edit rng, 450)
  for now in 450..600 by 15 {
    mishap = random_mishap(edit rng, page, now) else continue
    var expected = copy page
    for notice in spread(edit page, mishap) {
      expect expected.trains[notice.train].delay is none and notice.delay.minutes > 0
      expect page.trains[notice.train].printed[notice.delay.from] is some(due) and due > now
      expected.trains[notice.train].delay = notice.delay
    }

    expect page == expected
  }
}
