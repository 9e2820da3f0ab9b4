import ./journey { Trip, fastest }

test "every train calls at least twice, later each time, and not before the desk opens" (
  seed: u32,
) {
  var rng = random.new(seed)
  page = each(invent(edit rng, 1400), invent_relays(edit rng, 1400))
  expect page.trains.size == 8
  for train in page.trains {
    times = train.printed.filter_map(time => time)
    expect times.size >= 2 and times[0] > 1400 and train.delay is none
    for i in 1..times.size { expect times[i - 1] < times[i] }
  }
}

test "a traveler who comes in the first half hour can get anywhere" (seed: u32) {
  var rng = random.new(seed)
  page = each(invent(edit rng, 450), invent_relays(edit rng, 450))
  has_luggage = each(false, true)
  for to in 1..station_count {
    expect fastest(page, Trip { from: 0, ready: 480, to, has_luggage }) is not none
  }
}
