test "the first shift has the goats" (seed: u32) {
  var rng = random.new(seed)
  shift = Shift.first(edit rng, each(Mode.all))
  held = shift.notices[0]
  expect held.cause == :mishap(:goats) and held.delay.minutes == 11 and shift.period is :morning
  expect shift.timetable.trains[held.train].service is :express
}

test "a shift has up to five travelers, none of whom wants to leave in the past" (
  seed: u32,
  period: Period,
  has_luggage: Bool,
) {
  var rng = random.new(seed)
  var shift = Shift.open(edit rng, each(Mode.all), period), answers = Set<(Station, Minute)>()
  while shift.next_question(edit rng, Wanted { slip: none, has_luggage }) is some(question) {
    expect question.timetable == shift.timetable and question.trip.ready > shift.now
    answers.add((question.trip.to, question.best.arrival()))
  }

  expect answers.size == shift.travelers_seen() and answers.size <= 5
}

// The drill opens new shifts until one has the question that it wants. If that were rare, it would
// be slow, and would keep falling back on the same question.
test "half of night shifts have a question for each slip, or two in five for a tight connection" {
  set_time_limit(120s)
  (slip, mode, has_luggage) = (each(Slip.all), each(Mode.all), each(false, true))
  if not slip.applies(has_luggage) { return }

  var rng = random.new(1), found = 0
  for _ in 0..200 {
    var shift = Shift.open(edit rng, mode, :night)
    if shift.next_question(edit rng, Wanted { slip, has_luggage }) is not none { found += 1 }
  }

  expect found >= if slip is :close_call { 80 } else { 100 }
}
