import codec
import sha256
import ./clock { clock_time }
import ./journey { Trip, fastest, fastest_on }
import ./practice { invites }
import ./samples { answer_for, right_answer }
import ./timetable { Timetable }
import ./tracing { guessed_route }

fn Drill.answer_correctly(edit self) {
  @submit(right_answer(@question, @mode))
  @call_next()
}

// Answers this question, and calls the next as if she had just made this slip.
fn Drill.practice(edit self, slip: Slip) {
  @submit(right_answer(@question, @mode))
  @owed = [slip, slip]
  @call_next()
}

// No journey arrives at the minute when the traveler sets out.
fn Drill.answer_wrongly(edit self) -> Slip {
  @submit(Answer { ..right_answer(@question, @mode), time: clock_time(@question.trip.ready) })
  slip = @slips[@slips.size - 1]
  @call_next()
  slip
}

test "a slip is practiced until two questions about it are answered correctly" (seed: u64) {
  var drill = Drill.new(seed, each(Mode.all), with_luggage: each(false, true))
  slip = drill.answer_wrongly()
  for _ in 0..2 {
    expect drill.practicing == slip and invites(drill.question, slip)
    drill.answer_correctly()
  }

  expect drill.practicing is none and drill.right_count == 2 and drill.answered_count() == 3
}

test "a newer slip is practiced first, and the older one isn't forgotten" {
  var drill = Drill.new(1)
  drill.practice(:slower)
  slip = drill.answer_wrongly()
  var practiced = List<Slip>()
  while drill.practicing is some(current) {
    practiced.push(current)
    drill.answer_correctly()
  }

  expect practiced == [slip, slip, :slower, :slower]
}

test "a traveler without luggage practices an older slip, and pays off only that" (seed: u64) {
  var drill = Drill.new(seed, each(Mode.all), with_luggage: true), practiced = List<Slip?>()
  drill.submit(right_answer(drill.question, drill.mode))
  drill.owed = [:delay, :midnight, :midnight, :luggage, :luggage]
  drill.call_next()
  for _ in 0..6 {
    practiced.push(drill.practicing)
    drill.answer_correctly()
  }

  expect practiced == [:midnight, :luggage, :midnight, :luggage, :delay, none]
}

test "there's always another question for every slip" (seed: u64, slip: Slip) {
  var drill = Drill.new(seed, each(Mode.all), with_luggage: each(false, true))
  for _ in 0..7 {
    drill.practice(slip)
    if slip is :luggage and not drill.question.trip.has_luggage {
      expect drill.practicing is none
    } else {
      expect drill.practicing == slip and invites(drill.question, slip)
    }
  }
}

// The reserve depends on nothing but what's asked of it, so these two tests try all of it.
test "when no random shift has the question that's wanted, the reserve has" {
  set_time_limit(120s)
  (mode, has_luggage) = (each(Mode.all), each(false, true))
  var rng = random.new(1), wants: List<Slip?> = [none]
  for slip in Slip.all {
    if slip.applies(has_luggage) { wants.push(slip) }
  }

  for period in Period.all {
    for practice in wants {
      wanted = Wanted { slip: practice, has_luggage }
      (shift, question) =
        open_shift(edit rng, mode, opening_after(period, wanted), wanted, tries: 0)
      expect shift.period == if practice == :midnight { :night } else { period.next }
      if practice is some(slip) { expect invites(question, slip) }
    }
  }
}

test "the reserve has a first question too, with the goats" {
  var rng = random.new(1)
  wanted = Wanted { slip: :delay, has_luggage: each(false, true) }
  (shift, question) = open_shift(edit rng, each(Mode.all), :with_goats, wanted, tries: 0)
  expect shift.notices[0].cause == :mishap(:goats) and invites(question, :delay)
}

// Whether the first change that's too short for this traveler has the station's own minutes.
fn is_missed_for_luggage(question: Question, hers: Journey) -> Bool {
  for i in 1..hers.legs.size {
    posted = question.timetable.stops[hers.legs[i].from].minutes_to_change
    gap = hers.legs[i].departs - hers.legs[i - 1].arrives
    if gap < posted { return false }
    if question.trip.has_luggage and gap < posted + 3 { return true }
  }

  false
}

test "a trainee who ignores changing times is told so, and caught out again" {
  var drill = Drill.new(u64(each(0..10)), with_luggage: each(false, true))
  drill.practice(:short_change)
  for _ in 0..5 {
    var hasty = copy drill.question.timetable
    for edit stop in hasty.stops { stop.minutes_to_change = 0 }
    hers = fastest(hasty, Trip { ..drill.question.trip, has_luggage: false })
      else panic("a shorter change loses no journey")
    drill.submit(answer_for(hers))
    expect drill.marked?.verdict is some(:wrong(:broke_down(found), named))
      and found.snag is :missed(_)
      and named
        == if is_missed_for_luggage(drill.question, hers) { :luggage } else { :short_change }
    drill.call_next()
  }
}

test "a question can't be skipped, or answered twice" {
  var drill = Drill.new(1)
  first = drill.question
  drill.call_next()
  expect drill.question == first
  drill.submit(right_answer(first))
  drill.submit(right_answer(first))
  expect drill.answered_count() == 1
}

test "the night shift follows the morning" {
  var drill = Drill.new(1), periods = List<Period>()
  for _ in 0..12 {
    periods.push_unique(drill.shift.period)
    drill.answer_correctly()
  }

  expect periods == [:morning, :night, :afternoon]
}

test "every other traveler has luggage, through shifts, slips and practice" (seed: u64) {
  with_luggage = each(false, true)
  var drill = Drill.new(seed, each(Mode.all), with_luggage), rng = random.new(seed)
  for number in 1..=7 {
    expect drill.question.trip.has_luggage == (with_luggage and number is 1 | 3 | 5 | 7)
    if rng.chance(0.3) { _ = drill.answer_wrongly() } else { drill.answer_correctly() }
  }
}

test "a seed's first traveler and first timetable are the same with --changes" (seed: u64) {
  (usual, whole) = (Drill.new(seed), Drill.new(seed, :whole_journey))
  expect whole.question == usual.question
  expect whole.shift.now == usual.shift.now and whole.shift.notices == usual.shift.notices
}

// The first timetable seldom has a trip with two changes, so a short drill is the hard case.
test "with --changes, one traveler in ten needs two changes or more, and one in ten needs none" {
  set_time_limit(120s)
  (seeds, travelers) = each((40, 10), (10, 40))
  with_luggage = each(false, true)
  var needed = List<Int>()
  for seed in 0..seeds {
    var drill = Drill.new(u64(seed), :whole_journey, with_luggage)
    for _ in 0..travelers {
      needed.push(drill.question.best.legs.size - 1)
      drill.answer_correctly()
    }

    expect drill.right_count == travelers
  }

  expect needed.count(changes => changes >= 2) * 10 >= needed.size
  expect needed.count(changes => changes == 0) * 10 >= needed.size
}

// The slips that can be made with any traveler, and that lead to just one answer.
const habits: List<Slip> = [:delay, :short_change, :close_call, :departed, :slower]

// The journey behind that answer, or none if she sees no way there.
fn slipped_journey(question: Question, slip: Slip) -> Journey? {
  var page = copy question.timetable, trip = question.trip
  match slip {
    :delay => for edit train in page.trains { train.delay = none }
    :short_change => {
      for edit stop in page.stops { stop.minutes_to_change = 0 }
      trip.has_luggage = false
    }
    :close_call => for edit stop in page.stops { stop.minutes_to_change += 1 }
    :departed => trip.ready -= 5
    :slower => {}
    :midnight | :misreading | :luggage => panic("it isn't a habit")
  }

  if slip is :slower { by_first_train(page, trip) } else { fastest(page, trip) }
}

fn by_first_train(page: Timetable, trip: Trip) -> Journey? {
  departures = page.trains.map(train => train.time_at(trip.from))
  first = try departures.filter_map(time => time).filter(time => time >= trip.ready).min()
  fastest_on(page, trip, try departures.find(first))
}

test "a trainee who repeats her slip never gets a practice question right" (seed: u64) {
  var drill = Drill.new(seed, with_luggage: each(false, true))
  for slip in habits {
    drill.practice(slip)
    drill.submit(answer_for(slipped_journey(drill.question, slip) else continue))
    expect drill.marked?.verdict is some(:wrong(_, _))
  }
}

// It can't be always, since two slips may lead to the same answer. Over 480 questions each, the
// lowest rates were 86% for the fastest way and 93% for delays.
test "at least three times in four, the slip that's named is the one that she made" {
  set_time_limit(120s)
  slip = each(habits)
  var drill = Drill.new(1, with_luggage: each(false, true)), named_rightly = 0
  for _ in 0..100 {
    drill.practice(slip)
    hers = slipped_journey(drill.question, slip) else continue
    is_luggage = slip is :short_change and is_missed_for_luggage(drill.question, hers)
    made: Slip = if is_luggage { :luggage } else { slip }
    drill.submit(answer_for(hers))
    if drill.marked?.verdict is some(:wrong(_, named)) and named == made { named_rightly += 1 }
  }

  expect named_rightly >= 75
}

// The travelers, marks and practice of a trainee who is right half the time, as a line for each.
fn transcript(seed: u64, mode: Mode) -> Text {
  var drill = Drill.new(seed, mode), rng = random.new(seed), lines = ""
  for _ in 0..15 {
    (asked, habit) = (drill.question, habits[rng.below(habits.size)])
    slipped = if rng.chance(0.5) { slipped_journey(asked, habit) } else { none }
    drill.submit(answer_for(slipped else asked.best, mode))
    lines.add("{asked.trip.from} {asked.trip.ready} {asked.trip.to} {asked.best.arrival()} ")
    lines.add("{drill.right_count} {drill.owed.map(slip => slip.topic).join(",")}\n")
    drill.call_next()
  }

  lines
}

// A digest changes if anything draws another random number, or draws one from another range.
test "without --luggage, 20 seeds keep their travelers, marks and practice" {
  set_time_limit(120s)
  (mode, digest) =
    each((Mode.first_train, "325457f434ddc451"), (Mode.whole_journey, "27feac297bacf432"))
  played = List.filled_by(20, seed => transcript(u64(seed), mode)).join("")
  expect codec.hex(sha256.sha256(played)[..8]) == digest
}

// The journey that's best by the station's own minutes, if it's too good for this traveler.
fn forgetting_luggage(question: Question) -> Journey? {
  hers = try fastest(question.timetable, Trip { ..question.trip, has_luggage: false })
  if hers.arrival() < question.best.arrival() { hers } else { none }
}

// What she should still owe is counted from the timetable, and not from the slips that were named.
test "after forgetting the luggage, practice lasts until it has mattered in two right answers" (
  seed: u64,
) {
  var drill = Drill.new(seed, each(Mode.all), with_luggage: true), rng = random.new(seed)
  var still_to_add = 0
  for _ in 0..16 {
    forgetful = forgetting_luggage(drill.question)
    if drill.practicing == :luggage { expect forgetful is not none }

    if forgetful is some(hers) and rng.chance(0.5) {
      given = answer_for(hers, drill.mode)
      drill.submit(given)

      // Without --changes, the slip goes by the route that's guessed, which may not be hers.
      traced = if drill.mode is :first_train {
        guessed_route(drill.question, given) else panic("her train starts a route")
      } else {
        hers
      }

      is_luggage = is_missed_for_luggage(drill.question, traced)
      expect drill.slips.last() == if is_luggage { Slip.luggage } else { Slip.short_change }
      if is_luggage { still_to_add = 2 }
      drill.call_next()
    } else if rng.chance(0.15) {
      _ = drill.answer_wrongly()
    } else {
      drill.answer_correctly()
      if forgetful is not none { still_to_add -= 1 }
    }

    if still_to_add > 0 { expect not drill.owed.is_empty() }
  }
}
