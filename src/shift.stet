// A spell at the desk: one timetable, a queue of travelers, and delays that build up.
import random { Rng }
import ./clock { Minute }
import ./delays { Notice, agrees_with, blames_a_later_train, can_strike, has_run_its_course }
import ./journey { Trip }
import ./practice { invites, matters_in }
import ./question { Mode, Question }
import ./railway
import ./slip { Slip }
import ./timetable { Station, Timetable, station_count }

pub table Period | title: Str  | opens: Minute | next: Period {
  morning        | "Morning"   | 7 * 60 + 20   | :night
  night          | "Night"     | 23 * 60 + 10  | :afternoon
  afternoon      | "Afternoon" | 15 * 60 + 30  | :morning
}

// The desk is at the top of the line. Travelers at other stations call it from a help point.
pub const desk: Station = 0

const queue_length = 5

// Nothing more goes wrong once this many trains are late.
const enough_late_trains = 5

// How hard to look for a question before ending the shift early.
const mishaps_to_try = 8
const trips_to_try = 80

// When she gives the whole journey, this is how often we look for a trip that needs two changes.
const chance_of_hard_trip = 0.6

// A question that isn't practice invites one of these. Adding one would change every seed's drill.
const everyday_slips: List<Slip> = Slip.all.filter(slip => slip is not :luggage)

// What the next question should be.
pub data Wanted {
  // The slip that has to matter in it. If this is none, any everyday slip will do.
  slip: Slip?,
  has_luggage: Bool,
}

pub spec fn is_as_wanted(question: Question, wanted: Wanted) -> Bool {
  question.trip.has_luggage == wanted.has_luggage
    and if wanted.slip is some(slip) { matters_in(question, slip) }
}

pub type Shift {
  mode: Mode,
  pub readonly period: Period,
  pub readonly now: Minute,
  pub readonly timetable: Timetable,
  // The latest mishap and the trains that it held up.
  pub readonly notices: List<Notice>,
  // Whether those notices came in since the last traveler.
  pub readonly has_news: Bool = true,
  // Where and when each traveler so far will arrive, so that no answer comes up twice.
  arrivals: List<(Station, Minute)> = [],
}
  // Every notice on the screen is true. So none says that a train is stuck behind one that it's in
  // front of, or is held for passengers who couldn't use it.
  claim every notice in @notices { agrees_with(notice, @timetable) }
  // Nor does any say that a train is stuck behind one that's printed to call there after it.
  claim every notice in @notices { not blames_a_later_train(notice, @timetable) }
  // No train is left on time that the latest mishap should have held.
  claim has_run_its_course(@notices, @timetable, @now)

// A seed's first timetable is the same in either mode.
pub fn Shift.first(edit rng: Rng, mode: Mode) -> Shift {
  var shift = Shift.on_time(edit rng, mode, :morning, railway.invent)
  shift.report(delays.goats(shift.timetable))
  shift
}

pub fn Shift.open(edit rng: Rng, mode: Mode, period: Period) -> Shift {
  var shift = match mode {
    :first_train => Shift.on_time(edit rng, mode, period, railway.invent)
    :whole_journey => Shift.on_time(edit rng, mode, period, railway.invent_relays)
  }

  shift.add_mishap(edit rng)
  shift
}

fn Shift.on_time(
  edit rng: Rng,
  mode: Mode,
  period: Period,
  invent: fn(edit Rng, Minute) -> Timetable,
) -> Shift {
  now = period.opens + rng.below(25)
  Shift { mode, period, now, timetable: invent(edit rng, now), notices: [] }
}

pub fn Shift.travelers_seen(self) -> Size { @arrivals.size }

pub fn Shift.travelers_waiting(self) -> Int { queue_length - @arrivals.size }

// Moves on to the next traveler. Returns none if the queue is empty, or if this timetable has no
// question like the one that's wanted.
pub fn Shift.next_question(edit self, edit rng: Rng, wanted: Wanted) -> Question? {
  claim if result is some(question) {
    question.timetable == @timetable and is_as_wanted(question, wanted)
  }

  if @travelers_waiting() <= 0 { return none }
  if @arrivals.is_empty() { return @find_question(edit rng, wanted) }

  @now += rng.between(1, 3)
  @has_news = false
  for attempt in 0..mishaps_to_try {
    var trial = copy self
    if attempt > 0 or rng.chance(0.4) { trial.add_mishap(edit rng) }
    question = trial.find_question(edit rng, wanted) else continue
    self = trial
    return question
  }

  none
}

fn Shift.add_mishap(edit self, edit rng: Rng) {
  if @timetable.trains.count(train => train.delay is not none) >= enough_late_trains { return }
  if delays.random_mishap(edit rng, @timetable, @now) is some(mishap) { @report(mishap) }
}

fn Shift.report(edit self, mishap: Notice) {
  proved require can_strike(mishap, @timetable, @now)

  @notices = delays.spread(edit @timetable, mishap, @now)
  @has_news = true
}

fn Shift.find_question(edit self, edit rng: Rng, wanted: Wanted) -> Question? {
  if @mode is :whole_journey and wanted.slip is none and rng.chance(chance_of_hard_trip) {
    if @try_trips(edit rng, wanted, min_changes: 2) is some(question) { return question }
  }

  @try_trips(edit rng, wanted, min_changes: 0)
}

fn Shift.try_trips(edit self, edit rng: Rng, wanted: Wanted, min_changes: Size) -> Question? {
  for _ in 0..trips_to_try {
    trip = random_trip(edit rng, @now, wanted.has_luggage)
    question = Question.of(@timetable, trip) else continue
    arrival = (trip.to, question.best.arrival())
    if @arrivals.has(arrival) or question.best.legs.size - 1 < min_changes { continue }

    // It's a drill about connections, so most trips that don't need one are passed over.
    if question.best.legs.size == 1 and rng.chance(0.9) { continue }
    slip = wanted.slip else everyday_slips[rng.below(everyday_slips.size)]
    if not invites(question, slip) { continue }

    @arrivals.push(arrival)
    return question
  }

  none
}

fn random_trip(edit rng: Rng, now: Minute, has_luggage: Bool) -> Trip {
  from: Station = if rng.chance(0.8) { desk } else { 1 }
  latest = if from == desk { 18 } else { 28 }
  Trip {
    from,
    ready: now + rng.between(1, latest),
    to: rng.between(from + 2, station_count - 1),
    has_luggage,
  }
}
