// The whole drill: asking, marking, and choosing what to practice next.
import random { Rng }
import ./diagnosis { diagnose }
import ./journey { Journey, is_earliest }
import ./practice { matters_in }
import ./question { Answer, Mode, Question, describes }
import ./shift { Period, Shift, Wanted, is_as_wanted }
import ./slip { Slip }
import ./tracing { Trace, trace_answer }

// After a slip, this many questions that invite it have to be answered correctly.
const questions_per_slip = 2

// About half of all shifts have a question for any one slip, so this many all but never fail.
const shifts_to_try = 50

// If they do, we search with this seed. A test runs it for every opening and slip that can be asked
// for, with luggage and without, so it's known to find a question.
const reserve_seed = 0

pub type Verdict = right(Journey) | wrong(Trace, Slip)

pub data Marked { answer: Answer, verdict: Verdict }

pub type Drill {
  rng: Rng,
  pub readonly mode: Mode,
  // Whether every other traveler has heavy luggage.
  pub readonly with_luggage: Bool,
  pub readonly shift: Shift,
  pub readonly question: Question,
  // The slip that this question was set to practice.
  pub readonly practicing: Slip? = none,
  // This is none until the question has been answered.
  pub readonly marked: Marked? = none,
  // One item for each practice question that's still owed, with the newest slip last.
  pub readonly owed: List<Slip> = [],
  pub readonly right_count: Size = 0,
  pub readonly slips: List<Slip> = [],
}
  // A question is marked against the timetable that's on the screen.
  claim @question.timetable == @shift.timetable
  // With the option, the first traveler has luggage, and the third, and so on. Nobody else has.
  claim @question.trip.has_luggage == (@with_luggage and traveler_number(self) % 2 == 1)
  // While practice is owed, the open question is one in which the newest slip matters. A traveler
  // without luggage passes over what's owed for that.
  claim if @marked is none {
    @practicing
      == if @question.trip.has_luggage {
        @owed.last()
      } else {
        @owed.last_where(slip => slip != :luggage)
      }
  }
  claim if @practicing is some(slip) { matters_in(@question, slip) }
  claim every slip: Slip { @owed.count_of(slip) <= 2 }
  // Each traveler is counted once, when she's called, and the option lasts for the whole drill.
  claim every method {
    is_called = old @marked is not none and @marked is none
    traveler_number(self) == traveler_number(old self) + (if is_called { 1 } else { 0 })
      and (is_called or @question == old @question)
      and @with_luggage == old @with_luggage
  }
  // Nothing lets her off practice but a right answer, to a question in which that slip matters.
  claim every method {
    every slip: Slip {
      if @owed.count_of(slip) < (old @owed).count_of(slip) {
        @owed.count_of(slip) == (old @owed).count_of(slip) - 1
          and old @marked is none
          and matters_in(old @question, slip)
          and @marked is some(marked)
          and marked.verdict is :right(hers)
          and is_earliest((old @question).timetable, (old @question).trip, hers.legs)
          and describes(marked.answer, hers.legs)
      }
    }
  }

// Which traveler is at the desk, counting from 1 since the drill began.
spec fn traveler_number(drill: Drill) -> Int {
  drill.right_count + drill.slips.size + (if drill.marked is none { 1 } else { 0 })
}

pub fn Drill.new(seed: u64, mode: Mode = :first_train, with_luggage: Bool = false) -> Drill {
  claim terminates
  claim result.marked is none and result.owed.is_empty()
  claim result.with_luggage == with_luggage and traveler_number(result) == 1

  var rng = random.new(seed)

  // The drill opens with the goats, so delays should matter to the first traveler.
  wanted = Wanted { slip: :delay, has_luggage: with_luggage }
  (shift, question) = open_shift(edit rng, mode, :with_goats, wanted)
  Drill { rng, mode, with_luggage, shift, question }
}

pub fn Drill.answered_count(self) -> Size { @right_count + @slips.size }

// Only the first answer to a question counts.
pub fn Drill.submit(edit self, answer: Answer) {
  require @question.can_mark(answer), answer.mode == @mode
  claim terminates
  claim if old @marked is not none { identical(self, old self) }
  claim if old @marked is none {
    @marked is some(marked) and marked.answer == answer and match marked.verdict {
      :right(hers) => @question.accept(answer) == hers
      :wrong(trace, _) =>
        @question.accept(answer) is none and trace == trace_answer(@question, answer)
    }
  }

  // A right answer pays off the question that was set. A slip goes to the front, and is owed twice.
  claim if old @marked is none and @marked is some(marked) {
    match marked.verdict {
      :right(_) => if @practicing is some(slip) {
        (old @owed).find_last_where(other => other == slip) is some(at)
          and @owed == (old @owed)[..at] + (old @owed)[at + 1..]
      } else {
        @owed == old @owed
      }
      :wrong(_, slip) => @owed == (old @owed).filter(other => other != slip) + [slip, slip]
    }
  }

  // Luggage is never blamed for a traveler who has none.
  claim if old @marked is none and @marked?.verdict is some(:wrong(_, :luggage)) {
    @question.trip.has_luggage
  }

  claim @question == old @question

  if @marked is not none { return }
  if @question.accept(answer) is some(journey) {
    @right_count += 1
    if @owed.find_last_where(slip => slip == @practicing) is some(at) { @owed.remove(at) }
    @marked = Marked { answer, verdict: :right(journey) }
    return
  }

  trace = trace_answer(@question, answer)
  slip = diagnose(@question, answer, trace)
  @slips.push(slip)
  @owed.retain(earlier => earlier != slip)
  @owed.grow_by(questions_per_slip, slip)
  @marked = Marked { answer, verdict: :wrong(trace, slip) }
}

// Calls the next traveler, once this one has been answered. If this shift has no suitable question,
// others are opened until one has.
pub fn Drill.call_next(edit self) {
  claim terminates
  claim @marked is none and @owed == old @owed

  if @marked is none { return }
  wanted = @wanted_next()
  var current = copy @shift
  (shift, question) = if current.next_question(edit @rng, wanted) is some(found) {
    (current, found)
  } else {
    open_shift(edit @rng, @mode, opening_after(@shift.period, wanted), wanted)
  }

  (@shift, @question, @practicing, @marked) = (shift, question, wanted.slip, none)
}

// The next traveler is practice for the newest slip that she can be.
fn Drill.wanted_next(self) -> Wanted {
  has_luggage = @with_luggage and @answered_count() % 2 == 0
  Wanted { slip: @owed.last_where(slip => slip.applies(has_luggage)), has_luggage }
}

type Opening = with_goats | during(Period)

fn opening_after(period: Period, wanted: Wanted) -> Opening {
  :during(if wanted.slip == :midnight { :night } else { period.next })
}

// Returns a new shift and its first question, which is as wanted.
fn open_shift(
  edit rng: Rng,
  mode: Mode,
  opening: Opening,
  wanted: Wanted,
  tries: Size = shifts_to_try,
) -> (Shift, Question) {
  if find_suitable_shift(edit rng, mode, opening, wanted, tries) is some(found) { return found }

  var reserve = random.new(reserve_seed)
  find_suitable_shift(edit reserve, mode, opening, wanted, shifts_to_try)
    else panic("the reserve seed finds a question")
}

// Invents up to `tries` shifts, and returns the first that has the question that's wanted, along
// with that question.
fn find_suitable_shift(
  edit rng: Rng,
  mode: Mode,
  opening: Opening,
  wanted: Wanted,
  tries: Size,
) -> (Shift, Question)? {
  claim if result is some((shift, question)) {
    question.timetable == shift.timetable and is_as_wanted(question, wanted)
  }

  for _ in 0..tries {
    var shift = match opening {
      :with_goats => Shift.first(edit rng, mode)
      :during(period) => Shift.open(edit rng, mode, period)
    }

    question = shift.next_question(edit rng, wanted) else continue
    return (shift, question)
  }

  none
}
