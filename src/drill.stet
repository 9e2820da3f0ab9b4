// The whole drill: asking, marking, and choosing what to practice next.
import random { Rng }
import ./journey { Journey }
import ./question { Answer, Question }
import ./shift { Shift }
import ./slip { Slip, diagnose, matters_in }
import ./tracing { Trace, trace_answer }

// After a slip, this many questions that invite it have to be answered correctly.
const questions_per_slip = 2

pub type Verdict = right(Journey) | wrong(Trace, Slip)

pub data Marked { answer: Answer, verdict: Verdict }

pub type Drill {
  rng: Rng,
  pub readonly shift: Shift,
  pub readonly question: Question,
  // The slip that this question was set to practice.
  pub readonly practicing: Slip? = none,
  // This is none until the question has been answered.
  pub readonly marked: Marked? = none,
  // One item for each practice question that's still owed, with the next one last.
  pub readonly owed: List<Slip> = [],
  pub readonly right_count: Size = 0,
  pub readonly slips: List<Slip> = [],
}
  // A question is marked against the timetable that's on the screen.
  claim @question.timetable == @shift.timetable

pub fn Drill.new(seed: u64) -> Drill {
  var rng = random.new(seed)
  loop {
    var shift = Shift.first(edit rng)
    question = shift.next_question(edit rng, :delay) else continue
    return Drill { rng, shift, question }
  }
}

pub fn Drill.answered_count(self) -> Size { @right_count + @slips.size }

// Only the first answer to a question counts.
pub fn Drill.submit(edit self, answer: Answer) {
  require answer.train < @question.timetable.trains.size
  claim if old @marked is none {
    @marked is some(marked)
      and (marked.verdict is :right(_)) == (@question.accept(answer) is not none)
  }

  claim if old @marked is none and @marked?.verdict is some(:wrong(_, slip)) {
    @owed.last() == slip
  }

  claim @question == old @question

  if @marked is not none { return }
  if @question.accept(answer) is some(journey) {
    @right_count += 1
    if @practicing is not none { _ = @owed.pop() }
    @marked = Marked { answer, verdict: :right(journey) }
    return
  }

  trace = trace_answer(@question, answer)
  slip = diagnose(@question, answer, trace)
  @slips.push(slip)
  @owed.retain(earlier => earlier != slip)
  @owed.grow_by(questions_per_slip, slip)
  @marked = Marked { answer, verdict: :wrong(trace, slip) }
}

// Calls the next traveler, once this one has been answered. If this shift has no suitable question,
// others are opened until one has.
pub fn Drill.call_next(edit self) {
  claim if old @marked is not none and (old @owed).last() is some(slip) {
    matters_in(@question, slip)
  }

  if @marked is none { return }
  wanted = @owed.last()
  var shift = copy @shift
  loop {
    if shift.next_question(edit @rng, wanted) is some(question) {
      (@shift, @question, @practicing, @marked) = (shift, question, wanted, none)
      return
    }

    shift = Shift.open(edit @rng, if wanted == :midnight { :night } else { @shift.period.next })
  }
}
