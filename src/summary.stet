// What's left on the terminal after the drill.
import ./drill { Drill }
import ./slip { Slip }

// The score, and then the slips with the commonest first. It's empty if nothing was answered.
pub fn lines(drill: Drill) -> List<Text> {
  if drill.answered_count() == 0 { return [] }

  right = drill.right_count.with_commas()
  travelers = drill.answered_count().with_noun("traveler", "travelers")
  var summary: List<Text> = ["You sent {right} of {travelers} the fastest way."]
  counts = Slip.all.map(slip => (slip, drill.slips.count(made => made == slip)))
  for (slip, count) in counts.sorted_by(((_, count)) => -count) {
    if count > 0 {
      summary.push("  {count.with_noun("slip", "slips")} on {slip.topic}. {slip.advice}")
    }
  }

  summary
}
