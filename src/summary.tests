import ./samples { answer, right_answer }

test "the summary has the score and the slips" {
  var drill = Drill.new(1)
  expect lines(drill) == []

  drill.submit(right_answer(drill.question))
  expect lines(drill) == ["You sent 1 of 1 traveler the fastest way."]

  drill.call_next()
  drill.submit(answer('A', 12_00))
  slip = drill.slips[0]
  expect lines(drill)
    == ["You sent 1 of 2 travelers the fastest way.", "  1 slip on {slip.topic}. {slip.advice}"]
}

test "the summary writes both numbers of the score with commas" {
  var drill = Drill.new(1)
  for _ in 0..1000 {
    drill.submit(right_answer(drill.question))
    drill.call_next()
  }

  expect lines(drill) == ["You sent 1,000 of 1,000 travelers the fastest way."]
}
