import ./helpers { a_step, day }
import ./journal { Outcome }

// Whether these answers, each for a stop and all in the same words, retire those words.
fn retires(answers: [(StopId, Outcome)]) -> Bool {
  log = answers.map(((stop, outcome)) => {
    Entry { date: day(0), event: :report(outcome), stop, step: a_step("Scales") }
  })

  retired_by(log).has("scales")
}

test "a ride forgets an earlier wait, and never a later one" {
  expect not retires([(1, :wait), (1, :ride), (1, :wait)])
  expect retires([(1, :ride), (1, :wait), (1, :wait)])
  expect retires([(1, :wait), (1, :ride), (1, :wait), (1, :stretch), (1, :wait)])
}

test "a ride forgets only its own stop's wait" {
  expect retires([(1, :wait), (2, :ride), (each(1, 2), :wait)])
  expect not retires([(1, :wait), (1, :ride), (2, :wait)])
}

test "a ride doesn't bring retired words back" {
  expect retires([(1, :wait), (1, :wait), (1, :ride)])
}
