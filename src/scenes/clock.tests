// The simulated clock, which only a connection's own client moves.
import server/scenarios
import ../main { with_server }
import ../script { Opening, Steps }
import ../server_model { Exchange }
import ./client { answers_but_now, in_steps, send }

test "each connection has a clock of its own" with scenarios {
  with_server(() => {
    expect send("a", "advance 20\nadvance 0\nadvance 5") == "now 20\nnow 20\nnow 25"
    expect send("b", "advance 7\r") == "now 7"
  })
}

test "the clock can't run past its end" with scenarios {
  with_server(() => {
    expect send("a", "advance 100000000000") == "now 100000000000"
    expect send("a", "advance 1") == "refused past_end_of_clock"
    expect send("a", "advance 0") == "now 100000000000"
  })
}

type StepSize = Int where 1 <= it <= 9

test "splitting an advance among rounds changes nothing but the now lines" (
  opening: Opening,
  steps: Steps,
  step: StepSize,
) with scenarios {
  exchanges = server_model.exchanges(opening, steps)
  var split = exchanges[..2].map(each => each.line)  // The first advance may take years.
  for Exchange { line, answer } in exchanges[2..] {
    if line.strip_prefix("advance ")?.to_int() is some(elapsed) and answer.contains("now ") {
      split.append(in_steps(elapsed, step))
    } else {
      split.push(line)
    }
  }

  with_server(() => {
    expect answers_but_now("split", split)
      == answers_but_now("whole", exchanges.map(each => each.line))
  })
}
