// What the phone's claims mean by its promises about repeats, under their names in README.md.
part of phone

// ## Rounds

// Returns the requests whose next rounds start at `time`, oldest repeat first.
spec fn due_at(repeats: [Repeat], time: Int) -> [Request] {
  repeats.filter(each => each.due == time).map(each => each.request)
}

// Whether there's one round for each request, in order, which is accepted on its terms or skipped.
spec fn are_rounds_for(rounds: [Round], requests: [Request], time: Int, radio: Radio) -> Bool {
  rounds.size == requests.size and every i, round in rounds {
    match round {
      :accepted(call) => is_call_for(call, requests[i], time, radio)
      :skipped(request, _) => request == requests[i]
    }
  }
}

// Whether `moved` has the same repeats, except that those that were due at `time` are due a period
// later.
spec fn moves_on(repeats: [Repeat], moved: [Repeat], time: Int) -> Bool {
  moved.size == repeats.size and every i, each in repeats {
    moved[i].request == each.request
      and moved[i].period == each.period
      and moved[i].due == if each.due == time { time + each.period } else { each.due }
  }
}

spec fn accepted_in(rounds: [Round]) -> [Call] {
  rounds.filter_map(round => if round is :accepted(call) { call } else { none })
}

// ## Limits on repeats

// Whether its APP and JOB aren't repeating, and there's room for one more repeat and for its load.
spec fn Phone.can_add_repeat(self, request: Request, period: Period) -> Bool {
  not is_repeating(@repeats, request.app, request.job)
    and @repeats.size < max_repeats
    and sum_of_loads(@repeats, @radio) + load(request, period, @radio) <= max_load
}

// The code's `total_load` can't serve here, since the prover can't rule out that it overflows.
spec fn sum_of_loads(repeats: [Repeat], radio: Radio) -> Int {
  repeats.sum(each => load(each.request, each.period, radio))
}

spec fn is_repeating(repeats: [Repeat], app: Str, job: Str) -> Bool {
  any each in repeats { each.request.app == app and each.request.job == job }
}

spec fn have_own_names(repeats: [Repeat]) -> Bool {
  every i in 0..repeats.size {
    every j in 0..i {
      repeats[i].request.app != repeats[j].request.app
        or repeats[i].request.job != repeats[j].request.job
    }
  }
}

// Returns the air time of one round for each whole period in `span`.
spec fn air_time_needed(repeats: [Repeat], span: Int, radio: Radio) -> Int {
  repeats.sum(each => span / each.period * radio.air_time(each.request.size))
}

// Returns how many rounds are still to start, up to and including `end`.
spec fn rounds_due(repeats: [Repeat], end: Millis) -> Int {
  repeats.sum(each => each.rounds_by(end))
}
