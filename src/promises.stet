// What the phone's claims mean by its promises. `before` is the timetable when the clock began to
// move, and `replies` are those that have left since.
part of phone

pub spec fn Reply.is_on_time(self) -> Bool {
  @call.ready <= @start and @start + @call.air_ms <= @call.deadline
}

// Whether the call is within the limits, and can wait for the earliest that its reply could arrive.
spec fn Phone.can_promise(self, request: Request) -> Bool {
  ready = @now + request.work_ms
  latest = if request.wait is :up_to(wait) { @now + wait } else { end_of_clock }
  @timetable.calls.size < max_waiting_calls
    and (@meter.bill.shares.has(request.app) or @meter.bill.shares.size < max_apps)
    and ready <= end_of_clock
    and @timetable.earliest_arrival(ready, @radio.air_time(request.size)) <= latest <= end_of_clock
}

// Whether the phone has gone from `before` to booking this call, and using the radio to make it.
spec fn Phone.has_accepted(self, before: Phone, request: Request, call: Call) -> Bool {
  @has_booked(before, request, call)
    and @phone_uses == before.phone_uses + [history.phone_use(request.app, @now)]
}

// Whether the phone is as it was `before`, and a refusal as too soon names the shortest wait.
spec fn Phone.has_refused(self, before: Phone, request: Request, refusal: Refusal) -> Bool {
  identical(self, before) and if refusal is :too_soon(wait) { @names_shortest_wait(request, wait) }
}

// Whether the phone has gone from `before` to booking just this call, on the request's terms.
spec fn Phone.has_booked(self, before: Phone, request: Request, call: Call) -> Bool {
  is_permutation(@timetable.calls, before.timetable.calls + [call])
    and @accepted == before.accepted + [call]
    and @sent == before.sent
    and @now == before.now
    and is_call_for(call, request, @now, @radio)
    and if call.is_urgent {
      call.deadline == before.timetable.earliest_arrival(call.ready, call.air_ms)
    }
}

spec fn is_call_for(call: Call, request: Request, time: Int, radio: Radio) -> Bool {
  call.app == request.app
    and call.job == request.job
    and call.size == request.size
    and call.called == time
    and call.ready == time + request.work_ms
    and call.air_ms == radio.air_time(request.size)
    and call.is_urgent == (request.wait is :urgent)
    and if request.wait is :up_to(wait) { call.deadline == time + wait }
}

spec fn Phone.names_shortest_wait(self, request: Request, wait: Int) -> Bool {
  @now + request.work_ms <= end_of_clock
    and @now + wait
      == @timetable.earliest_arrival(@now + request.work_ms, @radio.air_time(request.size))
}

spec fn has_app(calls: [Call], app: Str) -> Bool { calls.any(call => call.app == app) }

// Each call is either answered once or still waiting. The replies are on time, and never overlap.
spec fn sends(before: Timetable, replies: [Reply], after: Timetable) -> Bool {
  is_permutation(before.calls, replies.map(reply => reply.call) + after.calls)
    and take_turns(replies, before.free_at, after.free_at)
}

spec fn take_turns(replies: [Reply], from: Int, to: Int) -> Bool {
  from <= to
    and every reply in replies {
      reply.is_on_time() and from <= reply.start and reply.start + reply.call.air_ms <= to
    }
    and every i in 1..replies.size {
      replies[i - 1].start + replies[i - 1].call.air_ms <= replies[i].start
    }
}

spec fn last_arrival(replies: [Reply], if_none: Int) -> Int {
  if replies.last() is some(last) { last.start + last.call.air_ms } else { if_none }
}

// Whether these replies, which left a phone that began as `before`, keep every promise about the
// choice of replies until `end`. A new promise of that kind goes here.
spec fn keep_promises(before: Phone, replies: [Reply], end: Int) -> Bool {
  holds_no_urgent_reply(before.timetable, replies, end)
    and delays_no_urgent_reply(before.timetable, replies)
    and holds_none_while_full(before.timetable, replies, end)
    and gives_true_reasons(before.timetable, replies, before.last_used, before.radio)
    and keep_to_limit(before.meter.bill.history, replies, before.linger, before.radio)
}

// Until `end`, every urgent reply whose job had finished either left or had good cause to wait.
spec fn holds_no_urgent_reply(before: Timetable, replies: [Reply], end: Int) -> Bool {
  every call in before.calls {
    every time in max(before.free_at, call.ready)..end {
      if call.is_urgent { has_left_or_must_wait(before, replies, call, time) }
    }
  }
}

// Whether an urgent reply has left by `time`, or has good cause to be waiting then.
spec fn has_left_or_must_wait(
  before: Timetable,
  replies: [Reply],
  urgent: Call,
  time: Int,
) -> Bool {
  has_left_by(replies, urgent, time)
    // Another reply was already on the air, or another urgent one took this moment.
    or any reply in replies {
      reply.is_on_air(time) and (reply.start < time or reply.call.is_urgent)
    }
    // It would make another late. Even then, the link is unused only while the job that's first in
    // line is running.
    or (would_make_late(waiting_at(before, replies, time), urgent, time)
      and (any reply in replies { reply.is_on_air(time) }
        or (waiting_at(before, replies, time).first() is some(first) and time < first.ready)))
}

// Returns the calls whose replies didn't leave before `time`, in the order of their bookings.
spec fn waiting_at(before: Timetable, replies: [Reply], time: Int) -> [Call] {
  before.calls.filter(call => not has_left_by(replies, call, time - 1))
}

// Whether one of the others would miss its deadline if they followed `first`, which left at
// `time`.
spec fn would_make_late(waiting: [Call], first: Call, time: Int) -> Bool {
  not timetable.can_follow(waiting.filter(call => call.id != first.id), time + first.air_ms)
}

spec fn has_left_by(replies: [Reply], call: Call, time: Int) -> Bool {
  any reply in replies { reply.call == call and reply.start <= time }
}

spec fn Reply.is_on_air(self, time: Int) -> Bool { @start <= time < @start + @call.air_ms }

// No reply that could have been held got in the way of an urgent one that all could have followed.
spec fn delays_no_urgent_reply(before: Timetable, replies: [Reply]) -> Bool {
  every i, reply in replies {
    if reply.reason.could_be_held() {
      not would_delay_urgent(waiting_at(before, replies[..i], reply.start), reply.call, reply.start)
    }
  }
}

// Whether `call`, if it left at `time`, would be on the air as an urgent job finishes whose reply
// all the others could follow in time.
spec fn would_delay_urgent(waiting: [Call], call: Call, time: Int) -> Bool {
  any urgent in waiting {
    urgent.is_urgent
      and time < urgent.ready < time + call.air_ms
      and not would_make_late(waiting, urgent, urgent.ready)
  }
}

// Until `end`, no finished reply was held for company or for a limit while the phone was full.
spec fn holds_none_while_full(before: Timetable, replies: [Reply], end: Int) -> Bool {
  every time in before.free_at..end {
    any reply in replies { reply.is_on_air(time) }
      or may_leave_link_unused(waiting_at(before, replies, time), time)
  }
}

spec fn may_leave_link_unused(waiting: [Call], time: Int) -> Bool {
  waiting.size < policy.full_call_count or every call in waiting {
    time < call.ready
      or would_make_late(waiting, call, time)
      or would_delay_urgent(waiting, call, time)
  }
}

// Each reply's reason is true. So one that isn't urgent never wakes the radio, unless its booking
// has come, it's in an urgent reply's way or the phone is full. `last_used` is from before the
// first of them left.
spec fn gives_true_reasons(
  before: Timetable,
  replies: [Reply],
  last_used: Int,
  radio: Radio,
) -> Bool {
  every i, reply in replies {
    reply.has_true_reason(before, replies[..i], last_arrival(replies[..i], last_used), radio)
  }
}

spec fn Reply.has_true_reason(
  self,
  before: Timetable,
  earlier: [Reply],
  last_used: Int,
  radio: Radio,
) -> Bool {
  (@reason is :urgent) == @call.is_urgent and match @reason {
    :urgent => true
    :burst => @start == last_used
    :awake => last_used < @start <= last_used + radio.tail_ms
    :before_urgent => is_ahead_of_urgent(waiting_at(before, earlier, @start), @call, @start)
    :deadline => before.is_booked_by(@call, @start)
    :due_soon => last_used < @start <= last_used + radio.tail_ms
      and before.is_booked_by(@call, last_used + radio.tail_ms)
    :full => waiting_at(before, earlier, @start).size >= policy.full_call_count
  }
}

// Whether `call` is first in line, and a finished urgent reply can't go ahead of it.
spec fn is_ahead_of_urgent(waiting: [Call], call: Call, time: Int) -> Bool {
  waiting.first() == call and any urgent in waiting {
    urgent.is_urgent and urgent.ready <= time and would_make_late(waiting, urgent, time)
  }
}

// No reply left as :awake more than `linger` after the radio last woke or the phone last used it.
// `before` is the radio's history from before the first of them left.
spec fn keep_to_limit(before: [Use], replies: [Reply], linger: Millis?, radio: Radio) -> Bool {
  every i, reply in replies {
    if reply.reason is :awake and linger is some(limit) {
      reply.start
        <= history.last_wakeup_or_phone_use(before + as_uses(replies[..i]), radio.tail_ms) + limit
    }
  }
}

spec fn as_uses(replies: [Reply]) -> [Use] {
  replies.map(reply => history.reply_of(reply.call, reply.start))
}

// Whether the bill is for just these uses by the phone and these replies, each at its own time.
spec fn counts_as_sent(bill: Bill, phone_uses: [Use], replies: [Reply]) -> Bool {
  history.phone_uses(bill.history) == phone_uses
    and history.replies(bill.history) == as_uses(replies)
}

// Whether the bill lists just the apps that made these calls, and has the air time of every reply.
spec fn leaves_nothing_out(bill: Bill, calls: [Call]) -> Bool {
  bill.active_ms == calls.sum(call => call.air_ms)
    and every app: Text { bill.shares.has(app) == calls.any(call => call.app == app) }
}

// Whether its APP and JOB aren't repeating, and there's room for one more repeat and for its load.
spec fn Phone.can_add_repeat(self, request: Request, period: Period) -> Bool {
  not is_repeating(@repeats, request.app, request.job)
    and @repeats.size < max_repeats
    and total_load(@repeats, @radio) + load(request, period, @radio) <= max_load
}

spec fn is_repeating(repeats: [Repeat], app: Str, job: Str) -> Bool {
  any each in repeats { each.request.app == app and each.request.job == job }
}

spec fn have_own_names(repeats: [Repeat]) -> Bool {
  every i in 0..repeats.size {
    every j in 0..i {
      repeats[i].request.app != repeats[j].request.app
        or repeats[i].request.job != repeats[j].request.job
    }
  }
}

// Returns the air time of one round for each whole period in `span`.
spec fn air_time_needed(repeats: [Repeat], span: Int, radio: Radio) -> Int {
  repeats.sum(each => span / each.period * radio.air_time(each.request.size))
}

spec fn due_at(repeats: [Repeat], time: Int) -> [Request] {
  repeats.filter(each => each.due == time).map(each => each.request)
}

// Whether the repeats are the same, except that those that were due at `time` are due a period
// later.
spec fn moves_on(before: [Repeat], after: [Repeat], time: Int) -> Bool {
  after.size == before.size and every i, each in before {
    after[i].request == each.request
      and after[i].period == each.period
      and after[i].due == if each.due == time { time + each.period } else { each.due }
  }
}

spec fn rounds_due(repeats: [Repeat], end: Millis) -> Int {
  repeats.sum(each => each.rounds_by(end))
}

// Whether there's one round for each request, in order, which is accepted on its terms or skipped.
spec fn are_rounds_for(rounds: [Round], requests: [Request], time: Int, radio: Radio) -> Bool {
  rounds.size == requests.size and every i, round in rounds {
    match round {
      :accepted(call) => is_call_for(call, requests[i], time, radio)
      :skipped(request, _) => request == requests[i]
    }
  }
}

spec fn accepted_in(rounds: [Round]) -> [Call] {
  rounds.filter_map(round => if round is :accepted(call) { call } else { none })
}
