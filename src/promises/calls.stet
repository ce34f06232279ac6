// What the phone's claims mean by accepting and refusing a call. This serves "Accepting" in
// README.md. `before` is the phone as it was when the call came.
part of phone

// Whether the call is within the limits, and can wait for the earliest that its reply could arrive.
spec fn Phone.can_promise(self, request: Request) -> Bool {
  ready = @now + request.work_ms
  latest = if request.wait is :up_to(wait) { @now + wait } else { end_of_clock }
  @timetable.calls.size < max_waiting_calls
    and (@meter.bill.shares.has(request.app) or @meter.bill.shares.size < max_apps)
    and ready <= end_of_clock
    and @timetable.earliest_arrival(ready, @radio.air_time(request.size)) <= latest <= end_of_clock
}

// Whether the phone has gone from `before` to booking this call, and using the radio to make it.
spec fn Phone.has_accepted(self, before: Phone, request: Request, call: Call) -> Bool {
  @has_booked(before, request, call)
    and @phone_uses == before.phone_uses + [history.phone_use(request.app, @now)]
}

// Whether the phone is as it was `before`, and a refusal as too soon names the shortest wait.
spec fn Phone.has_refused(self, before: Phone, request: Request, refusal: Refusal) -> Bool {
  identical(self, before) and if refusal is :too_soon(wait) { @names_shortest_wait(request, wait) }
}

// Whether the phone has gone from `before` to booking just this call, on the request's terms.
spec fn Phone.has_booked(self, before: Phone, request: Request, call: Call) -> Bool {
  is_permutation(@timetable.calls, before.timetable.calls + [call])
    and @accepted == before.accepted + [call]
    and @sent == before.sent
    and @now == before.now
    and is_call_for(call, request, @now, @radio)
    and if call.is_urgent {
      call.deadline == before.timetable.earliest_arrival(call.ready, call.air_ms)
    }
}

// Whether this is the call that the request makes at `time`.
spec fn is_call_for(call: Call, request: Request, time: Int, radio: Radio) -> Bool {
  call.app == request.app
    and call.job == request.job
    and call.size == request.size
    and call.called == time
    and call.ready == time + request.work_ms
    and call.air_ms == radio.air_time(request.size)
    and call.is_urgent == (request.wait is :urgent)
    and if request.wait is :up_to(wait) { call.deadline == time + wait }
}

// Whether `wait` ends at the earliest that the request's reply could arrive.
spec fn Phone.names_shortest_wait(self, request: Request, wait: Int) -> Bool {
  @now + request.work_ms <= end_of_clock
    and @now + wait
      == @timetable.earliest_arrival(@now + request.work_ms, @radio.air_time(request.size))
}
