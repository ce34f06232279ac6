// One simulated phone, which belongs to one connection. Nothing here waits or uses a port.
part repeats
part promises/calls, promises/replies, promises/bills, promises/repeats
part proofs/sending, proofs/replies, proofs/bills, proofs/repeats

import ./baseline { Baseline }
import ./clock { Millis, end_of_clock }
import ./history { Use }
import ./meter { Bill, Meter }
import ./policy { Departure, Reason }
import ./radio { Radio, ReplySize }
import ./timetable { Call, Timetable }

pub const max_waiting_calls = 1000
pub const max_apps = 1000

// How long a call can wait for the whole of its reply, counted from the call.
pub type Wait = urgent | up_to(Millis)

pub data Request { app: Text, job: Text, work_ms: Millis, size: ReplySize, wait: Wait }

pub data Reply { call: Call, start: Millis, reason: Reason }

pub type Refusal =
  | too_soon(shortest_wait: Int)
  | too_many_calls
  | too_many_apps
  | past_end_of_clock
  | radio_in_use
  | already_repeating
  | too_many_repeats
  | too_much_traffic
  | too_many_rounds
  | not_repeating

pub type Phone {
  pub readonly now: Millis = 0,
  radio: Radio,
  timetable: Timetable = Timetable.new(),
  last_used: Millis = 0,    // when the radio last carried a call or a stop, or finished a reply
  linger: Millis? = none,   // how long replies may keep the radio awake, if there's a limit
  linger_from: Millis = 0,  // when the radio last woke, or the phone last used it
  accepted_count: Int = 0,
  meter: Meter,
  baseline: Baseline,
  repeats: List<Repeat> = [],         // oldest first
  tallies: Map<Text, Tally> = Map(),  // for each app that has ever had a repeat

  // Every call, every reply and every use of the radio by the phone so far, for proofs alone.
  accepted: ProofOnly<List<Call>> = proof_only([]),
  sent: ProofOnly<List<Reply>> = proof_only([]),
  phone_uses: ProofOnly<List<Use>> = proof_only([]),
}
  // Each accepted call has an id of its own, and has had one reply or is still waiting for it.
  claim @accepted.size == @accepted_count and every i, call in @accepted { call.id == i + 1 }
  claim is_permutation(@accepted, @sent.map(reply => reply.call) + @timetable.calls)
  claim every reply in @sent { reply.is_on_time() }

  // Only an app that has had a call accepted uses the radio.
  claim every each in @phone_uses { has_app(@accepted, each.app) }

  // The meter has counted just those uses and replies, at the times that the client was told.
  claim counts_as_sent(@meter.bill, @phone_uses, @sent)
  claim history.has_none_after(@meter.bill.history, @now)

  // The policy and the meter agree on when the radio was last used.
  claim @last_used == history.end(@meter.bill.history)

  // The limit counts from the meter's last wakeup, or a later use by the phone.
  claim @linger_from == history.last_wakeup_or_phone_use(@meter.bill.history, @radio.tail_ms)

  // The baseline has been given the same calls, the same uses, and the same radio.
  claim @baseline.added == @accepted and @baseline.phone_uses() == @phone_uses
  claim history.has_none_after(@baseline.meter.bill.history, @now)
  claim @meter.bill.radio == @radio and @baseline.meter.bill.radio == @radio

  // The link is taken only while a reply is on the air.
  claim @timetable.free_at == max(@now, @last_used)

  // No call is still waiting at its deadline.
  claim every call in @timetable.calls { @now < call.deadline }

  // The clock never reaches a round without starting it.
  claim every each in @repeats { @now < each.due }

  // Each repeat has a name of its own, and its app has had a call accepted.
  claim @repeats.size <= max_repeats and have_own_names(@repeats)
  claim every each in @repeats { has_app(@accepted, each.request.app) }

  // The running repeats never need more than the link can carry.
  claim every span: Millis { air_time_needed(@repeats, span, @radio) <= span }

pub fn Phone.new(radio: Radio) -> Phone {
  claim result.radio == radio and result.now == 0 and result.accepted.is_empty()
  claim result.repeats.is_empty() and result.phone_uses.is_empty() and result.linger is none

  Phone { radio, meter: Meter.new(radio), baseline: Baseline.new(radio) }
}

pub fn Phone.has_accepted_call(self) -> Bool { @accepted_count > 0 }

// The promises and the bills depend on the radio, so it can't change once a call is accepted.
pub fn Phone.set_radio(edit self, radio: Radio) {
  claim succeeds == (old @accepted).is_empty()
  claim if succeeds {
    @radio == radio and @now == old @now and @accepted.is_empty()
  } else {
    identical(self, old self)
  }

  claim @linger == old @linger

  if @has_accepted_call() { fail Refusal.radio_in_use }
  @radio = radio
  @meter = Meter.new(radio)
  @baseline = Baseline.new(radio)
}

pub fn Phone.set_linger(edit self, limit: Millis?) {
  // It's no use of the radio, and doesn't start the count again.
  claim identical(self, Phone { ..old self, linger: limit })

  @linger = limit
}

// Accepts a call, and returns it with the deadline that the server promises.
pub fn Phone.accept(edit self, request: Request, is_round: Bool = false) -> Call {
  claim succeeds == (old self).can_promise(request)
  claim if fails Refusal(refusal) { @has_refused(old self, request, refusal) }
  claim if succeeds { @has_accepted(old self, request, result) }
  claim @repeats == old @repeats

  call = @book(request, is_round)
  @use_radio(call.app)
  call
}

// Does all that accepting a call takes, except to use the radio.
fn Phone.book(edit self, request: Request, is_round: Bool) -> Call {
  claim succeeds == (old self).can_promise(request)
  claim if fails Refusal(refusal) { @has_refused(old self, request, refusal) }
  claim if succeeds { @has_booked(old self, request, result) }
  claim @phone_uses == old @phone_uses and @last_used == old @last_used
  claim @timetable.free_at == old @timetable.free_at

  if @timetable.calls.size >= max_waiting_calls { fail Refusal.too_many_calls }
  if not @has_room_for_app(request.app) { fail Refusal.too_many_apps }
  ready = on_clock(@now + request.work_ms)
  air_ms = @radio.air_time(request.size)
  earliest = on_clock(@timetable.earliest_arrival(ready, air_ms))
  deadline = match request.wait {
    :urgent => earliest
    :up_to(wait) => on_clock(@now + wait)
  }

  call = Call {
    id: @accepted_count + 1,
    app: request.app,
    job: request.job,
    size: request.size,
    air_ms,
    called: @now,
    ready,
    deadline,
    is_urgent: request.wait is :urgent,
    is_round,
  }

  if not @timetable.book(call) { fail Refusal.too_soon(earliest - @now) }

  @accepted_count = call.id
  @accepted = proof_only(@accepted + [call])
  @baseline.add(call)
  if is_round { @tallies.get_or_insert(call.app, Tally {}).accepted += 1 }
  call
}

// Counts something that the phone sends, in both bills.
fn Phone.use_radio(edit self, app: Str) {
  proved require has_app(@accepted, app)
  claim @phone_uses == old @phone_uses + [history.phone_use(app, @now)]

  @phone_uses = proof_only(@phone_uses + [history.phone_use(app, @now)])
  @last_used = max(@last_used, @now)
  @linger_from = @now
  @meter.record(app, @now, 0)
  @baseline.use_radio(app, @now)
}

fn Phone.has_room_for_app(self, app: Str) -> Bool {
  @meter.has_app(app) or @meter.app_count() < max_apps
}

// Moves the clock on to `time`, and returns the replies that have left by then.
fn Phone.wait_until(edit self, time: Millis) -> List<Reply> {
  proved require @now <= time and every each in @repeats { time < each.due }
  claim @now == time and sends(old @timetable, result, @timetable)
  claim every reply in result { reply.start <= @now }
  claim @sent == old @sent + result and @accepted == old @accepted
  claim keep_promises(old self, result, @now + 1)
  claim @timetable.free_at == max(@now, last_arrival(result, old @timetable.free_at))

  replies = @send_until(time)
  @timetable.wait_until(time)
  @now = time
  replies
}

// Ends the repeats, moves the clock on until every reply has arrived, and returns those that hadn't
// left.
pub fn Phone.finish(edit self) -> List<Reply> {
  claim sends(old @timetable, result, @timetable) and @timetable.calls.is_empty()
  claim @sent == old @sent + result and @accepted == old @accepted
  claim keep_promises(old self, result, @now + 1)
  claim @repeats.is_empty() and @phone_uses == old @phone_uses and @linger == old @linger

  // The clock stops as the last reply arrives.
  claim @now == last_arrival(result, old @timetable.free_at)

  @repeats.clear()
  replies = @send_until(end_of_clock)
  @now = @timetable.free_at
  replies
}

pub data Report { timed: Bill, immediate: Bill, tallies: Map<Text, Tally> }

// Both bills run on until every accepted call is answered and the radio is asleep. If they stopped
// at the present, a reply that's being held would look as if it were free.
pub fn Phone.report(self) -> Report {
  // Both count every use by the phone and every accepted call's reply, on the same radio.
  claim result.timed.is_final(@radio) and result.immediate.is_final(@radio)
  claim counts_as_sent(result.timed, @phone_uses, @finished().sent)
  claim baseline.counts_at_once(result.immediate, @phone_uses, @accepted)

  // So no saving comes from leaving out an app, or any time on the air.
  claim leaves_nothing_out(result.timed, @accepted)
  claim leaves_nothing_out(result.immediate, @accepted)

  finished = @finished()
  spec sent = finished.sent
  report = Report {
    timed: finished.meter.final_bill(),
    immediate: (copy @baseline).final_bill(),
    tallies: finished.tallies,
  }

  proof nothing_is_left_out_as_sent(report.timed, @phone_uses, @accepted, sent)
  proof nothing_is_left_out_at_once(report.immediate, @phone_uses, @accepted)
  report
}

fn Phone.finished(self) -> Phone {
  claim result.accepted == @accepted and result.phone_uses == @phone_uses and result.radio == @radio
  claim @sent.is_prefix_of(result.sent) and result.timetable.calls.is_empty()

  var finished = self
  _ = finished.finish()
  finished
}

// Sends each reply that's to leave by `time`, and returns them. The clock stops as the last leaves.
fn Phone.send_until(edit self, time: Millis) -> List<Reply> {
  proved require every each in @repeats { time < each.due }
  claim sends(old @timetable, result, @timetable) and old @now <= @now <= max(old @now, time)
  claim @timetable.calls.is_empty() or time < @timetable.starts[0]
  claim every reply in result { reply.start <= time }
  claim @sent == old @sent + result and @accepted == old @accepted
  claim keep_promises(old self, result, time + 1)
  claim @timetable.free_at == last_arrival(result, old @timetable.free_at)

  var replies = List<Reply>()
  while @next_departure() is some(next) {
    invariant @has_sent(old self, replies)

    // The promises have held up to the moment when the link is next free.
    invariant keep_promises(old self, replies, @timetable.free_at)

    proof promises_hold_until_departure(old self, replies, self, next)
    if next.start > time { break }
    spec waiting = self
    reply = @send(next)
    proof promises_hold_after_departure(old self, replies, waiting, next, reply, self)
    replies.push(reply)
  }

  proof promises_hold_once_empty(old self, replies, @timetable, time + 1)
  replies
}

fn Phone.next_departure(self) -> Departure? {
  policy.next_departure(@timetable, @last_used, last_moment(@linger, @linger_from), @radio)
}

// Moves the clock on to the departure, and puts its reply on the air.
fn Phone.send(edit self, departure: Departure) -> Reply {
  proved require @timetable.can_send(departure.position, departure.start)
  proved require every each in @repeats { departure.start < each.due }
  claim @has_sent_one(old self, departure, result)

  call = @timetable.send(departure.position, departure.start)
  reply = Reply { call, start: departure.start, reason: departure.reason }
  @now = reply.start
  @last_used = @timetable.free_at
  if @meter.is_asleep(@now) { @linger_from = @now }
  @meter.record(call.app, @now, call.air_ms)
  @sent = proof_only(@sent + [reply])
  tally_reply(edit @tallies, reply)
  reply
}

fn last_moment(limit: Millis?, from: Millis) -> Int? { from + try limit }

fn on_clock(time: Int) -> Millis { Millis.of(time) else fail Refusal.past_end_of_clock }
