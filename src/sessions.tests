// Plays generated steps on a phone with no server, and checks what came out against the rules in
// NOTES.md, and against the plain models of the phone and its radio. Nothing repeats here: a
// `repeat` is just a call, and a `stop` or an aside does nothing. main.tests covers those.
import ./meter { Bill }
import ./phone { Phone, Reply, Report, Request, Wait }
import ./phone_model { Ask, PhoneModel, Sent }
import ./radio { Radio }
import ./radio_model { BillModel, Use, call_at, reply_at }
import ./script { Short, Step, Steps }
import ./timetable { Call }

// The tail is short, so that the radio often sleeps.
type TailMs = Int where 0 <= it <= 15

fn radio_with(tail_ms: TailMs) -> Radio {
  Radio { wake_uj: 11, active_mw: 7, idle_mw: 5, tail_ms, bytes_per_ms: 2 }
}

// `due` is the deadline that the client asked for, or for an urgent call the one it was promised.
data Accepted { call: Call, time: Int, ready: Int, air_ms: Int, due: Int }

data Session {
  phone: Phone,
  accepted: List<Accepted> = [],
  replies: List<Reply> = [],
  radio_uses: List<Use> = [],  // the calls and the replies, as they happened
  report: Report,              // from just before the last `finish`
}

// Takes the steps, and then finishes.
fn play(take phone: Phone, steps: [Step]) -> Session {
  var session = Session { report: phone.report(), phone }
  for step in steps { session.take_step(step) }
  session.report = session.phone.report()
  session.take_step(:finish)
  session
}

fn Session.take_step(edit self, step: Step) {
  match step {
    :call(job, wait) => @call(job.ask(wait))
    :urgent(job) => @call(job.ask(none))
    :repeat(job, wait, _, _) => @call(job.ask(wait))
    :advance(elapsed) => @receive(@phone.advance_toward(@phone.end_of_advance(elapsed)).replies)
    :linger(limit) => @phone.set_linger(limit)
    :finish => @receive(@phone.finish())
    :stop(_, _) | :aside(_) => {}
  }
}

fn Session.call(edit self, ask: Ask) {
  Ask { app, name, work_ms, size, wait } = ask
  allowed: Wait = if wait is some(ms) { :up_to(ms) } else { :urgent }
  request = Request { app, job: name, work_ms, size, wait: allowed }
  call = @phone.accept(request) catch :too_soon(_) { return }
  now = @phone.now
  @radio_uses.push(call_at(app, now))
  @accepted.push(Accepted {
    call,
    time: now,
    ready: now + work_ms,
    air_ms: max((size + 1) / 2, 1),
    due: if wait is some(ms) { now + ms } else { call.deadline },
  })
}

fn Session.receive(edit self, replies: [Reply]) {
  @replies.extend(replies)
  for reply in replies {
    @radio_uses.push(reply_at(reply.call.app, reply.start, reply.call.air_ms))
  }
}

fn Session.start_of(self, accepted: Accepted) -> Int {
  @replies.first_where(reply => reply.call.id == accepted.call.id)?.start else panic("no reply")
}

test "every accepted call gets one reply, after its job and in time" (steps: Steps, tail: TailMs) {
  session = play(Phone.new(radio_with(tail)), steps)
  expect session.replies.map(reply => reply.call.id).sorted()
    == List.filled_by(session.accepted.size, i => i + 1)
  for accepted in session.accepted {
    expect accepted.ready <= session.start_of(accepted) <= accepted.due - accepted.air_ms
  }
}

fn in_single_milliseconds(step: Step) -> List<Step> {
  :advance(elapsed) = step else return [step]
  [Step.advance(0)] + List.filled(elapsed, Step.advance(1))
}

test "it makes no difference how the client divides an advance" (steps: Steps, tail: TailMs) {
  phone = Phone.new(radio_with(tail))
  expect play(phone, steps.flat_map(in_single_milliseconds)).replies == play(phone, steps).replies
}

// Whenever an urgent reply waits while the link is unused, it would have overlapped the time of an
// accepted job that hadn't finished. So it never waits for a reply that's being held.
test "an urgent reply waits only for the link" (steps: Steps, tail: TailMs) {
  session = play(Phone.new(radio_with(tail)), steps)
  sent = session.accepted.map(accepted => (accepted, session.start_of(accepted)))
  for (urgent, urgent_start) in sent {
    if not urgent.call.is_urgent { continue }
    for time in urgent.ready..urgent_start {
      expect sent.any(((other, start)) => {
        is_on_air = start <= time < start + other.air_ms
        is_on_air or other.time <= time < other.ready < time + urgent.air_ms
      })
    }
  }
}

fn play_on_model(take model: PhoneModel, steps: [Step]) -> List<Sent> {
  for step in steps {
    match step {
      :call(job, wait) => _ = model.call(job.ask(wait))
      :urgent(job) => _ = model.call(job.ask(none))
      :repeat(job, wait, _, _) => _ = model.call(job.ask(wait))
      :advance(elapsed) => _ = model.advance(elapsed)
      :linger(limit) => model.linger = limit
      :finish => _ = model.finish()
      :stop(_, _) | :aside(_) => {}
    }
  }

  _ = model.finish()
  model.sent
}

// Both phones begin with `unfinished` calls, whose jobs outlast the steps. The plain one only
// counts those, so its ids are that much lower.
fn expect_same_departures(steps: [Step], radio: Radio, unfinished: Int) {
  var phone = Phone.new(radio)
  for _ in 0..unfinished {
    _ = phone.accept(Request { app: "slow", job: "job", work_ms: 1 << 30, size: 0, wait: :urgent })
  }

  replies = play(phone, steps).replies.filter(each => each.call.app != "slow")
  modeled = play_on_model(PhoneModel { radio, unfinished }, steps)
  expect replies.map(each => (each.call.id - unfinished, Int(each.start), Text(each.reason.name)))
    == modeled.map(each => (each.job.id, each.start, each.why))
}

test "each reply leaves when a plain phone would send it, and for the same reason" (
  steps: Steps,
  tail: TailMs,
  wake_uj: Short,
) {
  expect_same_departures(steps, Radio { ..radio_with(tail), wake_uj }, unfinished: 0)
}

// There are too few steps to reach the limit on waiting calls.
type FewSteps = List<Step> where it.size <= 100
type Room = Int where 0 <= it <= 5

test "each reply leaves when a plain phone would send it, with about 900 calls waiting" (
  drawn: FewSteps,
  tail: TailMs,
  wake_uj: Short,
  room: Room,
) {
  // A `finish` would empty the phone.
  steps = drawn.map(step => if step is :finish { Step.advance(40) } else { step })
  expect_same_departures(steps, Radio { ..radio_with(tail), wake_uj }, unfinished: 900 - room)
}

fn expect_agreement(bill: Bill, model: BillModel) {
  expect (bill.wakeups, bill.active_ms, bill.idle_ms)
    == (model.wakeups, model.active_ms, model.idle_ms)
  expect bill.total() == model.shares.values().sum()
  expect bill.shares == model.shares
}

test "both bills agree with a model of the radio" (steps: Steps, tail: TailMs) {
  radio = radio_with(tail)
  session = play(Phone.new(radio), steps)
  immediate = radio_model.in_turn(session.accepted.flat_map(each => {
    [call_at(each.call.app, each.time), reply_at(each.call.app, each.ready, each.air_ms)]
  }))

  expect_agreement(session.report.timed, radio_model.bill_for(session.radio_uses, radio))
  expect_agreement(session.report.immediate, radio_model.bill_for(immediate, radio))
}
