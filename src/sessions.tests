// Plays generated sessions, and checks what came out against the rules in NOTES.md, and against
// the plain models of the phone and its radio.
import ./meter { Bill }
import ./phone { Phone, Reply, Report, Request }
import ./phone_model { Ask, PhoneModel }
import ./radio { Radio }
import ./radio_model { BillModel, Use, call_at, reply_at }
import ./timetable { Call }

// The numbers are small, so that jobs, deadlines and tails often meet.
type App = mail | chat | maps
type Short = Int where 0 <= it <= 40
type Long = Int where 0 <= it <= 120
type Bytes = Int where 0 <= it <= 20
type TailMs = Int where 0 <= it <= 15

type Step =
  | call(app: App, work: Short, size: Bytes, wait: Long)
  | urgent(app: App, work: Short, size: Bytes)
  | advance(Short)
  | linger(TailMs?)
  | finish

fn radio_with(tail_ms: TailMs) -> Radio {
  Radio { wake_uj: 11, active_mw: 7, idle_mw: 5, tail_ms, bytes_per_ms: 2 }
}

// `due` is the deadline that the client asked for, or for an urgent call the one it was promised.
data Accepted { call: Call, time: Int, ready: Int, air_ms: Int, due: Int }

data Session {
  accepted: List<Accepted> = [],
  replies: List<Reply> = [],
  radio_uses: List<Use> = [],  // the calls and the replies, as they happened
  report: Report,
}

fn Session.advance(edit self, edit phone: Phone, elapsed: Short) {
  @receive(phone.advance_toward(phone.end_of_advance(elapsed)).replies)
}

fn Session.receive(edit self, replies: [Reply]) {
  @replies.extend(replies)
  for reply in replies {
    @radio_uses.push(reply_at(reply.call.app, reply.start, reply.call.air_ms))
  }
}

// The phone first accepts `unfinished` calls, whose jobs outlast the steps.
fn play(steps: [Step], radio: Radio, ticks_by_one: Bool = false, unfinished: Int = 0) -> Session {
  var phone = Phone.new(radio), session = Session { report: phone.report() }
  for _ in 0..unfinished {
    _ = phone.accept(Request { app: "slow", job: "job", work_ms: 1 << 30, size: 0, wait: :urgent })
  }

  for step in steps {
    request = match step {
      :call(app, work_ms, size, wait) => Request {
        app: app.name,
        job: "job",
        work_ms,
        size,
        wait: :up_to(wait),
      }
      :urgent(app, work_ms, size) => Request {
        app: app.name,
        job: "job",
        work_ms,
        size,
        wait: :urgent,
      }
      :advance(elapsed) => {
        session.advance(edit phone, if ticks_by_one { 0 } else { elapsed })
        if ticks_by_one {
          for _ in 0..elapsed { session.advance(edit phone, 1) }
        }

        continue
      }
      :linger(limit) => {
        phone.set_linger(limit)
        continue
      }
      :finish => {
        session.receive(phone.finish())
        continue
      }
    }

    call = phone.accept(request) catch :too_soon(_) { continue }
    session.radio_uses.push(call_at(request.app, phone.now))
    session.accepted.push(Accepted {
      call,
      time: phone.now,
      ready: phone.now + request.work_ms,
      air_ms: max((request.size + 1) / 2, 1),
      due: if request.wait is :up_to(wait) { phone.now + wait } else { call.deadline },
    })
  }

  session.report = phone.report()
  session.receive(phone.finish())
  session
}

fn Session.start_of(self, accepted: Accepted) -> Int {
  @replies.first_where(reply => reply.call.id == accepted.call.id)?.start else panic("no reply")
}

test "every accepted call gets one reply, after its job and in time" (
  steps: List<Step>,
  tail: TailMs,
) {
  session = play(steps, radio_with(tail))
  expect session.replies.map(reply => reply.call.id).sorted()
    == List.filled_by(session.accepted.size, i => i + 1)
  for accepted in session.accepted {
    expect accepted.ready <= session.start_of(accepted) <= accepted.due - accepted.air_ms
  }
}

test "it makes no difference how the client divides an advance" (steps: List<Step>, tail: TailMs) {
  expect play(steps, radio_with(tail), ticks_by_one: true).replies
    == play(steps, radio_with(tail)).replies
}

// Whenever an urgent reply waits while the link is unused, it would have overlapped the time of an
// accepted job that hadn't finished. So it never waits for a reply that's being held.
test "an urgent reply waits only for the link" (steps: List<Step>, tail: TailMs) {
  session = play(steps, radio_with(tail))
  sent = session.accepted.map(accepted => (accepted, session.start_of(accepted)))
  for (urgent, urgent_start) in sent {
    if not urgent.call.is_urgent { continue }
    for time in urgent.ready..urgent_start {
      expect sent.any(((other, start)) => {
        is_on_air = start <= time < start + other.air_ms
        is_on_air or other.time <= time < other.ready < time + urgent.air_ms
      })
    }
  }
}

// Each reply's id, when it leaves and why.
fn modeled_departures(steps: [Step], radio: Radio, unfinished: Int = 0) -> List<(Int, Int, Text)> {
  var model = PhoneModel { radio, unfinished }
  for step in steps {
    match step {
      :call(app, work_ms, size, wait) =>
        _ = model.call(Ask { app: app.name, name: "job", work_ms, size, wait })
      :urgent(app, work_ms, size) =>
        _ = model.call(Ask { app: app.name, name: "job", work_ms, size, wait: none })
      :advance(elapsed) => _ = model.advance(elapsed)
      :linger(limit) => model.linger = limit
      :finish => _ = model.finish()
    }
  }

  _ = model.finish()
  model.sent.map(sent => (sent.job.id, sent.start, sent.why))
}

test "each reply leaves when a plain phone would send it, and for the same reason" (
  steps: List<Step>,
  tail: TailMs,
  wake_uj: Short,
) {
  radio = Radio { ..radio_with(tail), wake_uj }
  replies = play(steps, radio).replies
  expect replies.map(reply => (reply.call.id, Int(reply.start), Text(reply.reason.name)))
    == modeled_departures(steps, radio)
}

// There are too few steps to reach the limit on waiting calls.
type FewSteps = List<Step> where it.size <= 100
type Room = Int where 0 <= it <= 5

test "each reply leaves when a plain phone would send it, with about 900 calls waiting" (
  drawn: FewSteps,
  tail: TailMs,
  wake_uj: Short,
  room: Room,
) {
  radio = Radio { ..radio_with(tail), wake_uj }
  unfinished = 900 - room
  steps = drawn.map(step => if step is :finish { Step.advance(40) } else { step })
  replies =
    play(steps, radio, unfinished: unfinished).replies.filter(each => each.call.app != "slow")
  expect replies.map(each => (each.call.id - unfinished, Int(each.start), Text(each.reason.name)))
    == modeled_departures(steps, radio, unfinished)
}

fn expect_agreement(bill: Bill, model: BillModel) {
  expect (bill.wakeups, bill.active_ms, bill.idle_ms)
    == (model.wakeups, model.active_ms, model.idle_ms)
  expect bill.total() == model.shares.values().sum()
  expect bill.shares == model.shares
}

test "both bills agree with a model of the radio" (steps: List<Step>, tail: TailMs) {
  radio = radio_with(tail)
  session = play(steps, radio)
  immediate = radio_model.in_turn(session.accepted.flat_map(each => {
    [call_at(each.call.app, each.time), reply_at(each.call.app, each.ready, each.air_ms)]
  }))

  expect_agreement(session.report.timed, radio_model.bill_for(session.radio_uses, radio))
  expect_agreement(session.report.immediate, radio_model.bill_for(immediate, radio))
}
