// Plays generated sessions, and checks what came out against the rules in NOTES.md. The energy
// model here steps through every millisecond, and shares no code with the meter or the baseline.
import ./meter { Bill }
import ./phone { Phone, Reply, Report, Request }
import ./phone_model { PhoneModel }
import ./radio { Radio }
import ./timetable { Call }

// The numbers are small, so that jobs, deadlines and tails often meet.
type App = mail | chat | maps
type Short = Int where 0 <= it <= 40
type Long = Int where 0 <= it <= 120
type Bytes = Int where 0 <= it <= 20
type TailMs = Int where 0 <= it <= 15

type Step =
  | call(app: App, work: Short, size: Bytes, wait: Long)
  | urgent(app: App, work: Short, size: Bytes)
  | advance(Short)

fn radio_with(tail_ms: TailMs) -> Radio {
  Radio { wake_uj: 11, active_mw: 7, idle_mw: 5, tail_ms, bytes_per_ms: 2 }
}

// `due` is the deadline that the client asked for, or for an urgent call the one it was promised.
data Accepted { call: Call, time: Int, ready: Int, air_ms: Int, due: Int }
data Session { accepted: List<Accepted>, replies: List<Reply>, report: Report }

fn play(steps: [Step], radio: Radio, ticks_by_one: Bool = false) -> Session {
  var phone = Phone.new(radio), accepted = List<Accepted>(), replies = List<Reply>()
  for step in steps {
    request = match step {
      :call(app, work_ms, size, wait) => Request {
        app: app.name,
        job: "job",
        work_ms,
        size,
        wait: :up_to(wait),
      }
      :urgent(app, work_ms, size) => Request {
        app: app.name,
        job: "job",
        work_ms,
        size,
        wait: :urgent,
      }
      :advance(elapsed) => {
        replies.append(phone.advance(if ticks_by_one { 0 } else { elapsed }))
        if ticks_by_one {
          for _ in 0..elapsed { replies.append(phone.advance(1)) }
        }

        continue
      }
    }

    call = phone.accept(request) catch :too_soon(_) { continue }
    accepted.push(Accepted {
      call,
      time: phone.now,
      ready: phone.now + request.work_ms,
      air_ms: max((request.size + 1) / 2, 1),
      due: if request.wait is :up_to(wait) { phone.now + wait } else { call.deadline },
    })
  }

  report = phone.report()
  replies.append(phone.finish())
  Session { accepted, replies, report }
}

fn Session.start_of(self, accepted: Accepted) -> Int {
  @replies.first_where(reply => reply.call.id == accepted.call.id)?.start else panic("no reply")
}

test "every accepted call gets one reply, after its job and in time" (
  steps: List<Step>,
  tail: TailMs,
) {
  session = play(steps, radio_with(tail))
  expect session.replies.map(reply => reply.call.id).sorted()
    == List.filled_by(session.accepted.size, i => i + 1)
  for accepted in session.accepted {
    expect accepted.ready <= session.start_of(accepted) <= accepted.due - accepted.air_ms
  }
}

test "it makes no difference how the client divides an advance" (steps: List<Step>, tail: TailMs) {
  expect play(steps, radio_with(tail), ticks_by_one: true).replies
    == play(steps, radio_with(tail)).replies
}

// Whenever an urgent reply waits while the link is unused, it would have overlapped the time of an
// accepted job that hadn't finished. So it never waits for a reply that's being held.
test "an urgent reply waits only for the link" (steps: List<Step>, tail: TailMs) {
  session = play(steps, radio_with(tail))
  sent = session.accepted.map(accepted => (accepted, session.start_of(accepted)))
  for (urgent, urgent_start) in sent {
    if not urgent.call.is_urgent { continue }
    for time in urgent.ready..urgent_start {
      expect sent.any(((other, start)) => {
        is_on_air = start <= time < start + other.air_ms
        is_on_air or other.time <= time < other.ready < time + urgent.air_ms
      })
    }
  }
}

// Each reply's id, when it leaves and why.
fn modeled_departures(steps: [Step], radio: Radio) -> List<(Int, Int, Text)> {
  var model = PhoneModel { radio }
  for step in steps {
    match step {
      :call(app, work_ms, size, wait) => _ = model.call(app.name, work_ms, size, wait)
      :urgent(app, work_ms, size) => _ = model.call(app.name, work_ms, size, none)
      :advance(elapsed) => _ = model.advance(elapsed)
    }
  }

  _ = model.finish()
  model.sent.map(sent => (sent.job.id, sent.start, sent.why))
}

test "each reply leaves when a plain phone would send it, and for the same reason" (
  steps: List<Step>,
  tail: TailMs,
  wake_uj: Short,
) {
  radio = Radio { ..radio_with(tail), wake_uj }
  replies = play(steps, radio).replies
  expect replies.map(reply => (reply.call.id, Int(reply.start), Text(reply.reason.name)))
    == modeled_departures(steps, radio)
}

// One app's use of the radio. A call takes no time.
data Use { app: Text, start: Int, end: Int }

// An app's share is kept in sixths of a microjoule, which any number of the apps can split evenly.
data Model {
  wakeups: Int = 0,
  active_ms: Int = 0,
  idle_ms: Int = 0,
  bursts: Int = 0,
  sixths: Map<Text, Int> = Map(),
}

fn Model.charge(edit self, apps: Set<Text>, energy: Int) {
  for app in apps { @sixths.get_or_insert(app, 0) += energy * 6 / apps.size }
}

fn run_model(radio_uses: [Use], radio: Radio) -> Model {
  var model = Model {}, burst = Set<Text>(), overhead = 0, was_on_air = false, sleeps_at = -1
  for time in 0..=(radio_uses.map(each_use => each_use.end).max() else 0) + radio.tail_ms {
    starting = radio_uses.filter(each_use => each_use.start == time)
    if not starting.is_empty() and not was_on_air {
      model.charge(burst, overhead)
      model.bursts += 1
      burst = Set()
      overhead = if time > sleeps_at { radio.wake_uj } else { 0 }
      if time > sleeps_at { model.wakeups += 1 }
    }

    for each_use in starting {
      burst.add(each_use.app)
      sleeps_at = max(sleeps_at, each_use.end + radio.tail_ms)
    }

    on_air = radio_uses.filter(each_use => each_use.start <= time < each_use.end)
    expect on_air.size <= 1
    was_on_air = not on_air.is_empty()
    if on_air.first() is some(sending) {
      model.active_ms += 1
      model.sixths.get_or_insert(sending.app, 0) += radio.active_mw * 6
    } else if time < sleeps_at {
      model.idle_ms += 1
      overhead += radio.idle_mw
    }
  }

  model.charge(burst, overhead)
  model
}

fn expect_agreement(bill: Bill, model: Model) {
  expect (bill.wakeups, bill.active_ms, bill.idle_ms)
    == (model.wakeups, model.active_ms, model.idle_ms)
  expect bill.total() * 6 == model.sixths.values().sum()
  expect bill.shares.size == model.sixths.size
  for app, share in bill.shares {
    // Each burst rounds an app's share by less than a microjoule.
    expect (share * 6 - model.sixths[app]).abs() < 6 * model.bursts
  }
}

test "both bills agree with a model of the radio" (steps: List<Step>, tail: TailMs) {
  radio = radio_with(tail)
  session = play(steps, radio)
  calls = session.accepted.map(each => Use { app: each.call.app, start: each.time, end: each.time })

  var timed = copy calls, immediate = copy calls, free_at = 0
  for accepted in session.accepted.sorted_by(each => each.ready) {
    app = accepted.call.app
    timed_start = session.start_of(accepted)
    timed.push(Use { app, start: timed_start, end: timed_start + accepted.air_ms })

    start = max(free_at, accepted.ready)
    free_at = start + accepted.air_ms
    immediate.push(Use { app, start, end: free_at })
  }

  expect_agreement(session.report.timed, run_model(timed, radio))
  expect_agreement(session.report.immediate, run_model(immediate, radio))
}
