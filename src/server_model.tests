// What a client should read for each line that it sends, written from README.md. It puts the plain
// phone and the plain radio together, and shares no code with the parser or the printer.
import ./phone_model { Ask, Event, Outcome, PhoneModel, Sent }
import ./radio { Radio }
import ./radio_model { BillModel }

// The numbers are small, so that jobs, deadlines and tails often meet.
pub type App = mail | chat | maps
pub type Short = Int where 0 <= it <= 40
pub type Brief = Int where 0 <= it <= 25
pub type Long = Int where 0 <= it <= 120
pub type Bytes = Int where 0 <= it <= 20
pub type Power = Int where 0 <= it <= 7
pub type Speed = Int where 1 <= it <= 3

pub data SmallRadio { wake_uj: Short, active_mw: Power, idle_mw: Power, tail: Short, speed: Speed }

// An urgent call has no `wait`.
pub data Call { app: App, work: Short, size: Bytes, wait: Long? }
pub type Calls = List<Call> where it.size <= 6
pub type Other = finish | report | radio(SmallRadio) | linger(Brief?) | bodies(Bool) | mistake

// Most of the lines are calls, or the link would seldom be crowded.
pub data Turn { calls: Calls, other: Other?, elapsed: Short }
pub type Turns = List<Turn> where it.size <= 12
pub type StartTime = Int where 0 <= it <= phone_model.last_time

// A client describes its radio, moves its clock to `start`, may set a limit, and then takes its
// turns.
pub data Script { radio: SmallRadio, start: StartTime, linger: Brief?, turns: Turns }

// A session with repeats is shorter, since one can start a round in every millisecond. It can't
// reach the limits on calls, repeats or rounds.
pub type Poll = sync | feed
pub type Period = Int where 1 <= it <= 25
pub type Change = repeat(Call, Poll, Period) | stop(App, Poll) | call(Call)
pub type Changes = List<Change> where it.size <= 4
pub data PollingTurn { changes: Changes, other: Other?, elapsed: Brief }
pub type PollingTurns = List<PollingTurn> where it.size <= 6
pub data PollingScript { radio: SmallRadio, start: StartTime, linger: Brief?, turns: PollingTurns }

// Neither has its last newline.
pub data Exchange { line: Text, answer: Text }

data ServerModel { phone: PhoneModel, has_bodies: Bool = true }

pub fn Script.exchanges(self) -> List<Exchange> {
  var server = ServerModel { phone: PhoneModel { radio: radio.lte } }
  var exchanges: List<Exchange> = [server.set_radio(@radio), server.advance(@start)]
  if @linger is not none { exchanges.push(server.other(:linger(@linger))) }
  for turn in @turns {
    for call in turn.calls { exchanges.push(server.call(call)) }
    if turn.other is some(other) { exchanges.push(server.other(other)) }
    exchanges.push(server.advance(turn.elapsed))
  }

  exchanges.push(server.other(:report))
  exchanges.push(server.other(:finish))
  exchanges
}

pub fn PollingScript.exchanges(self) -> List<Exchange> {
  var server = ServerModel { phone: PhoneModel { radio: radio.lte } }
  var exchanges: List<Exchange> = [server.set_radio(@radio), server.advance(@start)]
  if @linger is not none { exchanges.push(server.other(:linger(@linger))) }
  for turn in @turns {
    for change in turn.changes { exchanges.push(server.change(change)) }
    exchanges.push(server.advance(turn.elapsed))
    if turn.other is some(other) { exchanges.push(server.other(other)) }
  }

  exchanges.push(server.other(:report))
  exchanges.push(server.other(:finish))
  exchanges
}

fn ServerModel.change(edit self, change: Change) -> Exchange {
  match change {
    :call(call) => @call(call)
    :repeat(call, poll, period) => {
      ask = call.ask(poll.name)
      Exchange {
        line: "repeat {arguments(ask)} {period}",
        answer: verdict(@phone.repeat(ask, period)),
      }
    }
    :stop(app, poll) => {
      answer = if @phone.stop(app.name, poll.name) { "ok" } else { "refused not_repeating" }
      Exchange { line: "stop {app.name} {poll.name}", answer }
    }
  }
}

fn ServerModel.other(edit self, other: Other) -> Exchange {
  match other {
    :finish => {
      events = @phone.finish()
      Exchange { line: "finish", answer: @event_lines(events) }
    }
    :report => Exchange { line: "report", answer: @report() }
    :radio(small) => @set_radio(small)
    :linger(limit) => {
      @phone.linger = limit
      Exchange { line: if limit is some(ms) { "linger {ms}" } else { "linger off" }, answer: "ok" }
    }
    :bodies(is_on) => {
      @has_bodies = is_on
      Exchange { line: if is_on { "bodies on" } else { "bodies off" }, answer: "ok" }
    }
    :mistake => Exchange { line: "advance -1", answer: "error usage: advance MS" }
  }
}

fn ServerModel.call(edit self, call: Call) -> Exchange {
  ask = call.ask("job{call.work}")
  Exchange { line: "call {arguments(ask)}", answer: verdict(@phone.call(ask)) }
}

fn Call.ask(self, name: Str) -> Ask {
  Ask { app: @app.name, name, work_ms: @work, size: @size, wait: @wait }
}

fn arguments(ask: Ask) -> Text {
  wait_word = if ask.wait is some(ms) { "{ms}" } else { "urgent" }
  "{ask.app} {ask.name} {ask.work_ms} {ask.size} {wait_word}"
}

fn verdict(outcome: Outcome) -> Text {
  match outcome {
    :accepted(job) => "accepted {job.id} deadline={job.due}"
    :refused(reason) => "refused {reason}"
  }
}

fn ServerModel.advance(edit self, elapsed: Int) -> Exchange {
  line = "advance {elapsed}"
  if @phone.now + elapsed > phone_model.last_time {
    return Exchange { line, answer: "refused past_end_of_clock" }
  }

  events = @phone.advance(elapsed)
  Exchange { line, answer: @event_lines(events) }
}

fn ServerModel.set_radio(edit self, small: SmallRadio) -> Exchange {
  SmallRadio { wake_uj, active_mw, idle_mw, tail, speed } = small
  line = "radio {wake_uj} {active_mw} {idle_mw} {tail} {speed}"
  if not @phone.accepted.is_empty() { return Exchange { line, answer: "refused radio_in_use" } }

  @phone.radio = Radio { wake_uj, active_mw, idle_mw, tail_ms: tail, bytes_per_ms: speed }
  Exchange { line, answer: "ok" }
}

fn ServerModel.event_lines(self, events: [Event]) -> Text {
  var text = ""
  for event in events {
    match event {
      :reply(Sent { job, start, why }) => {
        text.add("reply {job.id} {job.app} {job.name} bytes={job.size} ")
        text.add("sent={start} arrives={start + job.air_ms} held={start - job.ready} why={why}\n")
        if @has_bodies { text.add("{".".repeat(job.size)}\n") }
      }
      :round(ask, time, :accepted(job)) =>
        text.add("round {job.id} {ask.app} {ask.name} at={time} deadline={job.due}\n")
      :round(ask, time, :refused(reason)) =>
        text.add("skipped {ask.app} {ask.name} at={time} {reason}\n")
    }
  }

  "{text}now {@phone.now}"
}

fn ServerModel.report(self) -> Text {
  var finished = copy @phone
  _ = finished.finish()
  at_once = radio_model.in_turn(finished.all_at_once)
  timed = radio_model.bill_for(finished.radio_uses, finished.radio)
  immediate = radio_model.bill_for(at_once, finished.radio)

  var text = ""
  apps = Set.of(finished.accepted.map(job => job.app))
  for app in apps {
    text.add("app {app} {energies(timed.shares[app], immediate.shares[app])}\n")
  }

  for app in apps {
    rounds = finished.sent.filter(sent => sent.job.is_round and sent.job.app == app)
    held = rounds.map(sent => sent.start - sent.job.ready).max() else continue
    skipped =
      finished.events.count(event => event is :round(ask, _, :refused(_)) and ask.app == app)
    text.add("rounds {app} accepted={rounds.size} skipped={skipped} longest_held={held}\n")
  }

  text.add("radio timed {counts(timed)}\nradio immediate {counts(immediate)}\n")
  "{text}total {energies(timed.shares.values().sum(), immediate.shares.values().sum())}"
}

fn counts(bill: BillModel) -> Text {
  "wakeups={bill.wakeups} active_ms={bill.active_ms} idle_ms={bill.idle_ms}"
}

fn energies(timed: Int, immediate: Int) -> Text {
  "timed_mj={mj(timed)} immediate_mj={mj(immediate)} saved_mj={mj(immediate - timed)}"
}

fn mj(uj: Int) -> Text {
  "{if uj < 0 { "-" } else { "" }}{uj.abs() / 1000}.{(uj.abs() % 1000).zero_pad(3)}"
}
