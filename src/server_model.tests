// What a client should read for each line that it sends, written from README.md. It puts the plain
// phone and the plain radio together, and shares no code with the parser or the printer.
import ./phone_model { Ask, Event, Outcome, PhoneModel, Sent }
import ./radio { Radio }
import ./radio_model { BillModel }
import ./script { Limit, Opening, SmallRadio, Step }

// Neither has its last newline.
pub data Exchange { line: Text, answer: Text }

data ServerModel { phone: PhoneModel, has_bodies: Bool = true }

// Every session ends with a report and a `finish`.
pub fn exchanges(opening: Opening, steps: [Step]) -> List<Exchange> {
  var server = ServerModel { phone: PhoneModel { radio: radio.lte } }
  var session: List<Exchange> = [server.set_radio(opening.radio), server.advance(opening.start)]
  if opening.linger is not none { session.push(server.set_linger(opening.linger)) }
  for step in steps { session.push(server.take_step(step)) }
  session.push(server.take_step(:aside(:report)))
  session.push(server.take_step(:finish))
  session
}

fn ServerModel.take_step(edit self, step: Step) -> Exchange {
  match step {
    :call(job, wait) => @call(job.ask(wait))
    :urgent(job) => @call(job.ask(none))
    :repeat(job, wait, poll, period) => @repeat(Ask { ..job.ask(wait), name: poll.name }, period)
    :stop(app, poll) => @stop(app.name, poll.name)
    :advance(elapsed) => @advance(elapsed)
    :linger(limit) => @set_linger(limit)
    :finish => @finish()
    :aside(:report) => Exchange { line: "report", answer: @report() }
    :aside(:radio(small)) => @set_radio(small)
    :aside(:bodies(is_on)) => @set_bodies(is_on)
    :aside(:mistake) => Exchange { line: "advance -1", answer: "error usage: advance MS" }
  }
}

fn ServerModel.call(edit self, ask: Ask) -> Exchange {
  Exchange { line: "call {arguments(ask)}", answer: verdict(@phone.call(ask)) }
}

fn ServerModel.repeat(edit self, ask: Ask, period: Int) -> Exchange {
  answer = verdict(@phone.repeat(ask, period))
  Exchange { line: "repeat {arguments(ask)} {period}", answer }
}

fn ServerModel.stop(edit self, app: Str, name: Str) -> Exchange {
  answer = if @phone.stop(app, name) { "ok" } else { "refused not_repeating" }
  Exchange { line: "stop {app} {name}", answer }
}

fn arguments(ask: Ask) -> Text {
  wait_word = if ask.wait is some(ms) { "{ms}" } else { "urgent" }
  "{ask.app} {ask.name} {ask.work_ms} {ask.size} {wait_word}"
}

fn verdict(outcome: Outcome) -> Text {
  match outcome {
    :accepted(job) => "accepted {job.id} deadline={job.due}"
    :refused(reason) => "refused {reason}"
  }
}

fn ServerModel.advance(edit self, elapsed: Int) -> Exchange {
  line = "advance {elapsed}"
  if @phone.now + elapsed > phone_model.last_time {
    return Exchange { line, answer: "refused past_end_of_clock" }
  }

  events = @phone.advance(elapsed)
  Exchange { line, answer: @event_lines(events) }
}

fn ServerModel.finish(edit self) -> Exchange {
  events = @phone.finish()
  Exchange { line: "finish", answer: @event_lines(events) }
}

fn ServerModel.set_linger(edit self, limit: Limit?) -> Exchange {
  @phone.linger = limit
  Exchange { line: if limit is some(ms) { "linger {ms}" } else { "linger off" }, answer: "ok" }
}

fn ServerModel.set_bodies(edit self, is_on: Bool) -> Exchange {
  @has_bodies = is_on
  Exchange { line: if is_on { "bodies on" } else { "bodies off" }, answer: "ok" }
}

fn ServerModel.set_radio(edit self, small: SmallRadio) -> Exchange {
  SmallRadio { wake_uj, active_mw, idle_mw, tail, speed } = small
  line = "radio {wake_uj} {active_mw} {idle_mw} {tail} {speed}"
  if not @phone.accepted.is_empty() { return Exchange { line, answer: "refused radio_in_use" } }

  @phone.radio = Radio { wake_uj, active_mw, idle_mw, tail_ms: tail, bytes_per_ms: speed }
  Exchange { line, answer: "ok" }
}

fn ServerModel.event_lines(self, events: [Event]) -> Text {
  var text = ""
  for event in events {
    match event {
      :reply(Sent { job, start, why }) => {
        text.add("reply {job.id} {job.app} {job.name} bytes={job.size} ")
        text.add("sent={start} arrives={start + job.air_ms} held={start - job.ready} why={why}\n")
        if @has_bodies { text.add("{".".repeat(job.size)}\n") }
      }
      :round(ask, time, :accepted(job)) =>
        text.add("round {job.id} {ask.app} {ask.name} at={time} deadline={job.due}\n")
      :round(ask, time, :refused(reason)) =>
        text.add("skipped {ask.app} {ask.name} at={time} {reason}\n")
    }
  }

  "{text}now {@phone.now}"
}

fn ServerModel.report(self) -> Text {
  var finished = copy @phone
  _ = finished.finish()
  at_once = radio_model.in_turn(finished.all_at_once)
  timed = radio_model.bill_for(finished.radio_uses, finished.radio)
  immediate = radio_model.bill_for(at_once, finished.radio)

  var text = ""
  apps = Set.of(finished.accepted.map(job => job.app))
  for app in apps {
    text.add("app {app} {energies(timed.shares[app], immediate.shares[app])}\n")
  }

  for app in apps {
    rounds = finished.sent.filter(sent => sent.job.is_round and sent.job.app == app)
    held = rounds.map(sent => sent.start - sent.job.ready).max() else continue
    skipped =
      finished.events.count(event => event is :round(ask, _, :refused(_)) and ask.app == app)
    text.add("rounds {app} accepted={rounds.size} skipped={skipped} longest_held={held}\n")
  }

  text.add("radio timed {counts(timed)}\nradio immediate {counts(immediate)}\n")
  "{text}total {energies(timed.shares.values().sum(), immediate.shares.values().sum())}"
}

fn counts(bill: BillModel) -> Text {
  "wakeups={bill.wakeups} active_ms={bill.active_ms} idle_ms={bill.idle_ms}"
}

fn energies(timed: Int, immediate: Int) -> Text {
  "timed_mj={mj(timed)} immediate_mj={mj(immediate)} saved_mj={mj(immediate - timed)}"
}

fn mj(uj: Int) -> Text {
  "{if uj < 0 { "-" } else { "" }}{uj.abs() / 1000}.{(uj.abs() % 1000).zero_pad(3)}"
}
