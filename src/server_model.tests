// What a client should read for each line that it sends, written from README.md. It puts the plain
// phone and the plain radio together, and shares no code with the parser or the printer.
import ./phone_model { PhoneModel, Sent }
import ./radio { Radio }
import ./radio_model { BillModel }

// The numbers are small, so that jobs, deadlines and tails often meet.
pub type App = mail | chat | maps
pub type Short = Int where 0 <= it <= 40
pub type Long = Int where 0 <= it <= 120
pub type Bytes = Int where 0 <= it <= 20
pub type Power = Int where 0 <= it <= 7
pub type Speed = Int where 1 <= it <= 3

pub data SmallRadio { wake_uj: Short, active_mw: Power, idle_mw: Power, tail: Short, speed: Speed }

// An urgent call has no `wait`.
pub data Call { app: App, work: Short, size: Bytes, wait: Long? }
pub type Calls = List<Call> where it.size <= 6
pub type Other = finish | report | radio(SmallRadio) | bodies(Bool) | mistake

// Most of the lines are calls, or the link would seldom be crowded.
pub data Turn { calls: Calls, other: Other?, elapsed: Short }
pub type Turns = List<Turn> where it.size <= 12
pub type StartTime = Int where 0 <= it <= phone_model.last_time

// A client describes its radio, moves its clock to `start`, and then takes its turns.
pub data Script { radio: SmallRadio, start: StartTime, turns: Turns }

// Neither has its last newline.
pub data Exchange { line: Text, answer: Text }

data ServerModel { phone: PhoneModel, has_bodies: Bool = true }

pub fn Script.exchanges(self) -> List<Exchange> {
  var server = ServerModel { phone: PhoneModel { radio: radio.lte } }
  var exchanges: List<Exchange> = [server.set_radio(@radio), server.advance(@start)]
  for turn in @turns {
    for call in turn.calls { exchanges.push(server.call(call)) }
    if turn.other is some(other) { exchanges.push(server.other(other)) }
    exchanges.push(server.advance(turn.elapsed))
  }

  exchanges.push(server.other(:report))
  exchanges.push(server.other(:finish))
  exchanges
}

fn ServerModel.other(edit self, other: Other) -> Exchange {
  match other {
    :finish => {
      replies = @phone.finish()
      Exchange { line: "finish", answer: @reply_lines(replies) }
    }
    :report => Exchange { line: "report", answer: @report() }
    :radio(small) => @set_radio(small)
    :bodies(is_on) => {
      @has_bodies = is_on
      Exchange { line: if is_on { "bodies on" } else { "bodies off" }, answer: "ok" }
    }
    :mistake => Exchange { line: "advance -1", answer: "error usage: advance MS" }
  }
}

fn ServerModel.call(edit self, call: Call) -> Exchange {
  Call { app, work, size, wait } = call
  wait_word = if wait is some(ms) { "{ms}" } else { "urgent" }
  answer = match @phone.call(app.name, work, size, wait) {
    :accepted(job) => "accepted {job.id} deadline={job.due}"
    :too_soon(shortest_wait) => "refused too_soon shortest_wait={shortest_wait}"
    :too_late => "refused past_end_of_clock"
  }

  Exchange { line: "call {app.name} job{work} {work} {size} {wait_word}", answer }
}

fn ServerModel.advance(edit self, elapsed: Int) -> Exchange {
  line = "advance {elapsed}"
  if @phone.now + elapsed > phone_model.last_time {
    return Exchange { line, answer: "refused past_end_of_clock" }
  }

  replies = @phone.advance(elapsed)
  Exchange { line, answer: @reply_lines(replies) }
}

fn ServerModel.set_radio(edit self, small: SmallRadio) -> Exchange {
  SmallRadio { wake_uj, active_mw, idle_mw, tail, speed } = small
  line = "radio {wake_uj} {active_mw} {idle_mw} {tail} {speed}"
  if not @phone.accepted.is_empty() { return Exchange { line, answer: "refused radio_in_use" } }

  @phone.radio = Radio { wake_uj, active_mw, idle_mw, tail_ms: tail, bytes_per_ms: speed }
  Exchange { line, answer: "ok" }
}

fn ServerModel.reply_lines(self, replies: [Sent]) -> Text {
  var text = ""
  for Sent { job, start, why } in replies {
    text.add("reply {job.id} {job.app} job{job.ready - job.called} bytes={job.size} ")
    text.add("sent={start} arrives={start + job.air_ms} held={start - job.ready} why={why}\n")
    if @has_bodies { text.add("{".".repeat(job.size)}\n") }
  }

  "{text}now {@phone.now}"
}

fn ServerModel.report(self) -> Text {
  var finished = copy @phone
  _ = finished.finish()
  at_once = radio_model.in_turn(finished.accepted.flat_map(job => {
    [radio_model.call_at(job.app, job.called), radio_model.reply_at(job.app, job.ready, job.air_ms)]
  }))

  timed = radio_model.bill_for(finished.radio_uses, finished.radio)
  immediate = radio_model.bill_for(at_once, finished.radio)

  var text = ""
  for app in Set.of(finished.accepted.map(job => job.app)) {
    text.add("app {app} {energies(timed.shares[app], immediate.shares[app])}\n")
  }

  text.add("radio timed {counts(timed)}\nradio immediate {counts(immediate)}\n")
  "{text}total {energies(timed.shares.values().sum(), immediate.shares.values().sum())}"
}

fn counts(bill: BillModel) -> Text {
  "wakeups={bill.wakeups} active_ms={bill.active_ms} idle_ms={bill.idle_ms}"
}

fn energies(timed: Int, immediate: Int) -> Text {
  "timed_mj={mj(timed)} immediate_mj={mj(immediate)} saved_mj={mj(immediate - timed)}"
}

fn mj(uj: Int) -> Text {
  "{if uj < 0 { "-" } else { "" }}{uj.abs() / 1000}.{(uj.abs() % 1000).zero_pad(3)}"
}
