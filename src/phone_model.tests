// A slow, plain phone, written from README.md and NOTES.md. It steps through every millisecond,
// stores no bookings, and shares no code with the timetable, the policy or the real phone.
import ./radio { Radio }
import ./radio_model { Use }

pub const last_time = 100_000_000_000

pub data Job {
  id: Int,
  app: Text,
  name: Text,
  size: Int,
  called: Int,
  ready: Int,
  air_ms: Int,
  due: Int,
  is_urgent: Bool,
  is_round: Bool,
}

// What a call or a repeat asks for. An urgent one has no `wait`.
pub data Ask { app: Text, name: Text, work_ms: Int, size: Int, wait: Int? }

pub data Repeating { ask: Ask, began: Int, period: Int }

pub data Sent { job: Job, start: Int, why: Text }

pub type Outcome = accepted(Job) | refused(reason: Text)

pub type Event = reply(Sent) | round(ask: Ask, time: Int, outcome: Outcome)

pub data PhoneModel {
  radio: Radio,
  now: Int = 0,
  accepted: List<Job> = [],
  waiting: List<Job> = [],  // in the order of their bookings
  unfinished: Int = 0,      // other waiting calls, whose jobs outlast the session
  sent: List<Sent> = [],
  radio_uses: List<Use> = [],
  all_at_once: List<Use> = [],  // the uses as they'd be if each reply went as its job finished
  phone_used_at: Int = 0,
  reply_woke_at: Int = 0,
  linger: Int? = none,
  repeats: List<Repeating> = [],
  events: List<Event> = [],
}

// Returns when the last of these replies would arrive if they left in order, and none before
// `from`. It's none if any would be late.
fn end_of(jobs: [Job], from: Int) -> Int? {
  var time = from
  for job in jobs {
    time = max(time, job.ready) + job.air_ms
    if time > job.due { return none }
  }

  time
}

fn are_in_time(jobs: [Job], from: Int) -> Bool { end_of(jobs, from) is not none }

fn PhoneModel.last_arrival(self) -> Int {
  if @sent.last() is some(last) { last.start + last.job.air_ms } else { 0 }
}

// Returns when the job's reply could arrive from this place in the order, or none if it would make
// another late.
fn PhoneModel.arrival_from(self, job: Job, place: Int) -> Int? {
  turn = try end_of(@waiting[..place], max(@now, @last_arrival()))
  arrival = max(turn, job.ready) + job.air_ms
  if are_in_time(@waiting[place..], arrival) { arrival } else { none }
}

fn PhoneModel.last_used(self) -> Int { max(@last_arrival(), @phone_used_at) }

fn PhoneModel.send_from_phone(edit self, app: Str) {
  @phone_used_at = @now
  @radio_uses.push(radio_model.call_at(app, @now))
  @all_at_once.push(radio_model.call_at(app, @now))
}

pub fn PhoneModel.call(edit self, ask: Ask) -> Outcome { @start(ask, :call) }

pub fn PhoneModel.repeat(edit self, ask: Ask, period: Int) -> Outcome {
  if @is_repeating(ask.app, ask.name) { return :refused("already_repeating") }
  loads = @repeats.map(each => @load(each.ask, each.period)) + [@load(ask, period)]
  if loads.sum() > 1_000_000 { return :refused("too_much_traffic") }
  outcome = @start(ask, :first_round)
  if outcome is :accepted(_) { @repeats.push(Repeating { ask, began: @now, period }) }
  outcome
}

pub fn PhoneModel.stop(edit self, app: Str, name: Str) -> Bool {
  if not @is_repeating(app, name) { return false }
  @repeats.retain(each => each.ask.app != app or each.ask.name != name)
  @send_from_phone(app)
  true
}

fn PhoneModel.is_repeating(self, app: Str, name: Str) -> Bool {
  @repeats.any(each => each.ask.app == app and each.ask.name == name)
}

fn PhoneModel.load(self, ask: Ask, period: Int) -> Int {
  (@air_time(ask) * 1_000_000 + period - 1) / period
}

fn PhoneModel.air_time(self, ask: Ask) -> Int {
  var air_ms = 1
  while air_ms * @radio.bytes_per_ms < ask.size { air_ms += 1 }

  air_ms
}

type Kind = call | first_round | later_round

fn PhoneModel.start(edit self, ask: Ask, kind: Kind) -> Outcome {
  if @waiting.size + @unfinished >= 1000 { return :refused("too_many_calls") }
  Ask { app, name, work_ms, size, wait } = ask
  air_ms = @air_time(ask)
  var job = Job {
    id: @accepted.size + 1,
    app,
    name,
    size,
    called: @now,
    ready: @now + work_ms,
    air_ms,
    due: @now + (wait else 0),
    is_urgent: wait is none,
    is_round: kind is not :call,
  }

  arrivals = List.filled_by(@waiting.size + 1, place => @arrival_from(job, place))
  earliest = arrivals.filter_map(arrival => arrival).min() else panic("the last place always fits")
  if job.is_urgent { job.due = earliest }
  if max(job.due, earliest) > last_time { return :refused("past_end_of_clock") }
  if job.due < earliest { return :refused("too_soon shortest_wait={earliest - @now}") }

  places = List
    .filled_by(arrivals.size, place => place)
    .filter(place => arrivals[place] is some(arrival) and arrival <= job.due)
  place = places.last_where(each => each > 0 and @waiting[each - 1].due <= job.due) else places[0]
  @waiting.insert(place, job)
  @accepted.push(job)
  if kind is not :later_round { @send_from_phone(app) }
  @all_at_once.push(radio_model.reply_at(app, job.ready, air_ms))
  :accepted(job)
}

pub fn PhoneModel.advance(edit self, elapsed: Int) -> List<Event> {
  already_shown = @events.size
  end = @now + elapsed
  @use_link()
  while @now < end {
    @now = if @waiting.is_empty() and @repeats.is_empty() { end } else { @now + 1 }
    @use_link()
    for Repeating { ask, began, period } in copy @repeats {
      if (@now - began) % period != 0 { continue }
      outcome = @start(ask, :later_round)
      @events.push(:round(ask, @now, outcome))
    }

    @use_link()
  }

  copy @events[already_shown..]
}

pub fn PhoneModel.finish(edit self) -> List<Event> {
  @repeats.clear()
  var replies = @advance(0)
  while not @waiting.is_empty() or @now < @last_arrival() { replies.append(@advance(1)) }
  replies
}

fn PhoneModel.use_link(edit self) {
  if @waiting.is_empty() or @now < @last_arrival() { return }
  (place, why) = @choose() else return
  if @now > @last_used() + @radio.tail_ms { @reply_woke_at = @now }
  job = @waiting.remove(place)
  @sent.push(Sent { job, start: @now, why })
  @events.push(:reply(Sent { job, start: @now, why }))
  @radio_uses.push(radio_model.reply_at(job.app, @now, job.air_ms))
}

// Returns the place of the reply that leaves in this millisecond, and why.
fn PhoneModel.choose(self) -> (Int, Text)? {
  for place, job in @waiting {
    if job.is_urgent and @can_leave(place) { return (place, "urgent") }
  }

  last_used = @last_used()
  sleeps_at = last_used + @radio.tail_ms
  is_past_limit = @linger is some(limit) and @now - max(@reply_woke_at, @phone_used_at) > limit
  for place, job in @waiting {
    if not @can_leave(place) or @would_delay_urgent(job) or @now > sleeps_at { continue }
    if @now == last_used { return (place, "burst") }
    if is_past_limit { continue }

    is_costly = (@now - last_used) * @radio.idle_mw > @radio.wake_uj
    has_company = @waiting.any(other => {
      other.ready > sleeps_at and are_in_time(@waiting[place..], other.ready)
    })

    if not (is_costly and has_company) { return (place, "awake") }
  }

  is_urgent_waiting = @waiting.any(job => job.is_urgent and job.ready <= @now)
  if is_urgent_waiting and @can_leave(0) { return (0, "before_urgent") }
  if not are_in_time(@waiting, @now + 1) { return (0, "deadline") }
  for place, job in @waiting {
    if not @can_leave(place) or @would_delay_urgent(job) { continue }
    can_outwait_tail = @now > sleeps_at or are_in_time(@waiting[place..], sleeps_at + 1)
    if is_past_limit and not can_outwait_tail { return (place, "due_soon") }
    if @waiting.size + @unfinished >= 900 { return (place, "full") }
  }

  none
}

// A reply may leave if all the others can follow it in time.
fn PhoneModel.can_leave(self, place: Int) -> Bool { @can_leave_at(place, @now) }

fn PhoneModel.can_leave_at(self, place: Int, time: Int) -> Bool {
  job = @waiting[place]
  job.ready <= time and are_in_time(@waiting[..place] + @waiting[place + 1..], time + job.air_ms)
}

fn PhoneModel.would_delay_urgent(self, job: Job) -> Bool {
  for place, other in @waiting {
    finishes_meanwhile = @now < other.ready < @now + job.air_ms
    if other.is_urgent and finishes_meanwhile and @can_leave_at(place, other.ready) { return true }
  }

  false
}
