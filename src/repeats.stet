// Repeating calls. Each round is booked as a call is, but only the first uses the radio.
part of phone

pub const max_repeats = 100
pub const max_rounds_per_advance = 10_000

// A repeat's load is the part of the link's time that it needs, in millionths.
const max_load = 1_000_000

pub type Period = Int where 1 <= it <= end_of_clock

// When a repeat's next round starts, which may be up to a period past the end of the clock.
type Due = Int where 0 <= it <= 2 * end_of_clock

data Repeat { request: Request, period: Period, due: Due }

pub type Round = accepted(Call) | skipped(request: Request, reason: Refusal)

// How an app's rounds have fared. `longest_held` covers the replies that have left.
pub data Tally { accepted: Int = 0, skipped: Int = 0, longest_held: Int = 0 }

// A part of an advance: the replies that left, and then the rounds that started as it ended.
pub data Leg { replies: List<Reply>, rounds: List<Round> }

// Accepts the first round as a call, and has another start every `period`.
pub fn Phone.repeat(edit self, request: Request, period: Period) -> Call {
  claim succeeds == ((old self).can_add_repeat(request, period) and (old self).can_promise(request))
  claim if fails Refusal(refusal) { @has_refused(old self, request, refusal) }
  claim if succeeds { @has_accepted(old self, request, result) }
  claim if succeeds {
    @repeats == old @repeats + [Repeat { request, period, due: @now + period }]
  }

  if @repeats.any(each => each.is_named(request.app, request.job)) {
    fail Refusal.already_repeating
  }

  if @repeats.size >= max_repeats { fail Refusal.too_many_repeats }
  if total_load(@repeats, @radio) + load(request, period, @radio) > max_load {
    fail Refusal.too_much_traffic
  }

  call = @accept(request, is_round: true)
  @repeats.push(Repeat { request, period, due: @now + period })
  proof fits_on_link(@repeats, @radio)
  call
}

fn total_load(repeats: [Repeat], radio: Radio) -> Int {
  repeats.sum(each => load(each.request, each.period, radio))
}

fn load(request: Request, period: Period, radio: Radio) -> Int {
  claim (result - 1) * period < radio.air_time(request.size) * 1_000_000 <= result * period

  (radio.air_time(request.size) * max_load).ceil_div(period)
}

// Ends a repeat. Its rounds that were accepted are still answered.
pub fn Phone.stop(edit self, app: Str, job: Str) {
  claim succeeds == is_repeating(old @repeats, app, job)
  claim if fails { identical(self, old self) }
  claim @repeats
    == (old @repeats).filter(each => each.request.app != app or each.request.job != job)
  claim if succeeds {
    @phone_uses == old @phone_uses + [history.phone_use(app, @now)]
  }

  claim @timetable == old @timetable and @now == old @now
  claim @accepted == old @accepted and @sent == old @sent

  position = @repeats.find_where(each => each.is_named(app, job)) else fail Refusal.not_repeating
  _ = @repeats.remove(position)
  @use_radio(app)
}

fn Repeat.is_named(self, app: Str, job: Str) -> Bool { @request.app == app and @request.job == job }

// Returns the time that an advance will end at, unless it's refused.
pub fn Phone.end_of_advance(self, elapsed: Millis) -> Millis {
  claim (fails :past_end_of_clock) == (@now + elapsed > end_of_clock)
  claim succeeds
    == (@now + elapsed <= end_of_clock
      and rounds_due(@repeats, @now + elapsed) <= max_rounds_per_advance)
  claim if succeeds { result == @now + elapsed }

  end = on_clock(@now + elapsed)
  rounds = @repeats.sum(each => each.rounds_by(end))
  if rounds > max_rounds_per_advance { fail Refusal.too_many_rounds }
  end
}

fn Repeat.rounds_by(self, time: Millis) -> Int {
  if time < @due { 0 } else { (time - @due) / @period + 1 }
}

// Moves the clock on to the next rounds and starts them, or to `end` if that's sooner. The advance
// is over when a leg has no rounds, since a reply may follow those that start at `end`.
pub fn Phone.advance_toward(edit self, end: Millis) -> Leg {
  proved require @now <= end
  claim old @now <= @now <= end and (@now == end or not result.rounds.is_empty())

  // No round is passed over. Each that's due now is accepted or skipped, and no other starts.
  claim every each in old @repeats { @now <= each.due }
  claim are_rounds_for(result.rounds, due_at(old @repeats, @now), @now, @radio)
  claim moves_on(old @repeats, @repeats, @now)
  claim @accepted == old @accepted + accepted_in(result.rounds)
  claim @phone_uses == old @phone_uses

  // So the legs start just as many rounds as `end_of_advance` counted.
  claim rounds_due(old @repeats, end) == result.rounds.size + rounds_due(@repeats, end)

  // The replies keep their promises, among the calls that were booked before these rounds.
  claim @sent == old @sent + result.replies
  claim take_turns(result.replies, old @timetable.free_at, @timetable.free_at)
  claim every reply in result.replies { reply.start <= @now }
  claim keep_promises(old self, result.replies, @now + 1)

  time = next_moment(@repeats, end)
  requests = take_due(edit @repeats, time)
  proof counts_down(old @repeats, @repeats, time, end)
  replies = @wait_until(time)
  Leg { replies, rounds: @start_rounds(requests) }
}

fn next_moment(repeats: [Repeat], end: Millis) -> Millis {
  claim result <= end and every each in repeats { result <= each.due }
  claim result == end or any each in repeats { result == each.due }

  var time = end
  for each in repeats { time = min(time, each.due) }
  time
}

// Returns the requests that are due at `time`, and makes each due a period later.
fn take_due(edit repeats: List<Repeat>, time: Millis) -> List<Request> {
  claim result == due_at(old repeats, time) and moves_on(old repeats, repeats, time)

  requests = repeats.filter(each => each.due == time).map(each => each.request)
  for edit each in repeats {
    if each.due == time { each.due += each.period }
  }

  requests
}

fn Phone.start_rounds(edit self, requests: [Request]) -> List<Round> {
  claim are_rounds_for(result, requests, @now, @radio)
  claim @accepted == old @accepted + accepted_in(result)
  claim @timetable.free_at == old @timetable.free_at

  var rounds = List<Round>()
  for request in requests { rounds.push(@start_round(request)) }

  rounds
}

// A round is accepted just when a call would be, and on the same terms.
fn Phone.start_round(edit self, request: Request) -> Round {
  claim (result is :accepted(_)) == (old self).can_promise(request)
  claim match result {
    :accepted(call) => @has_booked(old self, request, call)
    :skipped(skipped, _) =>
      skipped == request and identical(self, Phone { ..old self, tallies: @tallies })
  }

  claim if result is :skipped(_, :too_soon(wait)) { @names_shortest_wait(request, wait) }

  call = @book(request, is_round: true) catch reason {
    @tallies[request.app].skipped += 1
    return :skipped(request, reason)
  }

  :accepted(call)
}

fn tally_reply(edit tallies: Map<Text, Tally>, reply: Reply) {
  if not reply.call.is_round { return }
  edit tally = tallies[reply.call.app]
  tally.longest_held = max(tally.longest_held, reply.start - reply.call.ready)
}
