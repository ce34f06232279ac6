// Repeating calls. Each round is booked as a call is, but only the first uses the radio.
part of phone

pub const max_repeats = 100
pub const max_rounds_per_advance = 10_000

pub type Period = Int where 1 <= it <= end_of_clock

// `due` is when its next round starts, which may be past the end of the clock.
data Repeat { request: Request, period: Period, due: Int }

pub type Round = accepted(Call) | skipped(request: Request, reason: Refusal)

// How an app's rounds have fared. `longest_held` covers the replies that have left.
pub data Tally { accepted: Int = 0, skipped: Int = 0, longest_held: Int = 0 }

// A part of an advance: the replies that left, and then the rounds that started as it ended.
pub data Leg { replies: List<Reply>, rounds: List<Round> }

// Accepts the first round as a call, and has another start every `period`.
pub fn Phone.repeat(edit self, request: Request, period: Period) -> Call {
  if @repeats.any(each => each.is_named(request.app, request.job)) {
    fail Refusal.already_repeating
  }

  if @repeats.size >= max_repeats { fail Refusal.too_many_repeats }
  call = @accept(request, is_round: true)
  @repeats.push(Repeat { request, period, due: @now + period })
  call
}

// Ends a repeat. Its rounds that were accepted are still answered.
pub fn Phone.stop(edit self, app: Str, job: Str) {
  position = @repeats.find_where(each => each.is_named(app, job)) else fail Refusal.not_repeating
  _ = @repeats.remove(position)
  @use_radio(app)
}

fn Repeat.is_named(self, app: Str, job: Str) -> Bool { @request.app == app and @request.job == job }

// Returns the time that an advance will end at, unless it's refused.
pub fn Phone.end_of_advance(self, elapsed: Millis) -> Millis {
  claim (fails :past_end_of_clock) == (@now + elapsed > end_of_clock)
  claim if succeeds { result == @now + elapsed }

  end = on_clock(@now + elapsed)
  rounds = @repeats.sum(each => each.rounds_by(end))
  if rounds > max_rounds_per_advance { fail Refusal.too_many_rounds }
  end
}

fn Repeat.rounds_by(self, time: Millis) -> Int {
  if time < @due { 0 } else { (time - @due) / @period + 1 }
}

// Moves the clock on to the next rounds and starts them, or to `end` if that's sooner. The advance
// is over when a leg has no rounds, since a reply may follow those that start at `end`.
pub fn Phone.advance_toward(edit self, end: Millis) -> Leg {
  proved require @now <= end

  var time = end
  for each in @repeats { time = min(time, each.due) }

  var requests = List<Request>()
  for edit each in @repeats {
    if each.due == time {
      requests.push(each.request)
      each.due += each.period
    }
  }

  replies = @wait_until(time)
  var rounds = List<Round>()
  for request in requests { rounds.push(@start_round(request)) }
  Leg { replies, rounds }
}

fn Phone.start_round(edit self, request: Request) -> Round {
  call = @book(request, is_round: true) catch reason {
    @tallies[request.app].skipped += 1
    return :skipped(request, reason)
  }

  :accepted(call)
}
