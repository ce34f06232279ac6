// Formats the lines that the server sends.
import ./clock { Millis }
import ./meter { Bill }
import ./phone { Refusal, Reply, Report, Round, Tally }
import ./timetable { Call }

type Millijoules = Decimal(3)

pub fn accepted(call: Call) -> Text { "accepted {call.id} deadline={call.deadline}\n" }

pub fn refused(refusal: Refusal) -> Text { "refused {explanation(refusal)}\n" }

pub fn round(started: Round, time: Millis) -> Text {
  match started {
    :accepted(call) => "round {call.id} {call.app} {call.job} at={time} deadline={call.deadline}\n"
    :skipped(request, reason) =>
      "skipped {request.app} {request.job} at={time} {explanation(reason)}\n"
  }
}

fn explanation(refusal: Refusal) -> Text {
  match refusal {
    :too_soon(shortest_wait) => "too_soon shortest_wait={shortest_wait}"
    :too_many_calls => "too_many_calls"
    :too_many_apps => "too_many_apps"
    :radio_in_use => "radio_in_use"
    :past_end_of_clock => "past_end_of_clock"
    :already_repeating => "already_repeating"
    :too_many_repeats => "too_many_repeats"
    :too_much_traffic => "too_much_traffic"
    :too_many_rounds => "too_many_rounds"
    :not_repeating => "not_repeating"
  }
}

pub fn reply_header(reply: Reply) -> Text {
  call = reply.call
  times = "sent={reply.start} arrives={reply.start + call.air_ms} held={reply.start - call.ready}"
  "reply {call.id} {call.app} {call.job} bytes={call.size} {times} why={reply.reason.name}\n"
}

// A line for each app, in order of their first calls, and another for each that has had a
// repeat. Then one for each radio, and the total.
pub fn report(bills: Report) -> Text {
  var text = ""
  for app, share in bills.timed.shares {
    immediate = bills.immediate.shares.get(app) else panic("both bills have every app")
    text.add("app {app} {comparison(share, immediate)}\n")
  }

  for app, _ in bills.timed.shares {
    Tally { accepted: count, skipped, longest_held } = bills.tallies.get(app) else continue
    text.add("rounds {app} accepted={count} skipped={skipped} longest_held={longest_held}\n")
  }

  text.add("radio timed {radio_time(bills.timed)}\n")
  text.add("radio immediate {radio_time(bills.immediate)}\n")
  text.add("total {comparison(bills.timed.total(), bills.immediate.total())}\n")
  text
}

fn comparison(timed_uj: Int, immediate_uj: Int) -> Text {
  timed = Millijoules.units(timed_uj)
  immediate = Millijoules.units(immediate_uj)
  "timed_mj={timed} immediate_mj={immediate} saved_mj={immediate - timed}"
}

fn radio_time(bill: Bill) -> Text {
  "wakeups={bill.wakeups} active_ms={bill.active_ms} idle_ms={bill.idle_ms}"
}
