// What the radio would use if every reply were sent as soon as its job finished. Replies still
// share one link, so they take turns in the order that their jobs finished.
import ./clock { Millis, end_of_clock }
import ./history { Use }
import ./meter { Bill, Meter }
import ./radio { Radio }
import ./timetable { Call }

// `unsent` is brought up to date only when a call is added or the phone uses the radio, which is
// all that the meter's order needs.
pub type Baseline {
  pub readonly meter: Meter,
  unsent: Heap<Call> = Heap(),
  pub readonly added: ProofOnly<List<Call>> = proof_only([]),
  sent: ProofOnly<List<Call>> = proof_only([]),
}
  claim is_permutation(@added, @sent + @unsent.items())
  claim history.replies(@meter.bill.history) == at_once(@sent)
  claim is_heap(@unsent.items(), finishes_before)
  claim every call in @unsent.items() { history.has_none_after(@meter.bill.history, call.ready) }

// Whether the bill is for just these uses by the phone, and the replies to these calls, each sent
// as its job finished.
pub spec fn counts_at_once(bill: Bill, phone_uses: [Use], calls: [Call]) -> Bool {
  history.phone_uses(bill.history) == phone_uses
    and is_permutation(history.replies(bill.history), at_once(calls))
}

pub spec fn at_once(calls: [Call]) -> [Use] {
  calls.map(call => history.reply_of(call, call.ready))
}

pub fn Baseline.new(radio: Radio) -> Baseline { Baseline { meter: Meter.new(radio) } }

pub spec fn Baseline.phone_uses(self) -> [Use] { history.phone_uses(@meter.bill.history) }

// Counts a call's reply, but not the call itself.
pub fn Baseline.add(edit self, call: Call) {
  proved require call.called <= call.ready
    and history.has_none_after(@meter.bill.history, call.called)
  claim @added == old @added + [call] and @meter.bill.radio == old @meter.bill.radio
  claim history.has_none_after(@meter.bill.history, call.called)
  claim @phone_uses() == (old self).phone_uses()

  @send_until(call.called)
  @unsent.push(call, finishes_before)
  @added = proof_only(@added + [call])
}

pub fn Baseline.use_radio(edit self, app: Str, time: Millis) {
  proved require history.has_none_after(@meter.bill.history, time)
  claim @phone_uses() == (old self).phone_uses() + [history.phone_use(app, time)]
  claim @added == old @added and @meter.bill.radio == old @meter.bill.radio
  claim history.has_none_after(@meter.bill.history, time)

  @send_until(time)
  @meter.record(app, time, 0)
}

// Returns the bill as it will be once every reply is sent and the radio is asleep.
pub fn Baseline.final_bill(take self) -> Bill {
  claim result.is_final((old self).meter.bill.radio)
  claim counts_at_once(result, (old self).phone_uses(), old @added)

  @send_until(end_of_clock)
  proof permutation_map(@sent, @added, call => history.reply_of(call, call.ready))
  @meter.final_bill()
}

fn Baseline.send_until(edit self, time: Millis) {
  claim @added == old @added and @meter.bill.radio == old @meter.bill.radio
  claim @phone_uses() == (old self).phone_uses()
  claim every call in @unsent.items() { time < call.ready }
  claim if history.has_none_after(old @meter.bill.history, time) {
    history.has_none_after(@meter.bill.history, time)
  }

  while @unsent.peek() is some(call) and call.ready <= time {
    invariant is_permutation(@added, @sent + @unsent.items())
    invariant history.phone_uses(@meter.bill.history) == (old self).phone_uses()
    invariant history.replies(@meter.bill.history) == at_once(@sent)
    invariant is_heap(@unsent.items(), finishes_before)
    invariant every each in @unsent.items() {
      history.has_none_after(@meter.bill.history, each.ready)
    }

    invariant @meter.bill.radio == old @meter.bill.radio
    invariant if history.has_none_after(old @meter.bill.history, time) {
      history.has_none_after(@meter.bill.history, time)
    }

    @meter.record(call.app, call.ready, call.air_ms)
    @sent = proof_only(@sent + [call])
    @unsent.pop(finishes_before)
  }

  proof heap_root_is_minimum(@unsent.items(), finishes_before)
}

fn finishes_before(a: Call, b: Call) -> Bool { (a.ready, a.id) < (b.ready, b.id) }
