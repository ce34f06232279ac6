// A slow, plain radio, written from README.md and NOTES.md. It steps through every millisecond, and
// shares no code with the meter or the baseline.
import ./radio { Radio }

// One app's use of the radio. A call takes no time. A reply joins a burst when it's handed to the
// link, which is before its start if it has to wait its turn.
pub data Use { app: Text, joins: Int, start: Int, end: Int }

pub data BillModel {
  wakeups: Int = 0,
  active_ms: Int = 0,
  idle_ms: Int = 0,
  shares: Map<Text, Int> = Map(),
}

pub fn call_at(app: Str, time: Int) -> Use { Use { app, joins: time, start: time, end: time } }

pub fn reply_at(app: Str, start: Int, air_ms: Int) -> Use {
  Use { app, joins: start, start, end: start + air_ms }
}

// Has each use take its turn on the link. Those that join together keep their order.
pub fn in_turn(radio_uses: [Use]) -> List<Use> {
  var turns = radio_uses.sorted_by(each => each.joins), free_at = 0
  for edit turn in turns {
    if turn.start == turn.end { continue }
    delay = max(free_at - turn.start, 0)
    turn.start += delay
    turn.end += delay
    free_at = turn.end
  }

  turns
}

// Deals the energy out as if by one microjoule at a time, starting with the first app.
fn BillModel.charge(edit self, apps: [Text], energy: Int) {
  for turn, app in apps {
    @shares.get_or_insert(app, 0) += (energy + apps.size - 1 - turn) / apps.size
  }
}

// The uses have to be in the order that they joined.
pub fn bill_for(radio_uses: [Use], radio: Radio) -> BillModel {
  var bill = BillModel {}, burst = List<Text>(), overhead = 0, sleeps_at = -1
  var on_link = List<Use>(), left = radio_uses
  var time = radio_uses.first()?.joins else 0
  while not left.is_empty() or time < sleeps_at {
    // What's still on the link was on the air in the last millisecond, or is waiting its turn.
    while left.first() is some(joining) and joining.joins == time {
      if on_link.is_empty() {
        bill.charge(burst, overhead)
        burst.clear()
        overhead = if time > sleeps_at { radio.wake_uj } else { 0 }
        if time > sleeps_at { bill.wakeups += 1 }
      }

      burst.push_unique(joining.app)
      on_link.push(joining)
      sleeps_at = max(sleeps_at, joining.end + radio.tail_ms)
      left = left[1..]
    }

    on_link.retain(each => time < each.end)
    on_air = on_link.filter(each => each.start <= time)
    expect on_air.size == min(on_link.size, 1)
    if on_air.first() is some(sending) {
      bill.active_ms += 1
      bill.charge([sending.app], radio.active_mw)
    } else if time < sleeps_at {
      bill.idle_ms += 1
      overhead += radio.idle_mw
    }

    time += 1
  }

  bill.charge(burst, overhead)
  bill
}
