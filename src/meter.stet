// Estimates the energy that a radio uses, and shares it among the apps.
//
// A burst is a run of calls, stops and replies with no pause between them. An app pays for its own
// time on the air. The apps in a burst pay equal parts of the wakeup before it and the idle time
// after it.
import decimal
import ./clock { Millis }
import ./history { Use }
import ./radio { Radio }

pub type Bill {
  pub readonly radio: Radio,
  pub readonly wakeups: Int = 0,
  pub readonly active_ms: Int = 0,
  pub readonly idle_ms: Int = 0,
  pub readonly shares: Map<Text, Int> = Map(),  // microjoules, for each app
  pub readonly history: ProofOnly<List<Use>> = proof_only([]),
}
  // The shares add up exactly to what the radio used.
  claim @shares.values().sum()
    == @wakeups * @radio.wake_uj + @active_ms * @radio.active_mw + @idle_ms * @radio.idle_mw

  claim history.is_in_order(@history)
  claim @active_ms == @history.sum(each => each.air_ms)

  // An app is on the bill just if it used the radio.
  claim every app: Text { @shares.has(app) == @history.any(each => each.app == app) }

// Whether the bill counts all that this radio does for its history, until it's asleep again.
pub spec fn Bill.is_final(self, radio: Radio) -> Bool {
  @radio == radio
    and @wakeups == history.wakeups(@history, radio.tail_ms)
    and @idle_ms
      == history.idle_between(@history, radio.tail_ms)
        + if @history.is_empty() { 0 } else { radio.tail_ms }
}

// The total comes from the radio's time, and not from the shares.
pub fn Bill.total(self) -> Int {
  claim result == @shares.values().sum()

  @wakeups * @radio.wake_uj + @active_ms * @radio.active_mw + @idle_ms * @radio.idle_mw
}

fn Bill.charge_air_time(edit self, app: Str, time: Int, air_ms: Int) {
  proved require history.has_none_after(@history, time)

  @shares.get_or_insert(app, 0) += air_ms * @radio.active_mw
  @active_ms += air_ms
  @history = proof_only(@history + [Use { app, time, air_ms }])
}

fn Bill.charge_burst(edit self, burst: Burst, idle_ms: Int) {
  proved require every app in burst.apps { @shares.has(app) }

  wakeups = if burst.woke_radio { 1 } else { 0 }
  energy = wakeups * @radio.wake_uj + idle_ms * @radio.idle_mw
  share_equally(edit @shares, burst.apps.keys(), energy)
  @wakeups += wakeups
  @idle_ms += idle_ms
}

// If the energy doesn't divide evenly, the earlier apps pay one microjoule more.
fn share_equally(edit shares: Map<Text, Int>, apps: [Text], energy: Int) {
  claim shares.values().sum() == (old shares).values().sum() + energy
  claim every app: Text { shares.has(app) == ((old shares).has(app) or apps.has(app)) }

  parts = decimal.split_by_weights(energy, List.filled(apps.size, 1))
    else panic("a burst has at least one app")
  for at, app in apps {
    invariant shares.values().sum() == (old shares).values().sum() + parts[..at].sum()
    invariant every name: Text {
      shares.has(name) == ((old shares).has(name) or apps[..at].has(name))
    }

    shares.get_or_insert(app, 0) += parts[at]
  }
}

data Burst { apps: Set<Text> = Set(), end: Int, woke_radio: Bool }

// The latest burst isn't on the bill yet, since more apps may join it.
pub type Meter { pub readonly bill: Bill, burst: Burst? = none }
  claim match @burst {
    none => @bill.history.is_empty() and @bill.wakeups == 0
    some(latest) => not @bill.history.is_empty()
      and latest.end == history.end(@bill.history)
      and @bill.wakeups + (if latest.woke_radio { 1 } else { 0 })
        == history.wakeups(@bill.history, @bill.radio.tail_ms)
      and not latest.apps.is_empty()
      and every app in latest.apps { @bill.shares.has(app) }
  }

  claim @bill.idle_ms == history.idle_between(@bill.history, @bill.radio.tail_ms)

pub fn Meter.new(radio: Radio) -> Meter { Meter { bill: Bill { radio } } }

pub fn Meter.app_count(self) -> Size { @bill.shares.size }

pub fn Meter.has_app(self, app: Str) -> Bool { @bill.shares.has(app) }

// Whether a use at `time` would have to wake the radio.
pub fn Meter.is_asleep(self, time: Millis) -> Bool {
  latest = @burst else return true
  time - latest.end > @bill.radio.tail_ms
}

// Records that an app uses the radio for `air_ms`, which is 0 for a call or a stop. That begins at
// `time`, or as soon afterward as the link is free. Uses have to be recorded in order of time.
pub fn Meter.record(edit self, app: Str, time: Int, air_ms: Int) {
  proved require history.has_none_after(@bill.history, time)
  claim @bill.history == old @bill.history + [Use { app, time, air_ms }]
  claim @bill.radio == old @bill.radio
  claim @bill.active_ms == old @bill.active_ms + air_ms

  // A pause after a burst counts as idle time, until the radio falls asleep.
  claim @bill.idle_ms
    == old @bill.idle_ms + match old @burst {
      none => 0
      some(latest) => min(max(time - latest.end, 0), @bill.radio.tail_ms)
    }

  var burst = match take @burst.take() {
    none => Burst { end: time, woke_radio: true }
    some(latest) if time <= latest.end => latest
    some(latest) => {
      pause = time - latest.end
      tail = @bill.radio.tail_ms
      @bill.charge_burst(latest, min(pause, tail))
      Burst { end: time, woke_radio: pause > tail }
    }
  }

  burst.apps.add(app)
  burst.end += air_ms
  @burst = burst
  @bill.charge_air_time(app, time, air_ms)
}

// Returns the bill as it will be if the radio is now left to fall asleep.
pub fn Meter.final_bill(self) -> Bill {
  claim result.history == @bill.history and result.is_final(@bill.radio)

  // There's at least a whole tail of idle time for each wakeup.
  claim result.idle_ms >= result.wakeups * @bill.radio.tail_ms

  // The idle time after the last burst is counted in full.
  claim result.idle_ms == @bill.idle_ms + if @burst is none { 0 } else { @bill.radio.tail_ms }

  var bill = @bill
  if @burst is some(burst) { bill.charge_burst(burst, bill.radio.tail_ms) }
  bill
}
