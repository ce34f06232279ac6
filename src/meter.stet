// Estimates the energy that a radio uses, and shares it among the apps.
//
// A burst is a run of calls and replies with no pause between them. An app pays for its own time
// on the air. The apps in a burst pay equal parts of the wakeup before it and the idle time after
// it.
import decimal
import ./radio { Radio }

pub type Bill {
  pub readonly radio: Radio,
  pub readonly wakeups: Int = 0,
  pub readonly active_ms: Int = 0,
  pub readonly idle_ms: Int = 0,
  pub readonly shares: Map<Text, Int> = Map(),  // microjoules, for each app
}
  // The shares add up exactly to what the radio used.
  claim @shares.values().sum()
    == @wakeups * @radio.wake_uj + @active_ms * @radio.active_mw + @idle_ms * @radio.idle_mw

// The total comes from the radio's time, and not from the shares.
pub fn Bill.total(self) -> Int {
  claim result == @shares.values().sum()

  @wakeups * @radio.wake_uj + @active_ms * @radio.active_mw + @idle_ms * @radio.idle_mw
}

fn Bill.charge_air_time(edit self, app: Str, air_ms: Int) {
  @shares.get_or_insert(app, 0) += air_ms * @radio.active_mw
  @active_ms += air_ms
}

fn Bill.charge_burst(edit self, burst: Burst, idle_ms: Int) {
  wakeups = if burst.woke_radio { 1 } else { 0 }
  energy = wakeups * @radio.wake_uj + idle_ms * @radio.idle_mw
  share_equally(edit @shares, burst.apps.keys(), energy)
  @wakeups += wakeups
  @idle_ms += idle_ms
}

// If the energy doesn't divide evenly, the earlier apps pay one microjoule more.
fn share_equally(edit shares: Map<Text, Int>, apps: [Text], energy: Int) {
  claim shares.values().sum() == (old shares).values().sum() + energy

  parts = decimal.split_by_weights(energy, List.filled(apps.size, 1))
    else panic("a burst has at least one app")
  for at, app in apps {
    invariant shares.values().sum() == (old shares).values().sum() + parts[..at].sum()

    shares.get_or_insert(app, 0) += parts[at]
  }
}

data Burst { apps: Set<Text> = Set(), end: Int, woke_radio: Bool }

// The latest burst isn't on the bill yet, since more apps may join it.
pub type Meter { bill: Bill, burst: Burst? = none }

pub fn Meter.new(radio: Radio) -> Meter { Meter { bill: Bill { radio } } }

pub fn Meter.app_count(self) -> Size { @bill.shares.size }

pub fn Meter.has_app(self, app: Str) -> Bool { @bill.shares.has(app) }

// Records that an app uses the radio for `air_ms`, which is 0 for a call. That begins at `time`, or
// as soon afterward as the link is free. Uses have to be recorded in order of time.
pub fn Meter.record(edit self, app: Str, time: Int, air_ms: Int) {
  claim @bill.active_ms == old @bill.active_ms + air_ms

  // A pause after a burst counts as idle time, until the radio falls asleep.
  claim @bill.idle_ms
    == old @bill.idle_ms + match old @burst {
      none => 0
      some(latest) => min(max(time - latest.end, 0), @bill.radio.tail_ms)
    }

  var burst = match take @burst.take() {
    none => Burst { end: time, woke_radio: true }
    some(latest) if time <= latest.end => latest
    some(latest) => {
      pause = time - latest.end
      tail = @bill.radio.tail_ms
      @bill.charge_burst(latest, min(pause, tail))
      Burst { end: time, woke_radio: pause > tail }
    }
  }

  burst.apps.add(app)
  burst.end += air_ms
  @burst = burst
  @bill.charge_air_time(app, air_ms)
}

// Returns the bill as it will be if the radio is now left to fall asleep.
pub fn Meter.final_bill(self) -> Bill {
  // The idle time after the last burst is counted in full.
  claim result.idle_ms == @bill.idle_ms + if @burst is none { 0 } else { @bill.radio.tail_ms }

  var bill = @bill
  if @burst is some(burst) { bill.charge_burst(burst, bill.radio.tail_ms) }
  bill
}
