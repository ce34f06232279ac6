// A phone with many calls waiting: when it stops holding replies, and when it has no more room.
import server/scenarios
import ../main { with_server }
import ./client { send }

test "with no limit, 900 waiting calls aren't held, but 899 are" with scenarios {
  with_server(() => {
    call = "\ncall a j 20000 1000 600000"
    _ = send("a", "bodies off{call.repeat(900)}")
    expect send("a", "advance 20001") == """
      reply 1 a j bytes=1000 sent=20000 arrives=20001 held=0 why=full
      reply 2 a j bytes=1000 sent=20001 arrives=20002 held=1 why=burst
      now 20001
      """

    _ = send("b", "bodies off{call.repeat(899)}")
    expect send("b", "advance 20001") == "now 20001"
  })
}

// Has the phone accept this many calls whose jobs outlast the test, and then a's and b's.
fn call_after_slow_jobs(count: Size) {
  _ = send("a", "bodies off{"\ncall slow j 5000000 0 9000000".repeat(count)}")
  expect send("a", "call a j 20000 1000 600000") == "accepted {count + 1} deadline=600000"
  expect send("a", "call b j 40000 1000 600000") == "accepted {count + 2} deadline=600000"
}

test "on a full phone, each reply wakes the radio for itself" with scenarios {
  with_server(() => {
    call_after_slow_jobs(899)
    expect send("a", "advance 50000\nreport") == """
      reply 900 a j bytes=1000 sent=20000 arrives=20001 held=0 why=full
      reply 901 b j bytes=1000 sent=40000 arrives=40001 held=0 why=full
      now 50000
      app slow timed_mj=15261.634 immediate_mj=15261.634 saved_mj=0.000
      app a timed_mj=13735.033 immediate_mj=13735.033 saved_mj=0.000
      app b timed_mj=13735.033 immediate_mj=13735.033 saved_mj=0.000
      radio timed wakeups=4 active_ms=901 idle_ms=40000
      radio immediate wakeups=4 active_ms=901 idle_ms=40000
      total timed_mj=42731.700 immediate_mj=42731.700 saved_mj=0.000
      """
  })
}

test "once a reply has left, a phone with 899 calls waiting holds the next" with scenarios {
  with_server(() => {
    call_after_slow_jobs(898)
    expect send("a", "advance 50000") == """
      reply 899 a j bytes=1000 sent=20000 arrives=20001 held=0 why=full
      now 50000
      """
  })
}

test "held replies leave when 900 calls are waiting, so another app's call finds room"
    with scenarios {
  with_server(() => {
    before = send("a", "bodies off\nlinger 2000\nrepeat a j 0 1000 600000 500\nadvance 451999")
    expect before.lines().count(line => line.starts_with("reply ")) == 5
    expect send("a", "advance 1") == """
      round 905 a j at=452000 deadline=1052000
      reply 6 a j bytes=1000 sent=452000 arrives=452001 held=449500 why=full
      now 452000
      """
    expect not send("a", "advance 98000").contains("skipped")
    expect send("a", "call chat send 0 100 urgent") == "accepted 1102 deadline=550001"
  })
}

test "a limit skips no round of a fast repeat, so the bill for sending at once is the same"
    with scenarios {
  with_server(() => {
    hour = "bodies off\nrepeat a j 0 1000 600000 500\nadvance 3600000"
    _ = send("a", "linger 2000\n{hour}")
    expect send("a", "report") == """
      app a timed_mj=114616.700 immediate_mj=3615341.700 saved_mj=3500725.000
      rounds a accepted=7201 skipped=0 longest_held=599999
      radio timed wakeups=9 active_ms=7201 idle_ms=99675
      radio immediate wakeups=1 active_ms=7201 idle_ms=3602800
      total timed_mj=114616.700 immediate_mj=3615341.700 saved_mj=3500725.000
      """
    expect send("unlimited", "{hour}\nreport").ends_with("immediate_mj=3615341.700 saved_mj=0.000")
  })
}

test "a call past a phone's limits is refused, and is on neither bill" with scenarios {
  with_server(() => {
    _ = send("a", "bodies off")
    for i in 1..=1000 {
      expect send("a", "call app{i} job 0 0 9000") == "accepted {i} deadline=9000"
    }

    report = send("a", "report")
    expect send("a", "call app1 job 0 0 9000") == "refused too_many_calls"
    expect send("a", "finish").ends_with("now 1000")
    expect send("a", "call another job 0 0 9000") == "refused too_many_apps"
    expect send("a", "report") == report
    expect send("a", "call app1 job 0 0 9000") == "accepted 1001 deadline=10000"
  })
}

test "a round counts toward the waiting calls, and is skipped until there's room" with scenarios {
  with_server(() => {
    _ = send("a", "bodies off\nrepeat a j 1001 0 urgent 1")
    expect send("a", "advance 1002").lines().last_items(7) == [
      "round 1000 a j at=999 deadline=2001",
      "skipped a j at=1000 too_many_calls",
      "reply 1 a j bytes=0 sent=1001 arrives=1002 held=0 why=urgent",
      "round 1001 a j at=1001 deadline=2003",
      "reply 2 a j bytes=0 sent=1002 arrives=1003 held=0 why=urgent",
      "round 1002 a j at=1002 deadline=2004",
      "now 1002",
    ]
    expect send("a", "call b j 0 0 urgent") == "refused too_many_calls"
  })
}
