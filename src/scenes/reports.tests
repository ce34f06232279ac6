// Reports, and the radio that they go by.
import server/scenarios
import ../main { with_server }
import ./client { send }

test "a report sets each app's energy beside that of sending at once" with scenarios {
  with_server(() => {
    _ = send("a", "call mail sync 20000 2000 60000\ncall chat poll 40000 1000 urgent")
    expect send("a", "report") == """
      app mail timed_mj=10303.400 immediate_mj=15453.400 saved_mj=5150.000
      app chat timed_mj=10301.700 immediate_mj=15451.700 saved_mj=5150.000
      radio timed wakeups=2 active_ms=3 idle_ms=20000
      radio immediate wakeups=3 active_ms=3 idle_ms=30000
      total timed_mj=20605.100 immediate_mj=30905.100 saved_mj=10300.000
      """
    expect send("b", "report") == """
      radio timed wakeups=0 active_ms=0 idle_ms=0
      radio immediate wakeups=0 active_ms=0 idle_ms=0
      total timed_mj=0.000 immediate_mj=0.000 saved_mj=0.000
      """
  })
}

test "a loss is reported as a negative saving" with scenarios {
  with_server(() => {
    report = send("a", "call a job 1000 5000000 60000\ncall b job 10500 1 60000\nreport")
    expect report.ends_with("total timed_mj=29101.700 immediate_mj=24301.700 saved_mj=-4800.000")
  })
}

test "a client can describe its radio, until a call is accepted" with scenarios {
  with_server(() => {
    expect send("a", "radio 1000 7 3 10 0")
      == "error usage: radio WAKE_UJ ACTIVE_MW IDLE_MW TAIL_MS BYTES_PER_MS"
    expect send("a", "radio 1000 7 3 10 2\ncall a b 50 9 urgent") == "ok\naccepted 1 deadline=55"
    expect send("a", "radio 1 1 1 1 1") == "refused radio_in_use"
    expect send("a", "report").ends_with("total timed_mj=2.095 immediate_mj=2.095 saved_mj=0.000")
  })
}

test "the costliest radio can stay awake or on the air without an overflow" with scenarios {
  with_server(() => {
    _ = send("a", "radio 10000000 100000 100000 3600000 1\nadvance 99983222784")
    expect send("a", "call a b 0 16777216 urgent") == "accepted 1 deadline=100000000000"
    expect send("a", "report").ends_with("immediate_mj=2037731600.000 saved_mj=0.000")
  })
}
