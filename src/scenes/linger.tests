// The `linger` limit.
import server/scenarios
import ../main { with_server }
import ./client { answers_but_now, expect_dialog, in_steps, percent_saved }

// ## What the limit saves

// This is the first example in README.md.
test "with a limit, a fast repeat lets the radio sleep, and its rounds share one wakeup"
    with scenarios {
  expect_dialog("""
    > linger 2000
    ok
    > repeat a j 0 1000 30000 9000
    accepted 1 deadline=30000
    > advance 40000
    reply 1 a j bytes=1000 sent=0 arrives=1 held=0 why=burst
    round 2 a j at=9000 deadline=39000
    round 3 a j at=18000 deadline=48000
    round 4 a j at=27000 deadline=57000
    round 5 a j at=36000 deadline=66000
    reply 2 a j bytes=1000 sent=38999 arrives=39000 held=29999 why=deadline
    reply 3 a j bytes=1000 sent=39000 arrives=39001 held=21000 why=burst
    reply 4 a j bytes=1000 sent=39001 arrives=39002 held=12001 why=burst
    reply 5 a j bytes=1000 sent=39002 arrives=39003 held=3002 why=burst
    now 40000
    > report
    app a timed_mj=20608.500 immediate_mj=46304.500 saved_mj=25696.000
    rounds a accepted=5 skipped=0 longest_held=29999
    radio timed wakeups=2 active_ms=5 idle_ms=20000
    radio immediate wakeups=1 active_ms=5 idle_ms=45996
    total timed_mj=20608.500 immediate_mj=46304.500 saved_mj=25696.000
    """)
}

test "a limit lets thirty busy apps save most of their energy, however the hour is split"
    with scenarios {
  var setup: List<Text> = ["bodies off"]
  for i in 1..=30 {
    setup.push("repeat app{i} poll {i * 100} 2000 300000 {60_000 + i * 101}")
  }

  with_server(() => {
    unlimited = answers_but_now("unlimited", setup + ["advance 3600000", "report"])
    limited = setup + ["linger 2000"]
    whole = answers_but_now("whole", limited + ["advance 3600000", "report"])
    expect answers_but_now("split", limited + in_steps(3_600_000, 1999) + ["report"]) == whole
    expect [percent_saved(unlimited).round(), percent_saved(whole).round()] == [18.0, 95.0]

    // The bill for sending at once is the same.
    expect whole[whole.size - 2] == unlimited[unlimited.size - 2]
    expect whole[whole.size - 2].starts_with("radio immediate ")
  })
}

// ## When it has passed

test "a reply may leave just at the limit, another joins its burst, and the next is held"
    with scenarios {
  expect_dialog("""
    > linger 2000
    ok
    > call a j 2000 5000 60000
    accepted 1 deadline=60000
    > call b j 2003 1000 60000
    accepted 2 deadline=60000
    > call c j 2007 1000 60000
    accepted 3 deadline=60000
    > advance 8000
    reply 1 a j bytes=5000 sent=2000 arrives=2005 held=0 why=awake
    reply 2 b j bytes=1000 sent=2005 arrives=2006 held=2 why=burst
    now 8000
    > call d j 1500 1000 60000
    accepted 4 deadline=68000
    > advance 2000
    reply 3 c j bytes=1000 sent=8000 arrives=8001 held=5993 why=burst
    reply 4 d j bytes=1000 sent=9500 arrives=9501 held=0 why=awake
    now 10000
    """)
}

test "a wakeup starts the count again, and a reply that uses the idle radio doesn't"
    with scenarios {
  expect_dialog("""
    > linger 2000
    ok
    > call a j 20000 1000 30001
    accepted 1 deadline=30001
    > call b j 31500 1000 90000
    accepted 2 deadline=90000
    > call c j 33000 1000 95000
    accepted 3 deadline=95000
    > finish
    reply 1 a j bytes=1000 sent=30000 arrives=30001 held=10000 why=deadline
    reply 2 b j bytes=1000 sent=31500 arrives=31501 held=0 why=awake
    reply 3 c j bytes=1000 sent=94999 arrives=95000 held=61999 why=deadline
    now 95000
    """)
}

test "a new radio keeps the limit, and only an accepted stop starts the count again"
    with scenarios {
  expect_dialog("""
    > linger 100
    ok
    > radio 300000 1700 1000 5000 1000
    ok
    > repeat a j 1050 1000 60000 600000
    accepted 1 deadline=60000
    > call b j 2050 1000 60000
    accepted 2 deadline=60000
    > advance 1000
    now 1000
    > stop a k
    refused not_repeating
    > advance 1000
    now 2000
    > stop a j
    ok
    > advance 1000
    reply 1 a j bytes=1000 sent=2000 arrives=2001 held=950 why=burst
    reply 2 b j bytes=1000 sent=2050 arrives=2051 held=0 why=awake
    now 3000
    """)
}

test "a limit applies at once to a reply that's waiting, and the report goes by it" with scenarios {
  expect_dialog("""
    > call a j 3000 1000 60000
    accepted 1 deadline=60000
    > linger 0
    ok
    > advance 5000
    now 5000
    > report
    app a timed_mj=20601.700 immediate_mj=13301.700 saved_mj=-7300.000
    radio timed wakeups=2 active_ms=1 idle_ms=20000
    radio immediate wakeups=1 active_ms=1 idle_ms=13000
    total timed_mj=20601.700 immediate_mj=13301.700 saved_mj=-7300.000
    > linger off
    ok
    > report
    app a timed_mj=15301.700 immediate_mj=13301.700 saved_mj=-2000.000
    radio timed wakeups=1 active_ms=1 idle_ms=15000
    radio immediate wakeups=1 active_ms=1 idle_ms=13000
    total timed_mj=15301.700 immediate_mj=13301.700 saved_mj=-2000.000
    > advance 0
    reply 1 a j bytes=1000 sent=5000 arrives=5001 held=2000 why=awake
    now 5000
    """)
}

// ## What still leaves after that

test "past the limit, an urgent reply isn't held, and held ones join its burst" with scenarios {
  expect_dialog("""
    > linger 2000
    ok
    > call a j 3000 1000 60000
    accepted 1 deadline=60000
    > call b j 5000 1000 urgent
    accepted 2 deadline=5001
    > call c j 5500 1000 60000
    accepted 3 deadline=60000
    > finish
    reply 2 b j bytes=1000 sent=5000 arrives=5001 held=0 why=urgent
    reply 1 a j bytes=1000 sent=5001 arrives=5002 held=2001 why=burst
    reply 3 c j bytes=1000 sent=59999 arrives=60000 held=54499 why=deadline
    now 60000
    """)
}

test "past the limit, a reply that's in an urgent one's way isn't held" with scenarios {
  expect_dialog("""
    > linger 2000
    ok
    > call a j 5005 10000 5020
    accepted 1 deadline=5020
    > call b j 5000 20000 urgent
    accepted 2 deadline=5035
    > finish
    reply 1 a j bytes=10000 sent=5005 arrives=5015 held=0 why=before_urgent
    reply 2 b j bytes=20000 sent=5015 arrives=5035 held=15 why=urgent
    now 5035
    """)
}

test "past the limit, a reply whose booking has come leaves for its deadline" with scenarios {
  expect_dialog("""
    > linger 2000
    ok
    > call a j 3000 1000 3001
    accepted 1 deadline=3001
    > finish
    reply 1 a j bytes=1000 sent=3000 arrives=3001 held=0 why=deadline
    now 3001
    """)
}

test "past the limit, a reply that's due before the radio sleeps still arrives in time"
    with scenarios {
  expect_dialog("""
    > linger 2000
    ok
    > call a j 3000 1000 6000
    accepted 1 deadline=6000
    > call b j 6500 1000 60000
    accepted 2 deadline=60000
    > finish
    reply 1 a j bytes=1000 sent=3000 arrives=3001 held=0 why=due_soon
    reply 2 b j bytes=1000 sent=59999 arrives=60000 held=53499 why=deadline
    now 60000
    """)
}

test "a limit doesn't hold a reply that's booked for the last millisecond of the tail"
    with scenarios {
  expect_dialog("""
    > linger 2000
    ok
    > call a j 3000 1000 10001
    accepted 1 deadline=10001
    > finish
    reply 1 a j bytes=1000 sent=3000 arrives=3001 held=0 why=due_soon
    now 3001
    > report
    app a timed_mj=13301.700 immediate_mj=13301.700 saved_mj=0.000
    radio timed wakeups=1 active_ms=1 idle_ms=13000
    radio immediate wakeups=1 active_ms=1 idle_ms=13000
    total timed_mj=13301.700 immediate_mj=13301.700 saved_mj=0.000
    """)
}

test "a limit holds a reply that's booked for just after the tail" with scenarios {
  expect_dialog("""
    > linger 2000
    ok
    > call a j 3000 1000 10002
    accepted 1 deadline=10002
    > finish
    reply 1 a j bytes=1000 sent=10001 arrives=10002 held=7001 why=deadline
    now 10002
    """)
}

test "a held reply joins one that's due soon, and the longer tail makes a third due soon"
    with scenarios {
  expect_dialog("""
    > linger 2000
    ok
    > call a j 3000 1000 60000
    accepted 1 deadline=60000
    > call b j 4000 1000 9000
    accepted 2 deadline=9000
    > call c j 6000 1000 14003
    accepted 3 deadline=14003
    > finish
    reply 2 b j bytes=1000 sent=4000 arrives=4001 held=0 why=due_soon
    reply 1 a j bytes=1000 sent=4001 arrives=4002 held=1001 why=burst
    reply 3 c j bytes=1000 sent=6000 arrives=6001 held=0 why=due_soon
    now 6001
    """)
}

test "a limit holds a reply that's booked for just after that longer tail" with scenarios {
  expect_dialog("""
    > linger 2000
    ok
    > call a j 3000 1000 60000
    accepted 1 deadline=60000
    > call b j 4000 1000 9000
    accepted 2 deadline=9000
    > call c j 6000 1000 14004
    accepted 3 deadline=14004
    > finish
    reply 2 b j bytes=1000 sent=4000 arrives=4001 held=0 why=due_soon
    reply 1 a j bytes=1000 sent=4001 arrives=4002 held=1001 why=burst
    reply 3 c j bytes=1000 sent=14003 arrives=14004 held=8003 why=deadline
    now 14004
    """)
}

// ## What the limit can cost

// This is one of README.md's known gaps.
test "a large reply that a limit held is in the way of later calls" with scenarios {
  expect_dialog("""
    > linger 2000
    ok
    > call pod fetch 3000 16000000 60000
    accepted 1 deadline=60000
    > advance 45000
    reply 1 pod fetch bytes=16000000 sent=44000 arrives=60000 held=41000 why=deadline
    now 45000
    > call maps tile 100 1000 2000
    refused too_soon shortest_wait=15001
    > call chat send 0 100 urgent
    accepted 2 deadline=60001
    """)
}
