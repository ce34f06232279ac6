// Repeats: when their rounds start, which are skipped, how they stop, and how they are reported.
import server/scenarios
import ../main { with_server }
import ./client { answers_but_now, expect_dialog, in_steps, percent_saved, send }

test "a reply that's due leaves first, and then that moment's rounds start, oldest first"
    with scenarios {
  expect_dialog("""
    > repeat zed sync 0 1000 5000 30000
    accepted 1 deadline=5000
    > repeat abe poll 0 1000 urgent 30000
    accepted 2 deadline=1
    > advance 10
    reply 2 abe poll bytes=1000 sent=0 arrives=1 held=0 why=urgent
    reply 1 zed sync bytes=1000 sent=1 arrives=2 held=1 why=burst
    now 10
    > call maps tile 20000 5000 29995
    accepted 3 deadline=30005
    > advance 29990
    reply 3 maps tile bytes=5000 sent=30000 arrives=30005 held=9990 why=deadline
    round 4 zed sync at=30000 deadline=35000
    round 5 abe poll at=30000 deadline=30006
    now 30000
    > advance 10
    reply 5 abe poll bytes=1000 sent=30005 arrives=30006 held=5 why=urgent
    reply 4 zed sync bytes=1000 sent=30006 arrives=30007 held=6 why=burst
    now 30010
    """)
}

test "two apps' rounds share one wakeup" with scenarios {
  expect_dialog("""
    > repeat mail sync 0 20000 50000 60000
    accepted 1 deadline=50000
    > repeat news feed 0 50000 90000 90000
    accepted 2 deadline=90000
    > advance 115000
    reply 1 mail sync bytes=20000 sent=0 arrives=20 held=0 why=burst
    reply 2 news feed bytes=50000 sent=20 arrives=70 held=20 why=burst
    round 3 mail sync at=60000 deadline=110000
    round 4 news feed at=90000 deadline=180000
    reply 3 mail sync bytes=20000 sent=109980 arrives=110000 held=49980 why=deadline
    reply 4 news feed bytes=50000 sent=110000 arrives=110050 held=20000 why=burst
    now 115000
    > report
    app mail timed_mj=10368.000 immediate_mj=15518.000 saved_mj=5150.000
    app news timed_mj=10470.000 immediate_mj=15620.000 saved_mj=5150.000
    rounds mail accepted=2 skipped=0 longest_held=49980
    rounds news accepted=2 skipped=0 longest_held=20000
    radio timed wakeups=2 active_ms=140 idle_ms=20000
    radio immediate wakeups=3 active_ms=140 idle_ms=30000
    total timed_mj=20838.000 immediate_mj=31138.000 saved_mj=10300.000
    """)
}

test "a round doesn't wake the radio, and a report counts it while it waits" with scenarios {
  expect_dialog("""
    > repeat mail sync 500 2000 100000 60000
    accepted 1 deadline=100000
    > advance 70000
    reply 1 mail sync bytes=2000 sent=500 arrives=502 held=0 why=awake
    round 2 mail sync at=60000 deadline=160000
    now 70000
    > call chat send 100 200 urgent
    accepted 3 deadline=70101
    > advance 50000
    reply 2 mail sync bytes=2000 sent=70000 arrives=70002 held=9500 why=burst
    reply 3 chat send bytes=200 sent=70100 arrives=70101 held=0 why=urgent
    round 4 mail sync at=120000 deadline=220000
    now 120000
    > report
    app mail timed_mj=21309.200 immediate_mj=30908.200 saved_mj=9599.000
    app chat timed_mj=10200.700 immediate_mj=10101.700 saved_mj=-99.000
    rounds mail accepted=3 skipped=0 longest_held=99498
    radio timed wakeups=3 active_ms=7 idle_ms=30598
    radio immediate wakeups=3 active_ms=7 idle_ms=40098
    total timed_mj=31509.900 immediate_mj=41009.900 saved_mj=9500.000
    > finish
    reply 4 mail sync bytes=2000 sent=219998 arrives=220000 held=99498 why=deadline
    now 220000
    > advance 500000
    now 720000
    """)
}

test "a round that doesn't fit is skipped, and the next is accepted" with scenarios {
  expect_dialog("""
    > repeat score poll 100 1000 2000 20000
    accepted 1 deadline=2000
    > advance 15000
    reply 1 score poll bytes=1000 sent=100 arrives=101 held=0 why=awake
    now 15000
    > call pod fetch 0 16000000 urgent
    accepted 2 deadline=31000
    > advance 30000
    reply 2 pod fetch bytes=16000000 sent=15000 arrives=31000 held=0 why=urgent
    skipped score poll at=20000 too_soon shortest_wait=11001
    round 3 score poll at=40000 deadline=42000
    reply 3 score poll bytes=1000 sent=40100 arrives=40101 held=0 why=awake
    now 45000
    > report
    app score timed_mj=20403.400 immediate_mj=20403.400 saved_mj=0.000
    app pod timed_mj=36600.000 immediate_mj=36600.000 saved_mj=0.000
    rounds score accepted=2 skipped=1 longest_held=0
    radio timed wakeups=2 active_ms=16002 idle_ms=29200
    radio immediate wakeups=2 active_ms=16002 idle_ms=29200
    total timed_mj=57003.400 immediate_mj=57003.400 saved_mj=0.000
    """)
}

test "a round is skipped if it can't arrive before the clock ends" with scenarios {
  expect_dialog("""
    > advance 99999997000
    now 99999997000
    > repeat a j 0 1 500 1000
    accepted 1 deadline=99999997500
    > advance 3001
    refused past_end_of_clock
    > advance 3000
    reply 1 a j bytes=1 sent=99999997000 arrives=99999997001 held=0 why=burst
    round 2 a j at=99999998000 deadline=99999998500
    reply 2 a j bytes=1 sent=99999998000 arrives=99999998001 held=0 why=awake
    round 3 a j at=99999999000 deadline=99999999500
    reply 3 a j bytes=1 sent=99999999000 arrives=99999999001 held=0 why=awake
    skipped a j at=100000000000 past_end_of_clock
    now 100000000000
    > advance 0
    now 100000000000
    """)
}

test "a stop wakes the radio in both bills, and the round that was accepted is still answered"
    with scenarios {
  expect_dialog("""
    > repeat mail sync 500 2000 100000 60000
    accepted 1 deadline=100000
    > advance 80000
    reply 1 mail sync bytes=2000 sent=500 arrives=502 held=0 why=awake
    round 2 mail sync at=60000 deadline=160000
    now 80000
    > stop mail sync
    ok
    > stop mail sync
    refused not_repeating
    > advance 200000
    reply 2 mail sync bytes=2000 sent=80000 arrives=80002 held=19500 why=burst
    now 280000
    > report
    app mail timed_mj=21106.800 immediate_mj=31406.800 saved_mj=10300.000
    rounds mail accepted=2 skipped=0 longest_held=19500
    radio timed wakeups=2 active_ms=4 idle_ms=20500
    radio immediate wakeups=3 active_ms=4 idle_ms=30500
    total timed_mj=21106.800 immediate_mj=31406.800 saved_mj=10300.000
    """)
}

test "a repeat that's stopped and begun again is the newest" with scenarios {
  expect_dialog("""
    > repeat a j 50 1 100 10
    accepted 1 deadline=100
    > repeat a k 50 1 100 10
    accepted 2 deadline=100
    > call a j 50 1 100
    accepted 3 deadline=100
    > stop b j
    refused not_repeating
    > stop a j!
    error usage: stop APP JOB
    > stop a j
    ok
    > repeat a j 50 1 200 10
    accepted 4 deadline=200
    > advance 10
    round 5 a k at=10 deadline=110
    round 6 a j at=10 deadline=210
    now 10
    """)
}

test "the rounds lines are in the order of the apps, and leave out plain calls" with scenarios {
  with_server(() => {
    commands = """
      call b j 20000 1 50000
      call c j 0 1 9
      repeat c j 5 1 1 10
      repeat a j 0 1 urgent 10
      repeat b j 5 1 9 10
      finish
      """
    _ = send("a", commands)
    expect send("a", "report").lines()[3..6] == [
      "rounds b accepted=1 skipped=0 longest_held=0",
      "rounds a accepted=1 skipped=0 longest_held=0",
      "radio timed wakeups=2 active_ms=4 idle_ms=20003",
    ]
  })
}

test "a day of seven polling apps saves most of its energy, however it's split" with scenarios {
  var setup: List<Text> = ["bodies off"]
  for i in 1..=7 {
    period = 240_000 + i * 37_001
    setup.push("repeat app{i} poll {i * 100} {i * 3000} {period} {period}")
  }

  with_server(() => {
    whole = answers_but_now("whole", setup + ["advance 86400000", "report"])
    expect answers_but_now("split", setup + in_steps(86_400_000, 59_999) + ["report"]) == whole

    expect percent_saved(whole) > 50.0
  })
}
