// The limits on the number of repeats, on their loads, and on the rounds that an advance can start.
import server/scenarios
import ../main { with_server }
import ./client { expect_dialog, send }

test "a refused repeat, stop or advance changes nothing" with scenarios {
  expect_dialog("""
    > repeat a j 500 8000 400 1000
    refused too_soon shortest_wait=508
    > radio 300000 1700 1000 10000 1000
    ok
    > stop a j
    refused not_repeating
    > repeat a j 0 1 100 0
    error usage: repeat APP JOB WORK_MS BYTES WAIT_MS|urgent PERIOD_MS
    > stop a
    error usage: stop APP JOB
    > repeat a j 0 1 100 1
    accepted 1 deadline=100
    > repeat a j 0 5 200 7
    refused already_repeating
    > advance 10001
    refused too_many_rounds
    > advance 1
    reply 1 a j bytes=1 sent=0 arrives=1 held=0 why=burst
    round 2 a j at=1 deadline=101
    reply 2 a j bytes=1 sent=1 arrives=2 held=0 why=burst
    now 1
    """)
}

test "only so many repeats can run, and an advance can start only so many rounds" with scenarios {
  with_server(() => {
    _ = send("a", "bodies off")
    for i in 1..=100 {
      expect send("a", "repeat a j{i} 0 1 1000 60000") == "accepted {i} deadline=1000"
    }

    expect send("a", "repeat a j1 0 1 1000 60000") == "refused already_repeating"
    expect send("a", "repeat a j101 0 1 1000 60000") == "refused too_many_repeats"
    expect send("a", "repeat a j101 9 1 1 60000") == "refused too_many_repeats"
    expect send("a", "stop a j7") == "ok"
    expect send("a", "repeat a j101 0 1 1000 60000") == "accepted 101 deadline=1000"
    expect send("a", "advance 6060000") == "refused too_many_rounds"

    answer = send("a", "advance 6059999")
    rounds = answer.lines().filter(line => line.starts_with("round "))
    expect rounds.size == 10_000 and answer.ends_with("now 6059999")
    expect rounds.last() == "round 10101 a j101 at=6000000 deadline=6001000"
  })
}

test "too many repeats are refused as that, whatever their load" with scenarios {
  with_server(() => {
    for i in 1..=100 {
      expect send("a", "repeat a j{i} 0 1 1000 100") == "accepted {i} deadline=1000"
    }

    expect send("a", "repeat a j101 0 1 1000 100") == "refused too_many_repeats"
  })
}

test "repeats may fill the link exactly, and a stopped one frees its load" with scenarios {
  expect_dialog("""
    > repeat video j 0 2000000 urgent 1000
    refused too_much_traffic
    > radio 300000 1700 1000 10000 1000
    ok
    > repeat video j 0 600000 urgent 1000
    accepted 1 deadline=600
    > repeat pod j 0 401000 1 1000
    refused too_much_traffic
    > repeat pod j 0 400000 5000 1000
    accepted 2 deadline=5000
    > repeat pod j 0 400000 5000 1000
    refused already_repeating
    > repeat mail j 0 0 5000 100000000000
    refused too_much_traffic
    > stop pod j
    ok
    > repeat mail j 0 0 5000 100000000000
    accepted 3 deadline=5000
    """)
}

test "each repeat's load is rounded up, and finish frees them all" with scenarios {
  with_server(() => {
    for job in ["j", "k"] {
      expect send("a", "repeat a {job} 0 1 9 3").starts_with("accepted ")
    }

    expect send("a", "repeat a l 0 1 9 3") == "refused too_much_traffic"
    _ = send("a", "finish")
    expect send("a", "repeat a l 0 1 9 1") == "accepted 3 deadline=11"
  })
}

test "a load goes by the phone's own radio, and doesn't keep out a plain call" with scenarios {
  expect_dialog("""
    > radio 300000 1700 1000 10000 1
    ok
    > repeat a j 0 1001 5000 1000
    refused too_much_traffic
    > repeat a j 0 1000 1000 1000
    accepted 1 deadline=1000
    > call b j 0 500 urgent
    accepted 2 deadline=1500
    > advance 2000
    reply 1 a j bytes=1000 sent=0 arrives=1000 held=0 why=burst
    reply 2 b j bytes=500 sent=1000 arrives=1500 held=1000 why=urgent
    skipped a j at=1000 too_soon shortest_wait=1500
    round 3 a j at=2000 deadline=3000
    reply 3 a j bytes=1000 sent=2000 arrives=3000 held=0 why=awake
    now 2000
    """)
}

test "an advance past the end of the clock is refused as that, however many rounds it has"
    with scenarios {
  expect_dialog("""
    > advance 1
    now 1
    > repeat a j 0 1 100 1
    accepted 1 deadline=101
    > advance 100000000000
    refused past_end_of_clock
    > advance 99999999999
    refused too_many_rounds
    > finish
    reply 1 a j bytes=1 sent=1 arrives=2 held=0 why=burst
    now 2
    > advance 99999999998
    now 100000000000
    """)
}
