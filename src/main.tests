// These tests run the real main on a simulated network, and check what a client sees.
import tasks
import server/scenarios { checkpoint, send_sigterm, write_bytes, write_bytes_until }
import ./scenes/client { answers_but_now, expect_dialog, in_steps, percent_saved, send }
import ./server_model { Exchange, PollingScript, Script }

pub fn with_server(scenario: fn()) {
  scenarios.run(main, settings: ["--listen", "127.0.0.1:8090"], scenario)
}

test "each connection has a clock of its own" with scenarios {
  with_server(() => {
    expect send("a", "advance 20\nadvance 0\nadvance 5") == "now 20\nnow 20\nnow 25"
    expect send("b", "advance 7\r") == "now 7"
  })
}

test "a reply is held until its deadline, and comes with a body of its size" with scenarios {
  with_server(() => {
    expect send("a", "call mail sync 20000 5 60000") == "accepted 1 deadline=60000"
    expect send("a", "advance 59998") == "now 59998"
    expect send("a", "advance 1") == """
      reply 1 mail sync bytes=5 sent=59999 arrives=60000 held=39999 why=deadline
      .....
      now 59999
      """
    expect send("a", "finish") == "now 60000"
  })
}

test "a report sets each app's energy beside that of sending at once" with scenarios {
  with_server(() => {
    _ = send("a", "call mail sync 20000 2000 60000\ncall chat poll 40000 1000 urgent")
    expect send("a", "report") == """
      app mail timed_mj=10303.400 immediate_mj=15453.400 saved_mj=5150.000
      app chat timed_mj=10301.700 immediate_mj=15451.700 saved_mj=5150.000
      radio timed wakeups=2 active_ms=3 idle_ms=20000
      radio immediate wakeups=3 active_ms=3 idle_ms=30000
      total timed_mj=20605.100 immediate_mj=30905.100 saved_mj=10300.000
      """
    expect send("b", "report") == """
      radio timed wakeups=0 active_ms=0 idle_ms=0
      radio immediate wakeups=0 active_ms=0 idle_ms=0
      total timed_mj=0.000 immediate_mj=0.000 saved_mj=0.000
      """
  })
}

test "the example in the README" with scenarios {
  with_server(() => {
    commands = """
      bodies off
      call mail sync 15000 20000 120000
      call news feed 30000 50000 300000
      call photos backup 70000 4000 150000
      call chat poll 45000 200 urgent
      call maps tile 500 8000 400
      advance 60000
      finish
      report
      """
    expect send("a", commands) == """
      ok
      accepted 1 deadline=120000
      accepted 2 deadline=300000
      accepted 3 deadline=150000
      accepted 4 deadline=45001
      refused too_soon shortest_wait=508
      reply 4 chat poll bytes=200 sent=45000 arrives=45001 held=0 why=urgent
      reply 1 mail sync bytes=20000 sent=45001 arrives=45021 held=30001 why=burst
      reply 2 news feed bytes=50000 sent=45021 arrives=45071 held=15021 why=burst
      now 60000
      reply 3 photos backup bytes=4000 sent=149996 arrives=150000 held=79996 why=deadline
      now 150000
      app mail timed_mj=6042.333 immediate_mj=12909.000 saved_mj=6866.667
      app news timed_mj=6093.333 immediate_mj=12960.000 saved_mj=6866.667
      app photos timed_mj=12881.800 immediate_mj=12881.800 saved_mj=0.000
      app chat timed_mj=6010.034 immediate_mj=12876.700 saved_mj=6866.666
      radio timed wakeups=3 active_ms=75 idle_ms=30000
      radio immediate wakeups=5 active_ms=75 idle_ms=50000
      total timed_mj=31027.500 immediate_mj=51627.500 saved_mj=20600.000
      """
  })
}

test "every line of a generated session gets the model's answer" (script: Script) with scenarios {
  with_server(() => {
    for Exchange { line, answer } in script.exchanges() { expect send("a", line) == answer }
  })
}

test "an urgent reply doesn't wait for a job that has time to follow it" with scenarios {
  with_server(() => {
    commands = """
      bodies off
      call chat poll 14000 15000000 urgent
      call mail sync 0 8000000 54000
      call maps tile 39000 16000000 63000
      call chat photo 32000 12000000 urgent
      """
    expect send("a", commands).ends_with("accepted 4 deadline=67000")
    expect send("a", "advance 30000").ends_with("arrives=29000 held=0 why=urgent\nnow 30000")
    expect send("a", "finish") == """
      reply 4 chat photo bytes=12000000 sent=32000 arrives=44000 held=0 why=urgent
      reply 3 maps tile bytes=16000000 sent=44000 arrives=60000 held=5000 why=burst
      now 60000
      """
  })
}

test "a large reply uses an awake radio if the one booked before it can follow" with scenarios {
  with_server(() => {
    _ = send("a", "bodies off\ncall mail sync 12000 1000 30000\ncall maps tile 0 16000000 30000")
    expect send("a", "finish") == """
      reply 2 maps tile bytes=16000000 sent=0 arrives=16000 held=0 why=burst
      reply 1 mail sync bytes=1000 sent=16000 arrives=16001 held=4000 why=burst
      now 16001
      """
    expect send("a", "report").ends_with("saved_mj=0.000")
  })
}

test "a loss is reported as a negative saving" with scenarios {
  with_server(() => {
    report = send("a", "call a job 1000 5000000 60000\ncall b job 10500 1 60000\nreport")
    expect report.ends_with("total timed_mj=29101.700 immediate_mj=24301.700 saved_mj=-4800.000")
  })
}

test "a client can describe its radio, until a call is accepted" with scenarios {
  with_server(() => {
    expect send("a", "radio 1000 7 3 10 0")
      == "error usage: radio WAKE_UJ ACTIVE_MW IDLE_MW TAIL_MS BYTES_PER_MS"
    expect send("a", "radio 1000 7 3 10 2\ncall a b 50 9 urgent") == "ok\naccepted 1 deadline=55"
    expect send("a", "radio 1 1 1 1 1") == "refused radio_in_use"
    expect send("a", "report").ends_with("total timed_mj=2.095 immediate_mj=2.095 saved_mj=0.000")
  })
}

test "the costliest radio can stay awake or on the air without an overflow" with scenarios {
  with_server(() => {
    _ = send("a", "radio 10000000 100000 100000 3600000 1\nadvance 99983222784")
    expect send("a", "call a b 0 16777216 urgent") == "accepted 1 deadline=100000000000"
    expect send("a", "report").ends_with("immediate_mj=2037731600.000 saved_mj=0.000")
  })
}

test "a body has exactly its size, however many pieces it takes" with scenarios {
  with_server(() => {
    for size in [0, 1, 65535, 65536, 65537, 140_000] {
      lines = send("a", "call maps tile 0 {size} urgent\nfinish").lines().map(line => line.size)
      expect lines.size == 4 and lines[2] == size
    }
  })
}

test "a refusal names the shortest wait, which is then accepted" with scenarios {
  with_server(() => {
    expect send("a", "advance 7\ncall a b 100 2000 101")
      == "now 7\nrefused too_soon shortest_wait=102"
    expect send("a", "call a b 100 2000 102") == "accepted 1 deadline=109"
  })
}

test "a call past a phone's limits is refused, and is on neither bill" with scenarios {
  with_server(() => {
    _ = send("a", "bodies off")
    for i in 1..=1000 {
      expect send("a", "call app{i} job 0 0 9000") == "accepted {i} deadline=9000"
    }

    report = send("a", "report")
    expect send("a", "call app1 job 0 0 9000") == "refused too_many_calls"
    expect send("a", "finish").ends_with("now 1000")
    expect send("a", "call another job 0 0 9000") == "refused too_many_apps"
    expect send("a", "report") == report
    expect send("a", "call app1 job 0 0 9000") == "accepted 1001 deadline=10000"
  })
}

test "phones that call at the same time don't affect each other" with scenarios {
  with_server(() => {
    answers = simulate(only: [], () => tasks.map_index(3, i => {
      _ = send("phone-{i}", "bodies off\ncall app{i} job 20000 1000 3000{i}")
      send("phone-{i}", "finish")
    }))

    for i, answer in answers {
      times = "sent={29999 + i} arrives=3000{i} held={9999 + i}"
      expect answer == "reply 1 app{i} job bytes=1000 {times} why=deadline\nnow 3000{i}"
    }
  })
}

type PieceSize = Int where 1 <= it <= 200

// Sends the text in pieces, which needn't end where its lines do, and returns all that comes back.
fn send_in_pieces(connection: Str, text: Str, piece_size: PieceSize) -> Text {
  var received = ""
  for piece in text.bytes.chunks(piece_size) {
    received.add(write_bytes(connection, piece, 100ms).bytes().utf8_lossy())
  }

  received
}

test "generated sessions at the same time each get the answers that they'd get alone" (
  clients: [(Script, PieceSize); 3],
) with scenarios {
  expect_same_answers_together(clients.map(((script, size)) => (script.exchanges(), size)))
}

test "phones with repeats at the same time each get the answers that they'd get alone" (
  clients: [(PollingScript, PieceSize); 3],
) with scenarios {
  expect_same_answers_together(clients.map(((script, size)) => (script.exchanges(), size)))
}

fn expect_same_answers_together(clients: [(List<Exchange>, PieceSize)]) {
  sessions = clients.map(client => client.0)
  with_server(() => {
    received = simulate(only: [], () => tasks.map_index(clients.size, i => {
      lines = sessions[i].map(each => "{each.line}\n").join("")
      send_in_pieces("phone-{i}", lines, clients[i].1)
    }))

    expect received == sessions.map(session => session.map(each => "{each.answer}\n").join(""))
  })
}

// Sends the text, and reads nothing.
fn send_unread(connection: Str, text: Str) {
  expect write_bytes(connection, text, 0s).bytes().is_empty()
}

test "a client that stops reading doesn't hold up another" with scenarios {
  with_server(() => {
    send_unread("a", "call maps tile 0 16777216 urgent\nfinish\n")
    scenarios.wait(1s)
    expect send("b", "advance 1") == "now 1"
  })
}

test "a client that stops reading for two minutes still gets its reply" with scenarios {
  with_server(() => {
    send_unread("a", "call maps tile 0 1000000 urgent\nfinish\n")
    scenarios.wait(2m)
    expect write_bytes("a", "", 1s).bytes().ends_with("{".".repeat(1_000_000)}\nnow 1000\n")
  })
}

// The second reply is more than the network will hold for a client that isn't reading.
const long_session = "call a b 0 9 urgent\nfinish\ncall a b 0 200000 urgent\nfinish\nreport\n"

type Cut = Int where 1 <= it <= long_session.size
type PauseSeconds = Int where 0 <= it < 600

test "wherever a client pauses, it loses nothing if it's back within ten minutes" (
  cut: Cut,
  seconds: PauseSeconds,
) with scenarios {
  with_server(() => {
    send_unread("a", long_session[..cut])
    scenarios.wait(Duration.from_seconds(seconds))
    expect write_bytes("a", long_session[cut..], 1s).bytes()
      == write_bytes("unhurried", long_session, 1s).bytes()
  })
}

test "wherever a client pauses, it's gone after ten minutes" (cut: Cut) with scenarios {
  with_server(() => {
    send_unread("a", long_session[..cut])
    scenarios.wait(605s)
    expect write_bytes("a", "", 1s).is_closed()
  })
}

test "the clock can't run past its end" with scenarios {
  with_server(() => {
    expect send("a", "advance 100000000000") == "now 100000000000"
    expect send("a", "advance 1") == "refused past_end_of_clock"
    expect send("a", "advance 0") == "now 100000000000"
  })
}

test "a shutdown doesn't wait for an idle client" with scenarios {
  with_server(() => {
    expect send("a", "advance 1") == "now 1"
    since = checkpoint()
    send_sigterm()
    expect since.exit_codes() == [0]
    expect checkpoint().at - since.at < 1000
  })
}

test "a round counts toward the waiting calls, and is skipped until there's room" with scenarios {
  with_server(() => {
    _ = send("a", "bodies off\nrepeat a j 1001 0 urgent 1")
    expect send("a", "advance 1002").lines().last_items(7) == [
      "round 1000 a j at=999 deadline=2001",
      "skipped a j at=1000 too_many_calls",
      "reply 1 a j bytes=0 sent=1001 arrives=1002 held=0 why=urgent",
      "round 1001 a j at=1001 deadline=2003",
      "reply 2 a j bytes=0 sent=1002 arrives=1003 held=0 why=urgent",
      "round 1002 a j at=1002 deadline=2004",
      "now 1002",
    ]
    expect send("a", "call b j 0 0 urgent") == "refused too_many_calls"
  })
}

test "every line of a generated session with repeats gets the model's answer" (
  script: PollingScript,
) with scenarios {
  with_server(() => {
    for Exchange { line, answer } in script.exchanges() { expect send("a", line) == answer }
  })
}

type StepSize = Int where 1 <= it <= 9

test "splitting an advance among rounds changes nothing but the now lines" (
  script: PollingScript,
  step: StepSize,
) with scenarios {
  exchanges = script.exchanges()
  var split = exchanges[..2].map(each => each.line)  // The first advance may take years.
  for Exchange { line, answer } in exchanges[2..] {
    if line.strip_prefix("advance ")?.to_int() is some(elapsed) and answer.contains("now ") {
      split.append(in_steps(elapsed, step))
    } else {
      split.push(line)
    }
  }

  with_server(() => {
    expect answers_but_now("split", split)
      == answers_but_now("whole", exchanges.map(each => each.line))
  })
}

test "a reply follows an urgent one that it would delay, but may arrive just as that job finishes"
    with scenarios {
  expect_dialog("""
    > call a j 50000 100 urgent
    accepted 1 deadline=50001
    > call b j 0 16000000 70000
    accepted 2 deadline=70000
    > call c j 55000 100 urgent
    accepted 3 deadline=66002
    > call d j 54999 10000000 600000
    accepted 4 deadline=600000
    > call e j 54999 1000 600000
    accepted 5 deadline=600000
    > finish
    reply 2 b j bytes=16000000 sent=0 arrives=16000 held=0 why=burst
    reply 1 a j bytes=100 sent=50000 arrives=50001 held=0 why=urgent
    reply 5 e j bytes=1000 sent=54999 arrives=55000 held=0 why=awake
    reply 3 c j bytes=100 sent=55000 arrives=55001 held=0 why=urgent
    reply 4 d j bytes=10000000 sent=55001 arrives=65001 held=2 why=burst
    now 65001
    """)
}

test "a reply that would be late if it followed an urgent one goes ahead of it" with scenarios {
  expect_dialog("""
    > call a j 50000 100 urgent
    accepted 1 deadline=50001
    > call b j 0 16000000 70000
    accepted 2 deadline=70000
    > call c j 55000 100 urgent
    accepted 3 deadline=66002
    > advance 0
    reply 2 b j bytes=16000000 sent=0 arrives=16000 held=0 why=burst
    now 0
    > call d j 52000 10000000 62500
    accepted 4 deadline=62500
    > finish
    reply 1 a j bytes=100 sent=50000 arrives=50001 held=0 why=urgent
    reply 4 d j bytes=10000000 sent=52000 arrives=62000 held=0 why=awake
    reply 3 c j bytes=100 sent=62000 arrives=62001 held=7000 why=urgent
    now 62001
    """)
}

test "held replies leave when 900 calls are waiting, so another app's call finds room"
    with scenarios {
  with_server(() => {
    before = send("a", "bodies off\nlinger 2000\nrepeat a j 0 1000 600000 500\nadvance 451999")
    expect before.lines().count(line => line.starts_with("reply ")) == 5
    expect send("a", "advance 1") == """
      round 905 a j at=452000 deadline=1052000
      reply 6 a j bytes=1000 sent=452000 arrives=452001 held=449500 why=full
      now 452000
      """
    expect not send("a", "advance 98000").contains("skipped")
    expect send("a", "call chat send 0 100 urgent") == "accepted 1102 deadline=550001"
  })
}

test "a limit skips no round of a fast repeat, so the bill for sending at once is the same"
    with scenarios {
  with_server(() => {
    hour = "bodies off\nrepeat a j 0 1000 600000 500\nadvance 3600000"
    _ = send("a", "linger 2000\n{hour}")
    expect send("a", "report") == """
      app a timed_mj=114616.700 immediate_mj=3615341.700 saved_mj=3500725.000
      rounds a accepted=7201 skipped=0 longest_held=599999
      radio timed wakeups=9 active_ms=7201 idle_ms=99675
      radio immediate wakeups=1 active_ms=7201 idle_ms=3602800
      total timed_mj=114616.700 immediate_mj=3615341.700 saved_mj=3500725.000
      """
    expect send("unlimited", "{hour}\nreport").ends_with("immediate_mj=3615341.700 saved_mj=0.000")
  })
}

test "with no limit, 900 waiting calls aren't held, but 899 are" with scenarios {
  with_server(() => {
    call = "\ncall a j 20000 1000 600000"
    _ = send("a", "bodies off{call.repeat(900)}")
    expect send("a", "advance 20001") == """
      reply 1 a j bytes=1000 sent=20000 arrives=20001 held=0 why=full
      reply 2 a j bytes=1000 sent=20001 arrives=20002 held=1 why=burst
      now 20001
      """

    _ = send("b", "bodies off{call.repeat(899)}")
    expect send("b", "advance 20001") == "now 20001"
  })
}

// This is one of README.md's known gaps.
test "a reply whose booking has come doesn't make way for an urgent one" with scenarios {
  expect_dialog("""
    > call a j 30000 10000000 55000
    accepted 1 deadline=55000
    > call b j 0 15000000 55500
    accepted 2 deadline=55500
    > call c j 31000 100 urgent
    accepted 3 deadline=40001
    > finish
    reply 2 b j bytes=15000000 sent=0 arrives=15000 held=0 why=burst
    reply 1 a j bytes=10000000 sent=30000 arrives=40000 held=0 why=deadline
    reply 3 c j bytes=100 sent=40000 arrives=40001 held=9000 why=urgent
    now 40001
    """)
}
