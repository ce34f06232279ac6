// These tests run the real main on a simulated network, and check what a client sees.
import tasks
import server/scenarios { checkpoint, send_sigterm, write_bytes, write_bytes_until }
import ./scenes/client { answers_but_now, expect_dialog, in_steps, percent_saved, send }
import ./server_model { Exchange, PollingScript, Script }

pub fn with_server(scenario: fn()) {
  scenarios.run(main, settings: ["--listen", "127.0.0.1:8090"], scenario)
}

test "each connection has a clock of its own" with scenarios {
  with_server(() => {
    expect send("a", "advance 20\nadvance 0\nadvance 5") == "now 20\nnow 20\nnow 25"
    expect send("b", "advance 7\r") == "now 7"
  })
}

test "the example in the README" with scenarios {
  with_server(() => {
    commands = """
      bodies off
      call mail sync 15000 20000 120000
      call news feed 30000 50000 300000
      call photos backup 70000 4000 150000
      call chat poll 45000 200 urgent
      call maps tile 500 8000 400
      advance 60000
      finish
      report
      """
    expect send("a", commands) == """
      ok
      accepted 1 deadline=120000
      accepted 2 deadline=300000
      accepted 3 deadline=150000
      accepted 4 deadline=45001
      refused too_soon shortest_wait=508
      reply 4 chat poll bytes=200 sent=45000 arrives=45001 held=0 why=urgent
      reply 1 mail sync bytes=20000 sent=45001 arrives=45021 held=30001 why=burst
      reply 2 news feed bytes=50000 sent=45021 arrives=45071 held=15021 why=burst
      now 60000
      reply 3 photos backup bytes=4000 sent=149996 arrives=150000 held=79996 why=deadline
      now 150000
      app mail timed_mj=6042.333 immediate_mj=12909.000 saved_mj=6866.667
      app news timed_mj=6093.333 immediate_mj=12960.000 saved_mj=6866.667
      app photos timed_mj=12881.800 immediate_mj=12881.800 saved_mj=0.000
      app chat timed_mj=6010.034 immediate_mj=12876.700 saved_mj=6866.666
      radio timed wakeups=3 active_ms=75 idle_ms=30000
      radio immediate wakeups=5 active_ms=75 idle_ms=50000
      total timed_mj=31027.500 immediate_mj=51627.500 saved_mj=20600.000
      """
  })
}

test "every line of a generated session gets the model's answer" (script: Script) with scenarios {
  with_server(() => {
    for Exchange { line, answer } in script.exchanges() { expect send("a", line) == answer }
  })
}

test "phones that call at the same time don't affect each other" with scenarios {
  with_server(() => {
    answers = simulate(only: [], () => tasks.map_index(3, i => {
      _ = send("phone-{i}", "bodies off\ncall app{i} job 20000 1000 3000{i}")
      send("phone-{i}", "finish")
    }))

    for i, answer in answers {
      times = "sent={29999 + i} arrives=3000{i} held={9999 + i}"
      expect answer == "reply 1 app{i} job bytes=1000 {times} why=deadline\nnow 3000{i}"
    }
  })
}

type PieceSize = Int where 1 <= it <= 200

// Sends the text in pieces, which needn't end where its lines do, and returns all that comes back.
fn send_in_pieces(connection: Str, text: Str, piece_size: PieceSize) -> Text {
  var received = ""
  for piece in text.bytes.chunks(piece_size) {
    received.add(write_bytes(connection, piece, 100ms).bytes().utf8_lossy())
  }

  received
}

test "generated sessions at the same time each get the answers that they'd get alone" (
  clients: [(Script, PieceSize); 3],
) with scenarios {
  expect_same_answers_together(clients.map(((script, size)) => (script.exchanges(), size)))
}

test "phones with repeats at the same time each get the answers that they'd get alone" (
  clients: [(PollingScript, PieceSize); 3],
) with scenarios {
  expect_same_answers_together(clients.map(((script, size)) => (script.exchanges(), size)))
}

fn expect_same_answers_together(clients: [(List<Exchange>, PieceSize)]) {
  sessions = clients.map(client => client.0)
  with_server(() => {
    received = simulate(only: [], () => tasks.map_index(clients.size, i => {
      lines = sessions[i].map(each => "{each.line}\n").join("")
      send_in_pieces("phone-{i}", lines, clients[i].1)
    }))

    expect received == sessions.map(session => session.map(each => "{each.answer}\n").join(""))
  })
}

// Sends the text, and reads nothing.
fn send_unread(connection: Str, text: Str) {
  expect write_bytes(connection, text, 0s).bytes().is_empty()
}

test "a client that stops reading doesn't hold up another" with scenarios {
  with_server(() => {
    send_unread("a", "call maps tile 0 16777216 urgent\nfinish\n")
    scenarios.wait(1s)
    expect send("b", "advance 1") == "now 1"
  })
}

test "a client that stops reading for two minutes still gets its reply" with scenarios {
  with_server(() => {
    send_unread("a", "call maps tile 0 1000000 urgent\nfinish\n")
    scenarios.wait(2m)
    expect write_bytes("a", "", 1s).bytes().ends_with("{".".repeat(1_000_000)}\nnow 1000\n")
  })
}

// The second reply is more than the network will hold for a client that isn't reading.
const long_session = "call a b 0 9 urgent\nfinish\ncall a b 0 200000 urgent\nfinish\nreport\n"

type Cut = Int where 1 <= it <= long_session.size
type PauseSeconds = Int where 0 <= it < 600

test "wherever a client pauses, it loses nothing if it's back within ten minutes" (
  cut: Cut,
  seconds: PauseSeconds,
) with scenarios {
  with_server(() => {
    send_unread("a", long_session[..cut])
    scenarios.wait(Duration.from_seconds(seconds))
    expect write_bytes("a", long_session[cut..], 1s).bytes()
      == write_bytes("unhurried", long_session, 1s).bytes()
  })
}

test "wherever a client pauses, it's gone after ten minutes" (cut: Cut) with scenarios {
  with_server(() => {
    send_unread("a", long_session[..cut])
    scenarios.wait(605s)
    expect write_bytes("a", "", 1s).is_closed()
  })
}

test "the clock can't run past its end" with scenarios {
  with_server(() => {
    expect send("a", "advance 100000000000") == "now 100000000000"
    expect send("a", "advance 1") == "refused past_end_of_clock"
    expect send("a", "advance 0") == "now 100000000000"
  })
}

test "a shutdown doesn't wait for an idle client" with scenarios {
  with_server(() => {
    expect send("a", "advance 1") == "now 1"
    since = checkpoint()
    send_sigterm()
    expect since.exit_codes() == [0]
    expect checkpoint().at - since.at < 1000
  })
}

test "every line of a generated session with repeats gets the model's answer" (
  script: PollingScript,
) with scenarios {
  with_server(() => {
    for Exchange { line, answer } in script.exchanges() { expect send("a", line) == answer }
  })
}

type StepSize = Int where 1 <= it <= 9

test "splitting an advance among rounds changes nothing but the now lines" (
  script: PollingScript,
  step: StepSize,
) with scenarios {
  exchanges = script.exchanges()
  var split = exchanges[..2].map(each => each.line)  // The first advance may take years.
  for Exchange { line, answer } in exchanges[2..] {
    if line.strip_prefix("advance ")?.to_int() is some(elapsed) and answer.contains("now ") {
      split.append(in_steps(elapsed, step))
    } else {
      split.push(line)
    }
  }

  with_server(() => {
    expect answers_but_now("split", split)
      == answers_but_now("whole", exchanges.map(each => each.line))
  })
}
