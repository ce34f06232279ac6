// Clients that are connected at the same time, that pause, or that are there at a shutdown.
import tasks
import server/scenarios { checkpoint, send_sigterm, write_bytes }
import ../main { with_server }
import ../script { Opening, Steps }
import ../server_model
import ./client { send }

// ## Several clients

test "phones that call at the same time don't affect each other" with scenarios {
  with_server(() => {
    answers = simulate(only: [], () => tasks.map_index(3, i => {
      _ = send("phone-{i}", "bodies off\ncall app{i} job 20000 1000 3000{i}")
      send("phone-{i}", "finish")
    }))

    for i, answer in answers {
      times = "sent={29999 + i} arrives=3000{i} held={9999 + i}"
      expect answer == "reply 1 app{i} job bytes=1000 {times} why=deadline\nnow 3000{i}"
    }
  })
}

type PieceSize = Int where 1 <= it <= 200

// Sends the text in pieces, which needn't end where its lines do, and returns all that comes back.
fn send_in_pieces(connection: Str, text: Str, piece_size: PieceSize) -> Text {
  var received = ""
  for piece in text.bytes.chunks(piece_size) {
    received.add(write_bytes(connection, piece, 100ms).bytes().utf8_lossy())
  }

  received
}

test "generated sessions at the same time each get the answers that they'd get alone" (
  openings: [Opening; 3],
  first: Steps,
  second: Steps,
  third: Steps,
  piece_sizes: [PieceSize; 3],
) with scenarios {
  steps = [first, second, third]
  sessions = List.filled_by(3, i => server_model.exchanges(openings[i], steps[i]))
  with_server(() => {
    received = simulate(only: [], () => tasks.map_index(sessions.size, i => {
      lines = sessions[i].map(each => "{each.line}\n").join("")
      send_in_pieces("phone-{i}", lines, piece_sizes[i])
    }))

    expect received == sessions.map(session => session.map(each => "{each.answer}\n").join(""))
  })
}

// ## Clients that pause

// Sends the text, and reads nothing.
fn send_unread(connection: Str, text: Str) {
  expect write_bytes(connection, text, 0s).bytes().is_empty()
}

test "a client that stops reading doesn't hold up another" with scenarios {
  with_server(() => {
    send_unread("a", "call maps tile 0 16777216 urgent\nfinish\n")
    scenarios.wait(1s)
    expect send("b", "advance 1") == "now 1"
  })
}

test "a client that stops reading for two minutes still gets its reply" with scenarios {
  with_server(() => {
    send_unread("a", "call maps tile 0 1000000 urgent\nfinish\n")
    scenarios.wait(2m)
    expect write_bytes("a", "", 1s).bytes().ends_with("{".".repeat(1_000_000)}\nnow 1000\n")
  })
}

// The second reply is more than the network will hold for a client that isn't reading.
const long_session = "call a b 0 9 urgent\nfinish\ncall a b 0 200000 urgent\nfinish\nreport\n"

type Cut = Int where 1 <= it <= long_session.size
type PauseSeconds = Int where 0 <= it < 600

test "wherever a client pauses, it loses nothing if it's back within ten minutes" (
  cut: Cut,
  seconds: PauseSeconds,
) with scenarios {
  with_server(() => {
    send_unread("a", long_session[..cut])
    scenarios.wait(Duration.from_seconds(seconds))
    expect write_bytes("a", long_session[cut..], 1s).bytes()
      == write_bytes("unhurried", long_session, 1s).bytes()
  })
}

test "wherever a client pauses, it's gone after ten minutes" (cut: Cut) with scenarios {
  with_server(() => {
    send_unread("a", long_session[..cut])
    scenarios.wait(605s)
    expect write_bytes("a", "", 1s).is_closed()
  })
}

test "a shutdown doesn't wait for an idle client" with scenarios {
  with_server(() => {
    expect send("a", "advance 1") == "now 1"
    since = checkpoint()
    send_sigterm()
    expect since.exit_codes() == [0]
    expect checkpoint().at - since.at < 1000
  })
}
