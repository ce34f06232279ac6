// These tests run the real main on a simulated network, and check what a client sees.
import server/scenarios { checkpoint, send_sigterm, write_bytes }

fn with_server(scenario: fn()) {
  scenarios.run(main, settings: ["--listen", "127.0.0.1:8090"], scenario)
}

// Sends lines on the named connection, which stays open, and returns the lines that come back.
fn send(connection: Str, lines: Str) -> Text {
  write_bytes(connection, "{lines}\n", 1s).bytes().utf8_lossy().trim_suffix("\n")
}

test "each connection has a clock of its own" with scenarios {
  with_server(() => {
    expect send("a", "advance 20\nadvance 0\nadvance 5") == "now 20\nnow 20\nnow 25"
    expect send("b", "advance 7\r") == "now 7"
  })
}

test "the clock can't run past its end" with scenarios {
  with_server(() => {
    expect send("a", "advance 100000000000") == "now 100000000000"
    expect send("a", "advance 1") == "refused past_end_of_clock"
    expect send("a", "advance 0") == "now 100000000000"
  })
}

test "bad arguments get the usage, and change nothing" with scenarios {
  with_server(() => {
    for arguments in ["", "-1", "1.5", "1 2", "100000000001", "99999999999999999999"] {
      expect send("a", "advance {arguments}") == "error usage: advance MS"
    }

    expect send("a", "advance 1") == "now 1"
  })
}

test "a line that isn't a command, or is too long, closes the connection" with scenarios {
  with_server(() => {
    unknown = write_bytes("a", "hello\nadvance 1\n", 1s)
    expect unknown.bytes() == "error not a command\n" and unknown.is_closed()

    long = write_bytes("b", "advance {"0".repeat(300)}\n", 1s)
    expect long.bytes() == "error line too long\n" and long.is_closed()
  })
}

test "a shutdown doesn't wait for an idle client" with scenarios {
  with_server(() => {
    expect send("a", "advance 1") == "now 1"
    since = checkpoint()
    send_sigterm()
    expect since.exit_codes() == [0]
    expect checkpoint().at - since.at < 1000
  })
}
