// Lines that are blank, too long, not commands or have wrong arguments, and which of them close the
// connection.
import server/scenarios { write_bytes }
import ../main { with_server }
import ../script { Opening, Steps }
import ../server_model { Exchange }
import ./client { expect_dialog, send }

test "a blank line is ignored" with scenarios {
  with_server(() => {
    expect send("a", "advance 1\n\n \r\nadvance 1") == "now 1\nnow 2"
  })
}

test "a number may have leading zeros, and a line may have extra spaces or tabs" with scenarios {
  lines: List<Text> = [
    "call a j 007 0003 urgent",
    " call a j 007 0003 urgent ",
    "call\ta\tj\t007\t0003\turgent",
    "call  a  j  007  0003  urgent",
  ]
  with_server(() => {
    for i, line in lines {
      expect send("phone-{i}", "bodies off\n{line}\nreport now")
        == "ok\naccepted 1 deadline=8\nerror usage: report"
    }
  })
}

test "bad arguments get the usage, and change nothing" with scenarios {
  with_server(() => {
    for arguments in ["", "-1", "1.5", "1 2", "100000000001", "99999999999999999999"] {
      expect send("a", "advance {arguments}") == "error usage: advance MS"
    }

    expect send("a", "advance 1") == "now 1"
  })
}

test "a call with bad arguments gets the usage" with scenarios {
  with_server(() => {
    long = "n".repeat(33)
    bad = [
      "a b 1 1",
      "a b 1 1 soon",
      "a b 1 16777217 9",
      "a=1 b 1 1 9",
      "a é 1 1 9",
      "{long} b 1 1 9",
    ]
    for arguments in bad {
      expect send("a", "call {arguments}")
        == "error usage: call APP JOB WORK_MS BYTES WAIT_MS|urgent"
    }

    expect send("a", "finish 1\nbodies\nfinish")
      == "error usage: finish\nerror usage: bodies on|off\nnow 0"
  })
}

test "a repeat with bad arguments gets the usage, and the longest period is allowed"
    with scenarios {
  with_server(() => {
    bad = [
      "",
      "5",
      "a j 0 1 9",
      "a j 0 1 9 0",
      "a j 0 1 9 urgent",
      "a j 0 1 9 5 5",
      "a=1 j 0 1 9 5",
      "a j 0 1 9 100000000001",
    ]
    for arguments in bad {
      expect send("a", "repeat {arguments}")
        == "error usage: repeat APP JOB WORK_MS BYTES WAIT_MS|urgent PERIOD_MS"
    }

    expect send("a", "repeat a j 0 1 9 100000000000") == "accepted 1 deadline=9"
  })
}

test "a bad limit gets the usage and changes nothing, and linger doesn't use the radio"
    with scenarios {
  with_server(() => {
    expect send("b", "bodies off\nlinger 0") == "ok\nok"
    for line in ["linger", "linger on", "linger -1", "linger 5 5", "linger 100000000001"] {
      for connection in ["a", "b"] {
        expect send(connection, line) == "error usage: linger MS|off"
      }
    }

    expect send("b", "call a j 1 1 60000\nfinish").ends_with("why=deadline\nnow 60000")
    expect send("a", "linger 100000000000\nreport\nradio 300000 1700 1000 5000 1000") == """
      ok
      radio timed wakeups=0 active_ms=0 idle_ms=0
      radio immediate wakeups=0 active_ms=0 idle_ms=0
      total timed_mj=0.000 immediate_mj=0.000 saved_mj=0.000
      ok
      """
  })
}

test "each limit on a line is accepted, and one more isn't" with scenarios {
  with_server(() => {
    most = [10_000_000, 100_000, 100_000, 3_600_000, 10_000_000]
    expect send("a", "radio {most.map(number => "{number}").join(" ")}") == "ok"
    for over in 0..most.size {
      numbers = List.filled_by(most.size, i => "{most[i] + if i == over { 1 } else { 0 }}")
      expect send("a", "radio {numbers.join(" ")}")
        == "error usage: radio WAKE_UJ ACTIVE_MW IDLE_MW TAIL_MS BYTES_PER_MS"
    }

    name = "Az09_-.".pad_end(32, 'x')
    expect send("a", "call {name} {name} 99999999998 16777216 100000000000")
      == "accepted 1 deadline=100000000000"
    expect send("a", "advance ".pad_end(256, '0')) == "now 0"
    expect send("a", "advance ".pad_end(257, '0')) == "error line too long"
  })
}

test "a first line that isn't a command, or is too long, closes the connection" with scenarios {
  with_server(() => {
    unknown = write_bytes("a", "hello\nadvance 1\n", 1s)
    expect unknown.bytes() == "error not a command\n" and unknown.is_closed()

    not_text = write_bytes("c", concat(["advance ", [0xff], "\n"]), 1s)
    expect not_text.bytes() == "error not a command\n" and not_text.is_closed()

    long = write_bytes("b", "advance {"0".repeat(300)}\n", 1s)
    expect long.bytes() == "error line too long\n" and long.is_closed()
  })
}

test "if no call was accepted, a line that isn't a command still closes the connection"
    with scenarios {
  with_server(() => {
    expect send("a", "bodies off\nlinger 5\nadvance 1\ncall a j 9 1 1")
      == "ok\nok\nnow 1\nrefused too_soon shortest_wait=10"
    slip = write_bytes("a", "Report\nadvance 1\n", 1s)
    expect slip.bytes() == "error not a command\n" and slip.is_closed()
  })
}

test "once a call is accepted, a line that isn't a command loses nothing" with scenarios {
  expect_dialog("""
    > call a j 30000 1000 60000
    accepted 1 deadline=60000
    > Report
    error not a command
    > # a comment
    error not a command
    > finish
    reply 1 a j bytes=1000 sent=59999 arrives=60000 held=29999 why=deadline
    now 60000
    > Report
    error not a command
    > advance 1
    now 60001
    """)
}

test "once a repeat is accepted, only a line that's too long closes the connection" with scenarios {
  with_server(() => {
    expect send("a", "repeat a j 30000 1000 60000 90000") == "accepted 1 deadline=60000"

    not_text = write_bytes("a", concat(["call caf", [0xe9], " j 0 1 9\n"]), 1s)
    expect not_text.bytes() == "error not a command\n" and not not_text.is_closed()
    for line in ["GET / HTTP/1.1", "x".repeat(256)] {
      expect send("a", "{line}\nadvance 0") == "error not a command\nnow 0"
    }

    long = write_bytes("a", "{"x".repeat(257)}\n", 1s)
    expect long.bytes() == "error line too long\n" and long.is_closed()
  })
}

type Slip = List<u8> where it.size <= 256

const command_names: List<Text> = [
  "call", "repeat", "stop", "advance", "finish", "report", "radio", "linger", "bodies",
]

// Any bytes will do, so long as they make one line that's neither blank nor a command.
fn as_bad_line(slip: Slip) -> List<u8> {
  line = slip.filter(byte => byte != '\n')
  name = line.words().first() else return copy "?".bytes
  if command_names.any(each => name == each) { line.upper_ascii() } else { line }
}

test "after the first accepted call, a bad line anywhere in a session changes no other answer" (
  opening: Opening,
  steps: Steps,
  slips: [Slip; 3],
) with scenarios {
  with_server(() => {
    var has_call = false
    for i, Exchange { line, answer } in server_model.exchanges(opening, steps) {
      expect send("a", line) == answer
      has_call = has_call or answer.starts_with("accepted ")
      if not has_call { continue }

      response = write_bytes("a", concat([as_bad_line(slips[i % slips.size]), "\n"]), 1s)
      expect response.bytes() == "error not a command\n" and not response.is_closed()
    }
  })
}
