// Plain calls: which are accepted, when their replies leave, and their bodies.
import server/scenarios
import ../main { with_server }
import ./client { expect_dialog, send }

test "a refusal names the shortest wait, which is then accepted" with scenarios {
  with_server(() => {
    expect send("a", "advance 7\ncall a b 100 2000 101")
      == "now 7\nrefused too_soon shortest_wait=102"
    expect send("a", "call a b 100 2000 102") == "accepted 1 deadline=109"
  })
}

// This is one of README.md's known gaps.
test "a reply counts at its booking until it leaves" with scenarios {
  expect_dialog("""
    > call a j 50000 100 urgent
    accepted 1 deadline=50001
    > call b j 0 16000000 70000
    accepted 2 deadline=70000
    > call c j 55000 100 60000
    refused too_soon shortest_wait=66002
    > advance 0
    reply 2 b j bytes=16000000 sent=0 arrives=16000 held=0 why=burst
    now 0
    > call c j 55000 100 60000
    accepted 3 deadline=60000
    """)
}

test "a reply is held until its deadline, and comes with a body of its size" with scenarios {
  with_server(() => {
    expect send("a", "call mail sync 20000 5 60000") == "accepted 1 deadline=60000"
    expect send("a", "advance 59998") == "now 59998"
    expect send("a", "advance 1") == """
      reply 1 mail sync bytes=5 sent=59999 arrives=60000 held=39999 why=deadline
      .....
      now 59999
      """
    expect send("a", "finish") == "now 60000"
  })
}

test "a large reply uses an awake radio if the one booked before it can follow" with scenarios {
  with_server(() => {
    _ = send("a", "bodies off\ncall mail sync 12000 1000 30000\ncall maps tile 0 16000000 30000")
    expect send("a", "finish") == """
      reply 2 maps tile bytes=16000000 sent=0 arrives=16000 held=0 why=burst
      reply 1 mail sync bytes=1000 sent=16000 arrives=16001 held=4000 why=burst
      now 16001
      """
    expect send("a", "report").ends_with("saved_mj=0.000")
  })
}

test "a body has exactly its size, however many pieces it takes" with scenarios {
  with_server(() => {
    for size in [0, 1, 65535, 65536, 65537, 140_000] {
      lines = send("a", "call maps tile 0 {size} urgent\nfinish").lines().map(line => line.size)
      expect lines.size == 4 and lines[2] == size
    }
  })
}
