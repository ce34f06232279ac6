// Urgent replies, and which other replies make way for them.
import server/scenarios
import ../main { with_server }
import ./client { expect_dialog, send }

test "an urgent reply doesn't wait for a job that has time to follow it" with scenarios {
  with_server(() => {
    commands = """
      bodies off
      call chat poll 14000 15000000 urgent
      call mail sync 0 8000000 54000
      call maps tile 39000 16000000 63000
      call chat photo 32000 12000000 urgent
      """
    expect send("a", commands).ends_with("accepted 4 deadline=67000")
    expect send("a", "advance 30000").ends_with("arrives=29000 held=0 why=urgent\nnow 30000")
    expect send("a", "finish") == """
      reply 4 chat photo bytes=12000000 sent=32000 arrives=44000 held=0 why=urgent
      reply 3 maps tile bytes=16000000 sent=44000 arrives=60000 held=5000 why=burst
      now 60000
      """
  })
}

test "a reply follows an urgent one that it would delay, but may arrive just as that job finishes"
    with scenarios {
  expect_dialog("""
    > call a j 50000 100 urgent
    accepted 1 deadline=50001
    > call b j 0 16000000 70000
    accepted 2 deadline=70000
    > call c j 55000 100 urgent
    accepted 3 deadline=66002
    > call d j 54999 10000000 600000
    accepted 4 deadline=600000
    > call e j 54999 1000 600000
    accepted 5 deadline=600000
    > finish
    reply 2 b j bytes=16000000 sent=0 arrives=16000 held=0 why=burst
    reply 1 a j bytes=100 sent=50000 arrives=50001 held=0 why=urgent
    reply 5 e j bytes=1000 sent=54999 arrives=55000 held=0 why=awake
    reply 3 c j bytes=100 sent=55000 arrives=55001 held=0 why=urgent
    reply 4 d j bytes=10000000 sent=55001 arrives=65001 held=2 why=burst
    now 65001
    """)
}

test "a reply that would be late if it followed an urgent one goes ahead of it" with scenarios {
  expect_dialog("""
    > call a j 50000 100 urgent
    accepted 1 deadline=50001
    > call b j 0 16000000 70000
    accepted 2 deadline=70000
    > call c j 55000 100 urgent
    accepted 3 deadline=66002
    > advance 0
    reply 2 b j bytes=16000000 sent=0 arrives=16000 held=0 why=burst
    now 0
    > call d j 52000 10000000 62500
    accepted 4 deadline=62500
    > finish
    reply 1 a j bytes=100 sent=50000 arrives=50001 held=0 why=urgent
    reply 4 d j bytes=10000000 sent=52000 arrives=62000 held=0 why=awake
    reply 3 c j bytes=100 sent=62000 arrives=62001 held=7000 why=urgent
    now 62001
    """)
}

test "a reply makes way for an urgent one only until its own booking comes" with scenarios {
  expect_dialog("""
    > call a j 0 12000000 41000
    accepted 1 deadline=41000
    > call b j 0 9000000 urgent
    accepted 2 deadline=9000
    > call c j 15000 8000000 38000
    accepted 3 deadline=38000
    > call d j 3000 5000000 18000
    accepted 4 deadline=18000
    > call e j 28000 2000000 urgent
    accepted 5 deadline=37000
    > finish
    reply 2 b j bytes=9000000 sent=0 arrives=9000 held=0 why=urgent
    reply 4 d j bytes=5000000 sent=9000 arrives=14000 held=6000 why=burst
    reply 1 a j bytes=12000000 sent=14000 arrives=26000 held=14000 why=burst
    reply 3 c j bytes=8000000 sent=27000 arrives=35000 held=12000 why=deadline
    reply 5 e j bytes=2000000 sent=35000 arrives=37000 held=7000 why=urgent
    now 37000
    """)
}

// This is one of README.md's known gaps.
test "a reply whose booking has come doesn't make way for an urgent one" with scenarios {
  expect_dialog("""
    > call a j 30000 10000000 55000
    accepted 1 deadline=55000
    > call b j 0 15000000 55500
    accepted 2 deadline=55500
    > call c j 31000 100 urgent
    accepted 3 deadline=40001
    > finish
    reply 2 b j bytes=15000000 sent=0 arrives=15000 held=0 why=burst
    reply 1 a j bytes=10000000 sent=30000 arrives=40000 held=0 why=deadline
    reply 3 c j bytes=100 sent=40000 arrives=40001 held=9000 why=urgent
    now 40001
    """)
}
