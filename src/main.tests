// These tests run the real main on a simulated network, and check what a client sees. This file has
// whole sessions. Each rule's own tests are in scenes/, in the file that's named for its subject.
import server/scenarios
import ./scenes/client { send }
import ./script { Opening, Steps }
import ./server_model { Exchange }

pub fn with_server(scenario: fn()) {
  scenarios.run(main, settings: ["--listen", "127.0.0.1:8090"], scenario)
}

// The README's other example is in scenes/linger.tests.
test "the example of plain calls in the README" with scenarios {
  with_server(() => {
    commands = """
      bodies off
      call mail sync 15000 20000 120000
      call news feed 30000 50000 300000
      call photos backup 70000 4000 150000
      call chat poll 45000 200 urgent
      call maps tile 500 8000 400
      advance 60000
      finish
      report
      """
    expect send("a", commands) == """
      ok
      accepted 1 deadline=120000
      accepted 2 deadline=300000
      accepted 3 deadline=150000
      accepted 4 deadline=45001
      refused too_soon shortest_wait=508
      reply 4 chat poll bytes=200 sent=45000 arrives=45001 held=0 why=urgent
      reply 1 mail sync bytes=20000 sent=45001 arrives=45021 held=30001 why=burst
      reply 2 news feed bytes=50000 sent=45021 arrives=45071 held=15021 why=burst
      now 60000
      reply 3 photos backup bytes=4000 sent=149996 arrives=150000 held=79996 why=deadline
      now 150000
      app mail timed_mj=6042.333 immediate_mj=12909.000 saved_mj=6866.667
      app news timed_mj=6093.333 immediate_mj=12960.000 saved_mj=6866.667
      app photos timed_mj=12881.800 immediate_mj=12881.800 saved_mj=0.000
      app chat timed_mj=6010.034 immediate_mj=12876.700 saved_mj=6866.666
      radio timed wakeups=3 active_ms=75 idle_ms=30000
      radio immediate wakeups=5 active_ms=75 idle_ms=50000
      total timed_mj=31027.500 immediate_mj=51627.500 saved_mj=20600.000
      """
  })
}

test "every line of a generated session gets the model's answer" (opening: Opening, steps: Steps)
    with scenarios {
  with_server(() => {
    for Exchange { line, answer } in server_model.exchanges(opening, steps) {
      expect send("a", line) == answer
    }
  })
}
