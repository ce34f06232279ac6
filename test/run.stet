// Checks the built server, for what a simulation can't show: real sockets, speed and memory.
import exec
import net
import settings
import unix

fn main() {
  program = Env.get("PROGRAM") else panic("PROGRAM isn't set")
  port = settings.port("PORT") else panic("PORT isn't set")
  command = exec.any_program(program, ["--listen", "127.0.0.1:{port}"])
  :started(server) = exec.start(command, exec.Start { output: :pipe, error: :inherit })
    else panic("the server didn't start")
  if Exec.stream(server, :output)?.next() is none { panic("the server didn't start") }

  check_many_clients(port)
  check_fullest_phone(port)
  check_longest_advance(port)
  check_most_held_by_limit(port)
  check_largest_reply(port)
  check_unfinished_line(port)

  // On Windows, :term is a kill.
  stopped = exec.stop(server, :term, 10s)
  if stopped is not :exited(0) and Process.system() is not :windows {
    panic("the server didn't stop cleanly")
  }
}

// Reads until the answer ends with `ending`.
fn receive(client: net.Conn, ending: Str) -> Text {
  var answer = List<u8>()
  while not answer.ends_with(ending) {
    answer.extend(client.next() else panic("the connection closed before {ending}"))
  }

  answer.utf8_lossy()
}

fn check_many_clients(port: net.Port) {
  var clients = List<net.Conn>()
  for _ in 0..100 { clients.push(net.connect("127.0.0.1", port)) }
  for i, client in clients { client.add("call app{i} job {i} 3 urgent\nfinish\n".bytes) }
  for i, client in clients {
    expected = """
      accepted 1 deadline={i + 1}
      reply 1 app{i} job bytes=3 sent={i} arrives={i + 1} held=0 why=urgent
      ...
      now {i + 1}
      """
    if receive(client, "now {i + 1}\n") != "{expected}\n" { panic("client {i} got a wrong answer") }
  }
}

// The most calls, from the most apps, with the longest names and the largest replies.
fn check_fullest_phone(port: net.Port) {
  client = net.connect("127.0.0.1", port)
  client.add("bodies off\n".bytes)
  for i in 1..=1000 {
    name = i.zero_pad(32)
    client.add("call {name} {name} {i * 30_000} 16777216 50000000\n".bytes)
    _ = receive(client, "accepted {i} deadline=50000000\n")
  }

  client.add("call one more 0 0 urgent\nreport\nfinish\n".bytes)
  lines = receive(client, "now 50000000\n").lines()
  if lines[0] != "refused too_many_calls" { panic("too many calls were accepted") }
  if lines.count(line => line.starts_with("reply ")) != 1000 { panic("a reply is missing") }
  if lines.count(line => line.ends_with("why=full")) != 101 { panic("a full phone held a reply") }

  // The calls wake the radio once, and so does each of those 101 replies.
  if not lines.has("radio timed wakeups=103 active_ms=16778000 idle_ms=1030000") {
    panic("the last 899 replies didn't share one burst")
  }

  shares = lines.filter(line => line.starts_with("app "))
  total = lines.first_where(line => line.starts_with("total ")) else panic("there's no total")
  for field in ["timed_mj=", "immediate_mj=", "saved_mj="] {
    if shares.sum(line => microjoules(line, field)) != microjoules(total, field) {
      panic("{field} doesn't add up")
    }
  }
}

// The most rounds from the most repeats, each at a moment of its own, on a phone that's nearly
// full. Every app has had a repeat, and has the longest name.
fn check_longest_advance(port: net.Port) {
  client = net.connect("127.0.0.1", port)
  client.add("bodies off\n".bytes)
  for i in 1..=1000 {
    name = i.zero_pad(32)
    client.add("repeat {name} {name} 0 1 urgent 5\nfinish\n".bytes)
    _ = receive(client, "now {i}\n")
  }

  for i in 1..=899 {
    name = i.zero_pad(32)
    client.add("call {name} {name} 90000000 1 99000000\n".bytes)
    _ = receive(client, "accepted {1000 + i} deadline=99001000\n")
  }

  for i in 1..=100 {
    name = i.zero_pad(32)
    client.add("repeat {name} {name} 0 1 1000 200\nadvance 1\n".bytes)
    _ = receive(client, "now {1000 + i}\n")
  }

  client.add("advance 20100\nadvance 20099\nreport\nadvance 0\n".bytes)
  lines = receive(client, "saved_mj=0.000\nnow 21199\n").lines()
  if lines[0] != "refused too_many_rounds" { panic("too many rounds were started") }
  for kind in ["round ", "reply "] {
    if lines.count(line => line.starts_with(kind)) != 10_000 { panic("a {kind}line is missing") }
  }

  if lines.count(line => line.starts_with("rounds ")) != 1000 {
    panic("an app's rounds are missing")
  }
}

// The most rounds from the most repeats, which a limit holds until 900 calls are waiting.
fn check_most_held_by_limit(port: net.Port) {
  client = net.connect("127.0.0.1", port)
  client.add("bodies off\nlinger 0\n".bytes)
  for i in 1..=100 {
    name = i.zero_pad(32)
    client.add("repeat {name} {name} 0 1 580000 60001\nadvance 600\n".bytes)
    _ = receive(client, "now {i * 600}\n")
  }

  client.add("advance 6000000\nreport\nfinish\nlinger off\n".bytes)
  lines = receive(client, "\nok\n").lines()
  for kind in ["round ", "reply "] {
    if lines.count(line => line.starts_with(kind)) != 10_000 { panic("a {kind}line is missing") }
  }

  if lines.any(line => line.ends_with("why=awake")) { panic("a reply left after the limit") }
  if not lines.any(line => line.ends_with("why=full")) { panic("no reply left to make room") }
}

fn microjoules(line: Str, field: Str) -> Int {
  word = line.words().first_where(each => each.starts_with(field)) else panic("no {field}")
  word.trim_prefix(field).replace(".", "").to_int() else panic("{word} isn't a number")
}

fn check_largest_reply(port: net.Port) {
  client = net.connect("127.0.0.1", port)
  client.add("call maps tiles 0 16777216 urgent\nfinish\n".bytes)
  if receive(client, "now 16778\n").lines()[2].size != 16 << 20 { panic("wrong size of body") }
}

// A simulated client can't close just its sending side.
fn check_unfinished_line(port: net.Port) {
  client = net.connect("127.0.0.1", port)
  client.add("bodies off\ncall a j 007 0003 urgent\nreport now\n".bytes)
  _ = receive(client, "accepted 1 deadline=8\nerror usage: report\n")
  client.add("finish".bytes)
  Net.shutdown(client)
  if client.next() is not none { panic("a last line with no newline was answered") }
}
