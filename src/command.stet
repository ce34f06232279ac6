// Parses the lines that a client sends.
import ./clock { Millis }
import ./phone { Period, Request, Wait }
import ./radio { Milliwatts, Radio, ReplySize, Speed, Tail, WakeEnergy }

const max_name_size = 32
const name_bytes = ascii_set_where(c => c.is_letter() or c.is_digit() or c is '_' | '-' | '.')

pub type Command =
  | call(Request)
  | repeat(Request, Period)
  | stop(app: Text, job: Text)
  | advance(Millis)
  | finish
  | report
  | radio(Radio)
  | linger(Millis?)
  | bodies(Bool)

// `usage` means that the line names a command, but its arguments are wrong.
pub type BadLine = not_a_command | usage(Text)

pub fn parse(line: [u8]) -> Command {
  text = line.utf8() else fail BadLine.not_a_command
  words = text.words().list()
  [name, ..] = words else fail BadLine.not_a_command
  arguments = words[1..]
  match name {
    "call" =>
      parse_call(arguments) else fail BadLine.usage("call APP JOB WORK_MS BYTES WAIT_MS|urgent")
    "repeat" => parse_repeat(arguments)
      else fail BadLine.usage("repeat APP JOB WORK_MS BYTES WAIT_MS|urgent PERIOD_MS")
    "stop" => parse_stop(arguments) else fail BadLine.usage("stop APP JOB")
    "advance" => parse_advance(arguments) else fail BadLine.usage("advance MS")
    "finish" => if arguments.is_empty() { :finish } else { fail BadLine.usage("finish") }
    "report" => if arguments.is_empty() { :report } else { fail BadLine.usage("report") }
    "radio" => parse_radio(arguments)
      else fail BadLine.usage("radio WAKE_UJ ACTIVE_MW IDLE_MW TAIL_MS BYTES_PER_MS")
    "linger" => parse_linger(arguments) else fail BadLine.usage("linger MS|off")
    "bodies" => parse_bodies(arguments) else fail BadLine.usage("bodies on|off")
    else => fail BadLine.not_a_command
  }
}

fn parse_call(arguments: [Str]) -> Command? { :call(try parse_request(arguments)) }

fn parse_repeat(arguments: [Str]) -> Command? {
  period = try Period.of(try parse_millis(try arguments.last()))
  :repeat(try parse_request(arguments[..arguments.size - 1]), period)
}

fn parse_request(arguments: [Str]) -> Request? {
  [app, job, work, size, wait] = arguments else return none
  if not is_name(app) or not is_name(job) { return none }
  Request {
    app,
    job,
    work_ms: try parse_millis(work),
    size: try ReplySize.of(try size.parse_digits(10)),
    wait: if wait == "urgent" { Wait.urgent } else { :up_to(try parse_millis(wait)) },
  }
}

fn parse_stop(arguments: [Str]) -> Command? {
  [app, job] = arguments else return none
  if not is_name(app) or not is_name(job) { return none }
  :stop(app, job)
}

fn parse_advance(arguments: [Str]) -> Command? {
  [elapsed] = arguments else return none
  :advance(try parse_millis(elapsed))
}

fn parse_radio(arguments: [Str]) -> Command? {
  [wake, active, idle, tail, speed] = arguments else return none
  :radio(Radio {
    wake_uj: try WakeEnergy.of(try wake.parse_digits(10)),
    active_mw: try Milliwatts.of(try active.parse_digits(10)),
    idle_mw: try Milliwatts.of(try idle.parse_digits(10)),
    tail_ms: try Tail.of(try tail.parse_digits(10)),
    bytes_per_ms: try Speed.of(try speed.parse_digits(10)),
  })
}

fn parse_linger(arguments: [Str]) -> Command? {
  [limit] = arguments else return none
  if limit == "off" { :linger(none) } else { :linger(try parse_millis(limit)) }
}

fn parse_bodies(arguments: [Str]) -> Command? {
  match arguments {
    ["on"] => :bodies(true)
    ["off"] => :bodies(false)
    else => none
  }
}

fn parse_millis(word: Str) -> Millis? { Millis.of(try word.parse_digits(10)) }

// Names are sent back in answers, so they mustn't be able to pass for anything else there.
fn is_name(word: Str) -> Bool {
  word.size <= max_name_size and word.bytes.all(byte => name_bytes.has(byte))
}
