// Handles one connection: it reads each command, applies it to the connection's phone, and answers.
import net
import tasks
import server/listener
import ./answer
import ./clock { Millis }
import ./command { BadLine, Command }
import ./phone { Phone, Refusal, Reply }
import ./radio

const max_line_size = 256

// The jobs are simulated, so a reply's body is only filler. It's sent a piece at a time.
const filler: List<u8> = List.filled(64 << 10, '.')

pub const options: listener.Options = listener.Options {
  // A phone is lost with its connection, so leave time to type, to think or to read.
  idle_timeout: 10m,
  write_timeout: 10m,
  shutdown_timeout: 4s,
  files_per_connection: 0,
  memory_per_connection: 1 << 20,  // A phone with the most calls and apps takes about 800 KB.
  limits: tasks.Limits { cpu: :per_slice(10s), memory: 8 << 20 },
}

data Session { phone: Phone, sends_bodies: Bool = true }

pub fn handle_connection(edit connection: listener.Connection) {
  var session = Session { phone: Phone.new(radio.lte) }
  loop {
    connection.mark_idle()  // A shutdown doesn't wait for a connection that is between commands.
    line = connection.read_line(max_line_size)
    if line.trim().is_empty() { continue }
    run_command(edit connection, edit session, command.parse(line)) catch e {
      match e {
        BadLine(:not_a_command) => {
          connection.send("error not a command\n")

          // A client with no call to lose may be speaking some other protocol, so it's closed.
          if not session.phone.has_accepted_call() { return }
        }
        BadLine(:usage(usage)) => connection.send("error usage: {usage}\n")
        Refusal(refusal) => connection.send(answer.refused(refusal))
        listener.EndReason(reason) => fail reason
      }
    }
  }
}

fn run_command(edit connection: listener.Connection, edit session: Session, given: Command) {
  match given {
    :call(request) => connection.send(answer.accepted(session.phone.accept(request)))
    :repeat(request, period) =>
      connection.send(answer.accepted(session.phone.repeat(request, period)))
    :stop(app, job) => {
      session.phone.stop(app, job)
      connection.send("ok\n")
    }
    :advance(elapsed) => advance(edit connection, edit session, elapsed)
    :finish => {
      replies = session.phone.finish()
      send_replies(edit connection, session, replies)
      send_time(edit connection, session)
    }
    :report => connection.send(answer.report(session.phone.report()))
    :radio(model) => {
      session.phone.set_radio(model)
      connection.send("ok\n")
    }
    :linger(limit) => {
      session.phone.set_linger(limit)
      connection.send("ok\n")
    }
    :bodies(is_on) => {
      session.sends_bodies = is_on
      connection.send("ok\n")
    }
  }
}

// Each leg is sent before the next is worked out, so a long advance takes no more memory than a
// short one.
fn advance(edit connection: listener.Connection, edit session: Session, elapsed: Millis) {
  claim if succeeds { session.phone.now == old session.phone.now + elapsed }
  claim if fails Refusal(_) { identical(session, old session) }

  end = session.phone.end_of_advance(elapsed)
  loop {
    leg = session.phone.advance_toward(end)
    send_replies(edit connection, session, leg.replies)
    if leg.rounds.is_empty() { break }
    for round in leg.rounds { connection.send(answer.round(round, session.phone.now)) }
  }

  send_time(edit connection, session)
}

fn send_replies(edit connection: listener.Connection, session: Session, replies: [Reply]) {
  for reply in replies {
    connection.send(answer.reply_header(reply))
    if session.sends_bodies { send_body(edit connection, reply.call.size) }
  }
}

// The new time comes last, and tells the client that there are no more replies.
fn send_time(edit connection: listener.Connection, session: Session) {
  connection.send("now {session.phone.now}\n")
}

fn send_body(edit connection: listener.Connection, size: Size) {
  for sent in 0..size by filler.size { connection.send(filler.first_items(size - sent)) }
  connection.send("\n")
}

// The listener calls this whenever a connection ends, unless handle_connection returned normally.
pub fn send_goodbye(socket: net.Conn, reason: listener.EndReason) {
  match reason {
    :full => _ = Net.write(socket, "error server full\n")
    :too_long => _ = Net.write(socket, "error line too long\n")
    :draining | :idle | :stopped(_) | :closed | :aborted => {}
  }
}
