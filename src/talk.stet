// Handles one connection: it reads each command, applies it to the connection's phone, and answers.
import net
import tasks
import server/listener
import ./answer
import ./command { BadLine, Command }
import ./phone { Phone, Refusal }
import ./radio

const max_line_size = 256

pub const options: listener.Options = listener.Options {
  idle_timeout: 10m,  // A phone is lost with its connection, so leave time to type or to think.
  shutdown_timeout: 4s,
  files_per_connection: 0,
  limits: tasks.Limits { cpu: :per_slice(10s), memory: 8 << 20 },
}

pub fn handle_connection(edit connection: listener.Connection) {
  var phone = Phone.new(radio.lte)
  loop {
    connection.mark_idle()  // A shutdown doesn't wait for a connection that is between commands.
    line = connection.read_line(max_line_size)
    run_command(edit connection, edit phone, command.parse(line)) catch e {
      match e {
        // The client may be speaking some other protocol, so close the connection.
        BadLine(:not_a_command) => return connection.send("error not a command\n")
        BadLine(:usage(usage)) => connection.send("error usage: {usage}\n")
        Refusal(refusal) => connection.send(answer.refused(refusal))
        listener.EndReason(reason) => fail reason
      }
    }
  }
}

fn run_command(edit connection: listener.Connection, edit phone: Phone, request: Command) {
  match request {
    :advance(elapsed) => {
      _ = phone.advance(elapsed)
      connection.send("now {phone.now}\n")
    }
  }
}

// The listener calls this whenever a connection ends, unless handle_connection returned normally.
pub fn send_goodbye(socket: net.Conn, reason: listener.EndReason) {
  match reason {
    :full => _ = Net.write(socket, "error server full\n")
    :too_long => _ = Net.write(socket, "error line too long\n")
    :draining | :idle | :stopped(_) | :closed | :aborted => {}
  }
}
