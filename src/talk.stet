// Handles one connection, which carries one exam. Connections share nothing.
import net
import server/listener
import ./mistake { Mistake }
import ./protocol

const max_line_size = 16 << 10

pub const options: listener.Options = listener.Options {
  idle_timeout: 10m,  // A teacher may be typing her next section.
  shutdown_timeout: 4s,
  files_per_connection: 0,
}

pub fn handle_connection(edit connection: listener.Connection) {
  var line = 0
  loop {
    connection.mark_idle()
    bytes = connection.read_line(max_line_size)
    line += 1
    command = protocol.parse(bytes) catch problem {
      return connection.send(Mistake { line, problem }.reply())
    }

    if command is some(:exam(heading)) { connection.send("OK exam versions {heading.versions}\n") }
  }
}

// The listener calls this whenever a connection ends, unless handle_connection returned normally.
pub fn send_goodbye(socket: net.Conn, reason: listener.EndReason) {
  goodbye = match reason {
    :full => "BYE the server is busy\n"
    :draining => "BYE the server is shutting down\n"
    :idle => "BYE nothing arrived for too long\n"
    :too_long | :stopped(_) | :closed | :aborted => return
  }

  _ = Net.write(socket, goodbye)
}
