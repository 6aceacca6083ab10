// Handles one connection, which carries one exam. Connections share nothing.
import net
import server/listener
import ./mistake { Mistake }
import ./session { Session }

const max_line_size = 16 << 10

pub const options: listener.Options = listener.Options {
  idle_timeout: 10m,  // A teacher may be typing her next section.
  shutdown_timeout: 4s,
  files_per_connection: 0,
}

pub fn handle_connection(edit connection: listener.Connection) {
  receive_exam(edit connection) catch Mistake(found) { connection.send("ERR {found.describe()}\n") }
}

fn receive_exam(edit connection: listener.Connection) {
  var current = Session()
  loop {
    connection.mark_idle()
    line = connection.read_line(max_line_size) catch :too_long {
      fail current.mistake_ahead(:long_line)
    }

    match current.receive(line) {
      :silence => {}
      :reply(text) => connection.send(text)
    }
  }
}

// The listener calls this whenever a connection ends, unless handle_connection returned normally.
pub fn send_goodbye(socket: net.Conn, reason: listener.EndReason) {
  goodbye = match reason {
    :full => "BYE the server is busy\n"
    :draining => "BYE the server is shutting down\n"
    :idle => "BYE nothing arrived for too long\n"
    :too_long | :stopped(_) | :closed | :aborted => return
  }

  _ = Net.write(socket, goodbye)
}
