// Handles one connection, which carries one exam. Connections share nothing.
must only panic explicitly

import cores
import net
import tasks
import server/listener
import ./class { Class }
import ./dealing { Receipt, Turn }
import ./exam { Exam }
import ./marking
import ./mistake { Mistake, Problem }
import ./printing
import ./report
import ./session { Job, Session }

const max_line_size = 16 << 10

// A client may send everything before it reads any reply, with two bytes for each line ending.
const max_unread_size = 2 * (session.max_exam_size + session.max_class_size)

// The costliest exam that fits is all references, and takes about half of this, or under three
// quarters with the costliest class (see test/run.py).
const max_memory = 48 << 20

pub const options: listener.Options = listener.Options {
  idle_timeout: 10m,  // A teacher may be typing her next section.
  shutdown_timeout: 4s,
  files_per_connection: 0,
  memory_per_connection: max_memory,
  limits: tasks.Limits { cpu: :per_slice(10s), memory: max_memory },
}

pub fn handle_connection(edit connection: listener.Connection) {
  do_job(edit connection) catch Mistake(found) { connection.send("ERR {found.describe()}\n") }
}

fn do_job(edit connection: listener.Connection) {
  job = receive_job(edit connection)
  match job.class {
    some(written) => send_marks(edit connection, job.exam, written)
    none => send_papers(edit connection, job.exam)
  }
}

fn receive_job(edit connection: listener.Connection) -> Job {
  var current = Session()
  loop {
    connection.mark_idle()
    line = read_line(edit connection) catch Problem(problem) { fail current.mistake_ahead(problem) }
    match current.receive(line) {
      :silence => {}
      :reply(text) => connection.send_while_reading(text, max_unread_size)
      :finished(job) => return job
    }
  }
}

fn read_line(edit connection: listener.Connection) -> List<u8> {
  connection.read_line(max_line_size) catch reason {
    if reason is :too_long { fail Problem.long_line }
    if reason is not :closed { fail reason }
    if connection.buffered_size() == 0 { fail Problem.unfinished }

    // A file's last line may have no line ending, or only the first half of one.
    rest = connection.read_some(max_line_size + 2)
    line = rest.strip_suffix("\r") else rest[..]
    if line.size > max_line_size { fail Problem.long_line }

    copy line
  }
}

// Other connections carry on while each version is made.
fn send_papers(edit connection: listener.Connection, source: Exam) {
  dealing.each_version(source, turn => {
    (text, receipt) = cores.compute(() => print_version(turn)) else fail listener.EndReason.aborted
    connection.send(text)
    receipt
  })

  connection.send("DONE\n")
}

fn print_version(turn: Turn) -> (Text, Receipt) {
  (dealt, receipt) = turn.deal()
  (printing.print(dealt), receipt)
}

// Other connections carry on while the sheets are marked.
fn send_marks(edit connection: listener.Connection, source: Exam, written: Class) {
  text = cores.compute(() => report.print(source, marking.mark(source, written)))
    else fail listener.EndReason.aborted
  connection.send(text)
  connection.send("DONE\n")
}

// The listener calls this whenever a connection ends, unless handle_connection returned normally.
pub fn send_goodbye(socket: net.Conn, reason: listener.EndReason) {
  goodbye = match reason {
    :full => "BYE the server is busy\n"
    :draining => "BYE the server is shutting down\n"
    :idle => "BYE nothing arrived for too long\n"
    :too_long | :stopped(_) | :closed | :aborted => return
  }

  _ = Net.write(socket, goodbye)
}
