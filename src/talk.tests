import server/scenarios { close, wait, write_bytes }

// The real number of places depends on the machine's memory.
fn serve_one_at_a_time() -> u8 {
  has_listened = listener.serve(
    "127.0.0.1",
    8090,
    listener.Options { ..options, max_connections: 1 },
    _ => {},
    connection => handle_connection(edit connection),
    send_goodbye,
  )
  if has_listened { 0 } else { 1 }
}

fn begin_exam(connection: Str) -> Text {
  write_bytes(connection, "EXAM 4 1 Quiz\n", 10s).bytes().utf8_lossy()
}

test "a busy server turns a newcomer away, and keeps the teacher who has begun" with scenarios {
  scenarios.run(serve_one_at_a_time, () => {
    expect begin_exam("first") == "OK exam versions 4\n"
    wait(1m)
    expect begin_exam("second") == "BYE the server is busy\n"
    expect write_bytes("first", "SECTION s\nEND SECTION\n", 1s).bytes().starts_with("REFUSED")
    close("first")
    wait(5s)
    expect begin_exam("third") == "OK exam versions 4\n"
  })
}
