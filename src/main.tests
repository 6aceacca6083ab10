// These tests run the real main on a simulated network and clock. They cover the connection itself,
// and those in scenes/ and wording/ use the same three helpers for what is sent over it.
import server/scenarios { checkpoint, send_sigterm, wait, write_bytes }

pub fn with_server(scenario: fn()) {
  scenarios.run(main, settings: ["--listen", "127.0.0.1:8090"], scenario)
}

// Sends text on the named connection, and returns what arrives within a second.
pub fn send(connection: Str, text: Str) -> Text {
  write_bytes(connection, text, 1s).bytes().utf8_lossy()
}

// The same, for text that makes the server close the connection.
pub fn send_last(connection: Str, text: Str) -> Text {
  reply = write_bytes(connection, text, 1s)
  expect reply.is_closed()
  reply.bytes().utf8_lossy()
}

test "a client that speaks another protocol is turned away" with scenarios {
  with_server(() => {
    expect send_last("a", "\nHELO there\nEXAM 4 1 Quiz\n")
      == "ERR unknown_command line 2: this line doesn't begin with a command\n"
  })
}

test "a teacher may be silent for ten minutes" with scenarios {
  with_server(() => {
    expect send("a", "EXAM 4 1 Quiz\r\n") == "OK exam versions 4\n"
    wait(9m)
    expect send("a", "") == ""
    wait(1m)
    expect send_last("a", "") == "BYE nothing arrived for too long\n"
  })
}

test "a shutdown tells an idle teacher, and doesn't wait for her" with scenarios {
  with_server(() => {
    expect send("a", "EXAM 4 1 Quiz\n") == "OK exam versions 4\n"
    since = checkpoint()
    send_sigterm()
    expect since.exit_codes() == [0]
    expect checkpoint().at - since.at < 1000
    expect send_last("a", "") == "BYE the server is shutting down\n"
  })
}

test "a line may have 16 KiB, and no more" with scenarios {
  with_server(() => {
    longest = "EXAM 4 1 ".pad_end(16 << 10, 'x')
    expect send("a", "{longest}\n") == "OK exam versions 4\n"
    expect send_last("b", "{longest}x\n")
      == "ERR long_line line 1: a line may have at most 16 KiB\n"
  })
}
