// These tests run the real main on a simulated network and clock.
import server/scenarios { checkpoint, send_sigterm, write_bytes }

fn with_server(scenario: fn()) {
  scenarios.run(main, settings: ["--listen", "127.0.0.1:8090"], scenario)
}

// Sends bytes on the named connection, which stays open, and returns what arrives within a second.
fn send(connection: Str, bytes: [u8]) -> Text {
  write_bytes(connection, bytes, 1s).bytes().utf8_lossy()
}

// Like `send`, but the server has to close the connection after its reply.
fn send_last(connection: Str, bytes: [u8]) -> Text {
  reply = write_bytes(connection, bytes, 1s)
  expect reply.is_closed()
  reply.bytes().utf8_lossy()
}

const small_scan = "scan width=3 height=1 bone=5..9\n"

test "one connection carries one scan after another" with scenarios {
  with_server(() => {
    for _ in 0..2 {
      expect send("a", small_scan) == "ready\n"
      expect send("a", "end\r\n") == "done\n"
    }
  })
}

test "a command that's unknown or out of turn closes the connection" with scenarios {
  with_server(() => {
    expect send_last("a", "dig\n{small_scan}") == "error bad_command expected scan or end\n"
    expect send_last("b", "end\n") == "error bad_command no scan has begun\n"
    expect send_last("c", small_scan + small_scan)
      == "ready\nerror bad_command the last scan hasn't ended\n"
    expect send_last("d", "x".repeat(300)) == "error too_long a line is too long\n"
  })
}

test "a shutdown doesn't wait for an idle client" with scenarios {
  with_server(() => {
    expect send("a", small_scan) == "ready\n"
    since = checkpoint()
    send_sigterm()
    expect since.exit_codes() == [0]
    expect checkpoint().at - since.at < 1000
    expect send_last("a", "") == "error shutdown the server is stopping\n"
  })
}
