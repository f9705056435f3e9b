// Starts the server and talks to it, for the tests in this folder. They run the real main on a
// simulated network and clock, so a wait takes no time and a race can be repeated.
import json
import tasks
import server/scenarios { write_bytes }
import ../main
import ../setup { Setup }

pub fn with_bench_file(text: Str, scenario: fn()) {
  scenarios.run(
    main.main,
    settings: ["--listen", "127.0.0.1:8090", "--bench", "bench.json"],
    files: [("bench.json", text)],
    scenario,
  )
}

pub fn with_server(setup: Setup, scenario: fn()) { with_bench_file(json.encode(setup), scenario) }

// Sends text on the named connection, which stays open, and returns what arrives within a second.
pub fn send(connection: Str, text: Str) -> Text {
  write_bytes(connection, text, 1s).bytes().utf8_lossy()
}

// Sends text on a new connection and closes its sending side, as a client that sends a file does.
// Returns all that arrives before the server closes the connection.
pub fn send_file(text: [u8]) -> Text {
  :ok(socket) = Net.connect("127.0.0.1", scenarios.port) else panic("the server is listening")
  expect Net.write(socket, text) is :sent
  Net.shutdown(socket)

  var replies = List<u8>()
  loop {
    outcome = tasks.limit_waits(5s, () => Net.read(socket, edit replies, 4096))
    if outcome is :closed { break }
    expect outcome is :ok(_)
  }

  Net.close(socket)
  replies.utf8_lossy()
}

// Each line that begins with > is a command, and the next is its reply.
pub fn expect_session(session: Str) {
  for exchange in session.lines().chunks(2) {
    expect send("ann", "{exchange[0].trim_prefix("> ")}\n") == "{exchange[1]}\n"
  }
}
