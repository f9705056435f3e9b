// These tests run the real main on a simulated network and clock, so a wait takes no time and a
// race can be repeated.
import json
import server/scenarios { checkpoint, close, run_command, send_sigterm, wait, write_bytes }
import ./samples { lens, rail }

fn telescope() -> Setup {
  rail([lens("a", 100, focal_length_um: 300), lens("b", 200, focal_length_um: 50)])
}

const parked_reply = "ok | a=100 b=200 | image 240\n"

fn with_server(setup: Setup, scenario: fn()) {
  scenarios.run(
    main,
    settings: ["--listen", "127.0.0.1:8090", "--bench", "bench.json"],
    files: [("bench.json", json.encode(setup))],
    scenario,
  )
}

// Sends text on the named connection, which stays open, and returns what arrives within a second.
fn send(connection: Str, text: Str) -> Text {
  write_bytes(connection, text, 1s).bytes().utf8_lossy()
}

test "the lenses start parked" with scenarios {
  with_server(telescope(), () => { expect send("ann", "layout\n") == parked_reply })
}

test "one student's move is seen by another" with scenarios {
  with_server(telescope(), () => {
    expect send("ann", "move b 300\n") == "ok | a=100 b=300 | image 333\n"
    expect send("bob", "layout\n") == "ok | a=100 b=300 | image 333\n"
  })
}

test "a telescope's image is at infinity just while it's afocal" with scenarios {
  with_server(telescope(), () => {
    expect send("ann", "move b 450\n") == "ok | a=100 b=450 | image infinity\n"
    expect send("bob", "move a 99\n") == "ok | a=99 b=450 | image 3000\n"
  })
}

test "parking resets the bench for everyone" with scenarios {
  with_server(telescope(), () => {
    _ = send("ann", "move b 900\n")
    expect send("ann", "move a 550\n") == "ok | a=550 b=900 | image infinity\n"
    expect send("bob", "park\n") == parked_reply
    expect send("ann", "layout\n") == parked_reply
  })
}

test "a refused move says why, is logged, and moves nothing" with scenarios {
  with_server(telescope(), () => {
    since = checkpoint()
    expect send("ann", "move a 500\n") == "refused blocked-by b | a=100 b=200 | image 240\n"
    expect send("ann", "move b 115\n") == "refused blocked-by a | a=100 b=200 | image 240\n"
    expect send("ann", "move a -1\n") == "refused outside-travel 0 1000 | a=100 b=200 | image 240\n"
    expect send("ann", "move a 100\n") == parked_reply
    expect since.log_lines() == [
      `info: move refused lens="a" target_um=500 blocked_by="b"`,
      `info: move refused lens="b" target_um=115 blocked_by="a"`,
      `info: move refused lens="a" target_um=-1 outside_travel=0..1000`,
    ]
  })
}

test "a mistyped name leaves the connection open" with scenarios {
  with_server(telescope(), () => {
    expect send("ann", "move c 500\n") == "error unknown-lens | a=100 b=200 | image 240\n"
    expect send("ann", "layout\n") == parked_reply
  })
}

test "a move that's cut off isn't carried out" with scenarios {
  with_server(telescope(), () => {
    expect send("ann", "move a 5") == ""
    close("ann")
    expect send("bob", "layout\n") == parked_reply
  })
}

test "blank lines, extra spaces and CR LF are accepted" with scenarios {
  with_server(telescope(), () => { expect send("ann", "\n \r\n  layout \r\n") == parked_reply })
}

test "a line that isn't a command closes the connection" with scenarios {
  line = each(
    "focus",
    "LAYOUT",
    "park a",
    "layout now",
    "move a",
    "move a 1.5",
    "move a 9223372036854775808",
  )
  with_server(telescope(), () => {
    reply = write_bytes("ann", "{line}\nlayout\n", 1s)
    expect reply.bytes() == "error bad-command\n"
    expect reply.is_closed()
    expect send("bob", "layout\n") == parked_reply
  })
}

test "a line that isn't UTF-8 isn't a command" with scenarios {
  with_server(telescope(), () => {
    reply = write_bytes("ann", concat(["move ", [0xff], " 5\n"]), 1s)
    expect reply.bytes() == "error bad-command\n"
    expect reply.is_closed()
  })
}

test "a line may have 256 bytes, and no more" with scenarios {
  with_server(telescope(), () => {
    expect send("ann", "layout".pad_end(256) + "\n") == parked_reply
    expect send("ann", "layout".pad_end(257) + "\n") == "error line-too-long\n"
  })
}

test "a line that's too long closes the connection after the earlier replies, and moves nothing"
    with scenarios {
  with_server(telescope(), () => {
    reply = write_bytes("ann", "layout\n{"move b 300".pad_end(257)}\nmove b 400\n", 1s)
    expect reply.bytes() == "{parked_reply}error line-too-long\n"
    expect reply.is_closed()
    expect send("bob", "layout\n") == parked_reply
  })
}

test "a student who thinks for an hour stays connected" with scenarios {
  with_server(telescope(), () => {
    expect send("ann", "layout\n") == parked_reply
    wait(1h, jumps: 10)
    expect send("ann", "layout\n") == parked_reply
  })
}

// Whether the server has closed the connection, without sending anything more on it.
fn is_closed_silently(connection: Str) -> Bool {
  reply = write_bytes(connection, "", 100ms)
  reply.bytes().is_empty() and reply.is_closed()
}

test "a connection is closed after four silent hours, counted from its last command"
    with scenarios {
  with_server(telescope(), () => {
    expect send("ann", "layout\n") == parked_reply
    wait(4h - 5s, jumps: 10)
    expect send("ann", "move b 300\n") == "ok | a=100 b=300 | image 333\n"
    wait(4h - 5s, jumps: 10)
    expect not is_closed_silently("ann")
    wait(10s)
    expect is_closed_silently("ann")
    expect send("bob", "layout\n") == "ok | a=100 b=300 | image 333\n"
  })
}

test "a line may pause for just under a minute, more than once" with scenarios {
  with_server(telescope(), () => {
    for part in ["move", " b 3"] {
      expect send("ann", part) == ""
      wait(57s)
    }

    expect send("ann", "00\n") == "ok | a=100 b=300 | image 333\n"
  })
}

test "a minute's silence partway through a line closes the connection, and moves nothing"
    with scenarios {
  // The unfinished line comes first, or in the same packet as a command or a blank line.
  (earlier, reply) = each(("", ""), ("layout\n", parked_reply), ("\n", ""))
  with_server(telescope(), () => {
    expect send("ann", "{earlier}move b 300") == reply
    wait(57s)
    expect not is_closed_silently("ann")
    wait(5s)
    expect is_closed_silently("ann")
    expect send("bob", "layout\n") == parked_reply
  })
}

test "a shutdown doesn't wait for an idle client" with scenarios {
  with_server(telescope(), () => {
    expect send("ann", "layout\n") == parked_reply
    since = checkpoint()
    send_sigterm()
    expect since.exit_codes() == [0]
    expect checkpoint().at - since.at < 1000
  })
}

test "the server doesn't start with a bad bench file, and says why" with scenarios {
  (good, bad, reason) = each(
    (`"park_um":200`, `"park_um":115`, "lens b has to park past a"),
    (`"park_um":200`, `"park_um":1001`, "lens b parks outside the travel limits"),
    (`"name":"b"`, `"name":"a"`, "more than one lens is named a"),
    (`"name":"b"`, `"name":"b=1"`, "ASCII letters"),
    (`"focal_length_um":50`, `"focal_length_um":0`, "can't be 0"),
    (`"width_um":10`, `"width_um":0`, "must be more than 0"),
    (`"clearance_um":5`, `"clearance_um":-1`, "can't be negative"),
    (`"clearance_um":5`, `"clearance_um":5,"colour":1`, "the name at column 58 isn't allowed here"),
  )
  text = json.encode(telescope()).replace(good, bad)
  scenarios.run(main, autostart: false, files: [("bench.json", text)], () => {
    result = run_command("--listen 127.0.0.1:8090 --bench bench.json")
    expect result.exit_code == 2
    expect result.stderr.contains(reason)
  })
}
