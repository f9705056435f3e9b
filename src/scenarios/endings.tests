// How a connection ends: partway through a line, after a silence, with its replies unread, or at a
// shutdown. commands.tests has the lines that end one, and test/ has the scripts for a full server.
import sim
import server/scenarios { checkpoint, close, send_sigterm, wait, write_bytes }
import ./benches { imaging_bench_file, parked_reply, sample_bench_file, telescope, unfocused_reply }
import ./lab { send, send_file, with_bench_file, with_server }
import ./model { lit, plain }

const unfinished = "error unfinished-line\n"

// Whether the server has closed the connection, without sending anything more on it.
fn is_closed_silently(connection: Str) -> Bool {
  reply = write_bytes(connection, "", 100ms)
  reply.bytes().is_empty() and reply.is_closed()
}

test "a move that's cut off isn't carried out" with scenarios {
  with_server(telescope(), () => {
    expect send("ann", "move a 5") == ""
    close("ann")
    expect send("bob", "layout\n") == parked_reply
  })
}

test "a file's last line gets an error if it has no newline, and isn't carried out or logged"
    with scenarios {
  with_bench_file(imaging_bench_file, () => {
    since = checkpoint()
    expect send_file("move object 100000\nfocus") == unfocused_reply + unfinished

    for text in ["move b 950000", "move b 95", "park", "zoom", "layout\r"] {
      expect send_file(text) == unfinished
    }

    expect send_file("x".repeat(256)) == unfinished
    expect send_file("x".repeat(300)) == "error line-too-long\n"
    expect send_file("zoom\nfocus") == "error bad-command\n"

    for text in ["layout\n", "layout\r\n", "layout\n  \r"] {
      expect send_file(text) == unfocused_reply
    }

    expect send_file("") == ""
    expect since.log_lines().is_empty()

    // A line isn't unfinished while the student can still send the rest.
    expect send("ann", "foc") == ""
    wait(2s)
    expect send("ann", "us\n") == unfocused_reply.replace("1900000", "1316667")
    expect send("ann", "") == ""
  })
}

test "wherever a file is cut short, each line that it began gets a reply, and only whole ones count"
    with scenarios {
  rig = each(plain, lit)
  with_bench_file(rig.file(), () => simulate(only: [], () => {
    since = checkpoint()
    commands = List.filled_by(Sim.below(5), _ => rig.any_command())
    text = commands.map(command => rig.any_spelling(command)).join("")
    due = rig.due(commands)

    // A cut in the blanks before this command loses nothing.
    last = rig.any_spelling(rig.any_command())
    rest = last[..Sim.below(last.size)]
    error = if rest.bytes.any(byte => byte.is_letter()) { unfinished } else { "" }

    expect send_file(text + rest) == due.replies.join("") + error
    expect since.log_lines() == due.log
    expect rig.ask("instructor", :layout) == due.layout
  }))
}

test "leftovers get nothing if they're blank, and just one error up to and past the longest line"
    with scenarios {
  // The 257th byte could be the CR of a CR LF, so the line isn't too long until the 258th.
  (rest, error) = each(
    (" \t\r", ""),
    (" ".repeat(257), ""),
    (" ".repeat(258), "error line-too-long\n"),
    ("park".pad_end(256) + "\r", unfinished),
    ("x".pad_start(257), unfinished),
    ("x".repeat(258), "error line-too-long\n"),
    ("é", unfinished),
  )
  with_server(telescope(), () => { expect send_file("layout\n{rest}") == parked_reply + error })
}

test "leftovers that aren't UTF-8 are an unfinished line too" with scenarios {
  with_bench_file(sample_bench_file, () => {
    expect send_file(concat(["layout\n", [0xff, 0xfe]]))
      == "ok | objective=100000 eyepiece=200000 | image 240000\n{unfinished}"
  })
}

test "a line may pause for just under a minute, more than once" with scenarios {
  with_server(telescope(), () => {
    for part in ["move", " b 3"] {
      expect send("ann", part) == ""
      wait(57s)
    }

    expect send("ann", "00\n") == "ok | a=100 b=300 | image 333\n"
  })
}

test "a minute's silence partway through a line closes the connection, and moves nothing"
    with scenarios {
  // The unfinished line comes first, or in the same packet as a command or a blank line.
  (earlier, reply) = each(("", ""), ("layout\n", parked_reply), ("\n", ""))
  with_server(telescope(), () => {
    expect send("ann", "{earlier}move b 300") == reply
    wait(57s)
    expect not is_closed_silently("ann")
    wait(5s)
    expect is_closed_silently("ann")
    expect send("bob", "layout\n") == parked_reply
  })
}

test "a student who thinks for an hour stays connected" with scenarios {
  with_server(telescope(), () => {
    expect send("ann", "layout\n") == parked_reply
    wait(1h, jumps: 10)
    expect send("ann", "layout\n") == parked_reply
  })
}

test "a connection is closed after four silent hours, counted from its last command"
    with scenarios {
  with_server(telescope(), () => {
    expect send("ann", "layout\n") == parked_reply
    wait(4h - 5s, jumps: 10)
    expect send("ann", "move b 300\n") == "ok | a=100 b=300 | image 333\n"
    wait(4h - 5s, jumps: 10)
    expect not is_closed_silently("ann")
    wait(10s)
    expect is_closed_silently("ann")
    expect send("bob", "layout\n") == "ok | a=100 b=300 | image 333\n"
  })
}

test "a connection is closed once its replies have backed up for a minute" with scenarios {
  (pause, is_kept) = each((55s, true), (65s, false))
  with_server(telescope(), () => {
    early = write_bytes("ann", "layout\n".repeat(8000), 0s).bytes()
    wait(pause)
    expect send("bob", "layout\n") == parked_reply
    late = write_bytes("ann", "", 5s)
    expect late.is_closed() != is_kept
    expect (early + late.bytes() == parked_reply.repeat(8000).bytes) == is_kept
  })
}

test "a shutdown doesn't wait for an idle client" with scenarios {
  with_server(telescope(), () => {
    expect send("ann", "layout\n") == parked_reply
    since = checkpoint()
    send_sigterm()
    expect since.exit_codes() == [0]
    expect checkpoint().at - since.at < 1000
  })
}

test "a shutdown says nothing to a student who's partway through a line" with scenarios {
  with_server(telescope(), () => {
    expect send("ann", "layout\nmove b 300") == parked_reply
    send_sigterm()
    expect is_closed_silently("ann")
  })
}
