// Which lines are commands, and what happens to one that isn't, or is too long.
import sim
import server/scenarios { checkpoint, write_bytes }
import ./benches { imaging_bench_file, parked_reply, telescope }
import ./lab { send, with_bench_file, with_server }
import ./model { lit, plain }

test "blank lines, extra spaces and CR LF are accepted" with scenarios {
  with_server(telescope(), () => { expect send("ann", "\n \r\n  layout \r\n") == parked_reply })
}

test "tabs separate words, and a position may have a plus sign or leading zeros" with scenarios {
  with_bench_file(imaging_bench_file, () => {
    since = checkpoint()
    expect send("ann", "move\tb\t+950000\n")
      == "ok | object=0 a=300000 b=950000 screen=1900000 | image 1264286 | object-image 1283333 real upright 0.333\n"
    expect send("ann", "move b 00850000\n")
      == "ok | object=0 a=300000 b=850000 screen=1900000 | image 1210000 | object-image 1250000 real upright 0.500\n"
    expect since.log_lines().is_empty()
  })
}

test "a mistyped name leaves the connection open" with scenarios {
  with_server(telescope(), () => {
    expect send("ann", "move c 500\n") == "error unknown-lens | a=100 b=200 | image 240\n"
    expect send("ann", "layout\n") == parked_reply
  })
}

test "a line that isn't a command closes the connection" with scenarios {
  line = each(
    "zoom",
    "focus screen",
    "LAYOUT",
    "park a b",
    "park a 100",
    "layout now",
    "move a",
    "move a 1.5",
    "move a 9223372036854775808",
  )
  with_server(telescope(), () => {
    reply = write_bytes("ann", "{line}\nlayout\n", 1s)
    expect reply.bytes() == "error bad-command\n"
    expect reply.is_closed()
    expect send("bob", "layout\n") == parked_reply
  })
}

test "a line that isn't UTF-8 isn't a command" with scenarios {
  with_server(telescope(), () => {
    reply = write_bytes("ann", concat(["move ", [0xff], " 5\n"]), 1s)
    expect reply.bytes() == "error bad-command\n"
    expect reply.is_closed()
  })
}

test "a line may have 256 bytes, and no more" with scenarios {
  with_server(telescope(), () => {
    expect send("ann", "layout".pad_end(256) + "\n") == parked_reply
    expect send("ann", "layout".pad_end(257) + "\n") == "error line-too-long\n"
  })
}

test "a line that's too long closes the connection after the earlier replies, and moves nothing"
    with scenarios {
  with_server(telescope(), () => {
    reply = write_bytes("ann", "layout\n{"move b 300".pad_end(257)}\nmove b 400\n", 1s)
    expect reply.bytes() == "{parked_reply}error line-too-long\n"
    expect reply.is_closed()
    expect send("bob", "layout\n") == parked_reply
  })
}

test "commands that are sent without waiting get their replies in order, wherever the text is split"
    with scenarios {
  rig = each(plain, lit)
  with_bench_file(rig.file(), () => simulate(only: [], () => {
    commands = List.filled_by(12, _ => rig.any_command())
    due = rig.due(commands).replies.join("")
    text = commands.map(command => rig.line(command)).join("")
    split = Sim.below(text.size)
    first = write_bytes("student", text[..split], 1s).bytes()
    expect first + write_bytes("student", text[split..], 1s).bytes() == due
  }))
}
