// `park`, which resets the whole bench, and `park NAME`, which sends one carriage back.
import server/scenarios { checkpoint, write_bytes }
import ./benches {
  imaging_bench_file, misleading_names, parked_reply, sample_bench_file, telescope,
}
import ./lab { expect_session, send, with_bench_file, with_server }
import ./model { Command, lit, plain }

test "parking resets the bench for everyone" with scenarios {
  with_server(telescope(), () => {
    _ = send("ann", "move b 900\n")
    expect send("ann", "move a 550\n") == "ok | a=550 b=900 | image infinity\n"
    expect send("bob", "park\n") == parked_reply
    expect send("ann", "layout\n") == parked_reply
  })
}

const parking_session = """
  > move object 100000
  ok | object=100000 a=300000 b=850000 screen=1900000 | image 1210000 | object-image 1316667 real upright 1.333
  > focus
  ok | object=100000 a=300000 b=850000 screen=1316667 | image 1210000 | object-image 1316667 real upright 1.333
  > park screen
  ok | object=100000 a=300000 b=850000 screen=1900000 | image 1210000 | object-image 1316667 real upright 1.333
  > move b 950000
  ok | object=100000 a=300000 b=950000 screen=1900000 | image 1264286 | object-image 1310000 real upright 0.800
  > focus
  ok | object=100000 a=300000 b=950000 screen=1310000 | image 1264286 | object-image 1310000 real upright 0.800
  > park b
  ok | object=100000 a=300000 b=850000 screen=1310000 | image 1210000 | object-image 1316667 real upright 1.333
  > park a
  ok | object=100000 a=300000 b=850000 screen=1310000 | image 1210000 | object-image 1316667 real upright 1.333
  > move a 250000
  ok | object=100000 a=250000 b=850000 screen=1310000 | image 1183333 | object-image 1450000 real upright 4.000
  """

test "parking one carriage leaves the others where they are, whoever moved them" with scenarios {
  with_bench_file(imaging_bench_file, () => {
    since = checkpoint()
    expect_session(parking_session)

    left = "object=0 a=250000 b=850000 screen=1310000 | image 1183333 | object-image 1221429 real upright 0.571\n"
    expect send("bob", "park object\n") == "ok | {left}"
    expect send("bob", "park A\n") == "error unknown-lens | {left}"
    reply = write_bytes("bob", "park a screen\n", 1s)
    expect reply.bytes() == "error bad-command\n"
    expect reply.is_closed()

    expect send("ann", "layout\n") == "ok | {left}"
    expect send("ann", "park\n")
      == "ok | object=0 a=300000 b=850000 screen=1900000 | image 1210000 | object-image 1250000 real upright 0.500\n"
    expect since.log_lines().is_empty()
  })
}

test "the first sample bench parks one lens, and has no screen or object to park" with scenarios {
  with_bench_file(sample_bench_file, () => {
    afocal = "objective=100000 eyepiece=450000 | image infinity\n"
    expect send("ann", "move eyepiece 450000\n") == "ok | {afocal}"
    expect send("ann", "move objective 50000\n")
      == "ok | objective=50000 eyepiece=450000 | image 550000\n"
    expect send("ann", "park objective\n") == "ok | {afocal}"
    expect send("ann", "park screen\n") == "error unknown-lens | {afocal}"
    expect send("ann", "park object\n") == "error unknown-lens | {afocal}"
  })
}

test "a lens named screen or object is parked as any lens is" with scenarios {
  with_server(misleading_names(), () => {
    _ = send("ann", "move object 300\nmove screen 50\n")
    expect send("ann", "park screen\n") == "ok | screen=100 object=300 | image 333\n"
    expect send("ann", "park object\n") == "ok | screen=100 object=200 | image 240\n"
  })
}

test "a carriage can't park against, on or beyond a neighbour, though the whole bench can"
    with scenarios {
  // `name` gets out of the way, and `blocker` follows it. The first gap of each three is exactly
  // the clearance.
  (name, away, place, blocker, blocker_at) =
    each(("a", 0, 100, "b", each(115, 100, 50)), ("b", 900, 200, "a", each(185, 200, 500)))
  with_server(telescope(), () => {
    _ = send("ann", "move {name} {away}\n")
    before = send("bob", "move {blocker} {blocker_at}\n").trim_prefix("ok")
    since = checkpoint()
    expect send("ann", "park {name}\n") == "refused blocked-by {blocker}{before}"
    expect since.log_lines()
      == ["info: park refused lens=\"{name}\" target_um={place} blocked_by=\"{blocker}\""]
    expect send("ann", "park\n") == parked_reply
  })
}

test "a carriage can park a micrometre outside a neighbour's clearance" with scenarios {
  with_server(telescope(), () => {
    _ = send("ann", "move a 0\nmove b 116\n")
    expect send("ann", "park a\n") == "ok | a=100 b=116 | image 159\n"
  })
}

test "a park with a neighbour in the way is refused and logged, as that move would be"
    with scenarios {
  with_bench_file(imaging_bench_file, () => {
    since = checkpoint()
    _ = send("ann", "move object 100000\nfocus\npark\nmove a 100000\nmove b 200000\n")
    expect send("ann", "park a\n")
      == "refused blocked-by b | object=0 a=100000 b=200000 screen=1900000 | image 200000 | object-image 400000 real inverted 2.000\n"
    expect since.log_lines() == [`info: park refused lens="a" target_um=300000 blocked_by="b"`]
  })
}

// Random commands seldom leave a carriage with its way back blocked.
test "with the carriages bunched at either end, each parks or is refused as the model says"
    with scenarios {
  (rig, is_low_end) = (each(plain, lit), each(true, false))
  count = rig.names.size
  var commands = List.filled_by(count, i => {
    if is_low_end {
      Command.move(i, 12 * i)
    } else {
      Command.move(count - 1 - i, rig.rail_end - 12 * i)
    }
  })

  commands.push(:park_one(each(0..count)))
  with_bench_file(rig.file(), () => {
    since = checkpoint()
    due = rig.due(commands)
    for i, command in commands { expect rig.ask("student", command) == due.replies[i] }
    expect since.log_lines() == due.log
  })
}
