// These tests run the real main on a simulated network and clock, so a wait takes no time and a
// race can be repeated.
import server/scenarios { checkpoint, write_bytes }
import ./samples { lens, lit_rail, rail }
import ./setup { Holder }
import ./scenarios/benches {
  imaging_bench_file, misleading_names, object_but_no_screen, parked_reply, sample_bench_file,
  telescope,
}
import ./scenarios/lab { expect_session, send, with_bench_file, with_server }

test "the lenses start parked" with scenarios {
  with_server(telescope(), () => { expect send("ann", "layout\n") == parked_reply })
}

test "one student's move is seen by another" with scenarios {
  with_server(telescope(), () => {
    expect send("ann", "move b 300\n") == "ok | a=100 b=300 | image 333\n"
    expect send("bob", "layout\n") == "ok | a=100 b=300 | image 333\n"
  })
}

test "a telescope's image is at infinity just while it's afocal" with scenarios {
  with_server(telescope(), () => {
    expect send("ann", "move b 450\n") == "ok | a=100 b=450 | image infinity\n"
    expect send("bob", "move a 99\n") == "ok | a=99 b=450 | image 3000\n"
  })
}

test "parking resets the bench for everyone" with scenarios {
  with_server(telescope(), () => {
    _ = send("ann", "move b 900\n")
    expect send("ann", "move a 550\n") == "ok | a=550 b=900 | image infinity\n"
    expect send("bob", "park\n") == parked_reply
    expect send("ann", "layout\n") == parked_reply
  })
}

test "a refused move says why, is logged, and moves nothing" with scenarios {
  with_server(telescope(), () => {
    since = checkpoint()
    expect send("ann", "move a 500\n") == "refused blocked-by b | a=100 b=200 | image 240\n"
    expect send("ann", "move b 115\n") == "refused blocked-by a | a=100 b=200 | image 240\n"
    expect send("ann", "move a -1\n") == "refused outside-travel 0 1000 | a=100 b=200 | image 240\n"
    expect send("ann", "move a 100\n") == parked_reply
    expect since.log_lines() == [
      `info: move refused lens="a" target_um=500 blocked_by="b"`,
      `info: move refused lens="b" target_um=115 blocked_by="a"`,
      `info: move refused lens="a" target_um=-1 outside_travel=0..1000`,
    ]
  })
}

test "a rail may lie wholly below zero" with scenarios {
  lenses = [lens("a", -900, focal_length_um: 150), lens("b", -805, focal_length_um: 55)]
  with_server(Setup { ..rail(lenses), travel_min_um: -1000, travel_max_um: -100 }, () => {
    parked = "a=-900 b=-805 | image -778\n"  // -777.5
    expect send("ann", "layout\n") == "ok | {parked}"
    for command in ["move a -1001", "move b -99", "move b 0", "move b 100"] {
      expect send("ann", "{command}\n") == "refused outside-travel -1000 -100 | {parked}"
    }

    expect send("ann", "move a -820\n") == "refused blocked-by b | {parked}"
    expect send("ann", "move b -885\n") == "refused blocked-by a | {parked}"
    expect send("ann", "move b -884\n") == "ok | a=-900 b=-884 | image -845\n"
    expect send("ann", "move b -695\n") == "ok | a=-900 b=-695 | image infinity\n"
    expect send("ann", "move a -1000\n") == "ok | a=-1000 b=-695 | image -610\n"
    expect send("ann", "move b -100\n") == "ok | a=-1000 b=-100 | image -41\n"
    expect send("ann", "park\n") == "ok | {parked}"
  })
}

test "the object and the screen are moved, refused and logged as a lens is" with scenarios {
  with_server(lit_rail(telescope().lenses), () => {
    since = checkpoint()
    parked = "object=10 a=100 b=200 screen=990 | image 240 | object-image 264 real inverted 0.400\n"
    expect send("ann", "move object 500\n") == "refused blocked-by a | {parked}"
    expect send("ann", "move b 960\n") == "refused blocked-by screen | {parked}"
    expect send("ann", "move screen 1001\n") == "refused outside-travel 0 1000 | {parked}"
    expect send("ann", "move screen 300\n") == "ok | {parked.replace("990", "300")}"
    expect send("bob", "move object 50\n")
      == "ok | object=50 a=100 b=200 screen=300 | image 240 | object-image 273 real inverted 0.545\n"
    expect send("ann", "park\n") == "ok | {parked}"
    expect since.log_lines() == [
      `info: move refused lens="object" target_um=500 blocked_by="a"`,
      `info: move refused lens="b" target_um=960 blocked_by="screen"`,
      `info: move refused lens="screen" target_um=1001 outside_travel=0..1000`,
    ]
  })
}

test "a magnification always has three decimals" with scenarios {
  (object, image) = each(
    (-200_000, "1100 real inverted 0.000"),
    (-19_100, "1100 real inverted 0.005"),  // a tie, at 1100.5
    (-1100, "1105 real inverted 0.050"),
    (899, "11100 real inverted 100.000"),
    (903, "-2233 virtual upright 33.333"),
    (900, "infinity"),
  )
  setup = Setup { ..lit_rail([lens("a", 1000)]), travel_min_um: -200_000, screen: none }
  with_server(setup, () => {
    expect send("ann", "move object {object}\n")
      == "ok | object={object} a=1000 | image 1100 | object-image {image}\n"
  })
}

test "an error's reply has the object's image too" with scenarios {
  with_server(object_but_no_screen(), () => {
    expect send("ann", "move a 500\n")
      == "error unknown-lens | object=10 screen=160 | image 260 | object-image 460 real inverted 2.000\n"
  })
}

const imaging_session = """
  > layout
  ok | object=0 a=300000 b=850000 screen=1900000 | image 1210000 | object-image 1250000 real upright 0.500
  > focus
  ok | object=0 a=300000 b=850000 screen=1250000 | image 1210000 | object-image 1250000 real upright 0.500
  > move b 1230000
  refused blocked-by screen | object=0 a=300000 b=850000 screen=1250000 | image 1210000 | object-image 1250000 real upright 0.500
  > move a 25000
  refused blocked-by object | object=0 a=300000 b=850000 screen=1250000 | image 1210000 | object-image 1250000 real upright 0.500
  > move b 600000
  ok | object=0 a=300000 b=600000 screen=1250000 | image infinity | object-image 0 virtual inverted 2.000
  > focus
  refused no-real-image | object=0 a=300000 b=600000 screen=1250000 | image infinity | object-image 0 virtual inverted 2.000
  > move object 200000
  ok | object=200000 a=300000 b=600000 screen=1250000 | image infinity | object-image 800000 real inverted 2.000
  > focus
  ok | object=200000 a=300000 b=600000 screen=800000 | image infinity | object-image 800000 real inverted 2.000
  > park
  ok | object=0 a=300000 b=850000 screen=1900000 | image 1210000 | object-image 1250000 real upright 0.500
  > move b 650000
  ok | object=0 a=300000 b=650000 screen=1900000 | image 1650000 | object-image infinity
  > focus
  refused no-real-image | object=0 a=300000 b=650000 screen=1900000 | image 1650000 | object-image infinity
  > move b 660000
  ok | object=0 a=300000 b=660000 screen=1900000 | image 1526667 | object-image 4860000 real upright 10.000
  > focus
  refused outside-travel 0 2000000 | object=0 a=300000 b=660000 screen=1900000 | image 1526667 | object-image 4860000 real upright 10.000
  > move b 450000
  ok | object=0 a=300000 b=450000 screen=1900000 | image 383333 | object-image 450000 real inverted 0.500
  > focus
  refused blocked-by b | object=0 a=300000 b=450000 screen=1900000 | image 383333 | object-image 450000 real inverted 0.500
  > move b 970000
  ok | object=0 a=300000 b=970000 screen=1900000 | image 1278108 | object-image 1295000 real upright 0.312
  """

test "an image is caught on the screen, and each refused focus is logged with its cause"
    with scenarios {
  with_bench_file(imaging_bench_file, () => {
    since = checkpoint()
    expect_session(imaging_session)
    expect since.log_lines() == [
      `info: move refused lens="b" target_um=1230000 blocked_by="screen"`,
      `info: move refused lens="a" target_um=25000 blocked_by="object"`,
      "info: focus refused no_real_image=virtual",
      "info: focus refused no_real_image=infinity",
      "info: focus refused target_um=4860000 outside_travel=0..2000000",
      `info: focus refused target_um=450000 blocked_by="b"`,
    ]
  })
}

test "the first sample bench has no screen to focus, and no object to move" with scenarios {
  with_bench_file(sample_bench_file, () => {
    since = checkpoint()
    parked = "objective=100000 eyepiece=200000 | image 240000\n"
    expect send("ann", "focus\n") == "error no-screen | {parked}"
    expect send("ann", "move object 0\n") == "error unknown-lens | {parked}"
    expect since.log_lines().is_empty()
  })
}

test "focus doesn't take a lens named screen for a screen" with scenarios {
  with_server(each(misleading_names(), object_but_no_screen()), () => {
    parked = send("ann", "layout\n").trim_prefix("ok")
    expect send("ann", "focus\n") == "error no-screen{parked}"
  })
}

test "focus can take the screen to the end of a 64-bit rail, and is refused beyond it"
    with scenarios {
  // The lens is at twice its focal length from both the object and the end of the rail.
  last = Int.max_value()
  setup = Setup {
    ..rail([lens("a", last - 200)]),
    travel_max_um: last,
    object: Holder { width_um: 10, park_um: last - 400 },
    screen: Holder { width_um: 10, park_um: last - 100 },
  }

  with_server(setup, () => {
    since = checkpoint()
    lenses = "a={last - 200} screen={last} | image {last - 100}"
    expect send("ann", "focus\n")
      == "ok | object={last - 400} {lenses} | object-image {last} real inverted 1.000\n"

    beyond = "object={last - 399} {lenses} | object-image 9223372036854775808 real inverted 1.010\n"
    expect send("ann", "move object {last - 399}\n") == "ok | {beyond}"
    expect send("ann", "focus\n") == "refused outside-travel 0 {last} | {beyond}"
    expect send("ann", "layout\n") == "ok | {beyond}"
    expect since.log_lines() == ["info: focus refused outside_travel=0..{last}"]
  })
}

const parking_session = """
  > move object 100000
  ok | object=100000 a=300000 b=850000 screen=1900000 | image 1210000 | object-image 1316667 real upright 1.333
  > focus
  ok | object=100000 a=300000 b=850000 screen=1316667 | image 1210000 | object-image 1316667 real upright 1.333
  > park screen
  ok | object=100000 a=300000 b=850000 screen=1900000 | image 1210000 | object-image 1316667 real upright 1.333
  > move b 950000
  ok | object=100000 a=300000 b=950000 screen=1900000 | image 1264286 | object-image 1310000 real upright 0.800
  > focus
  ok | object=100000 a=300000 b=950000 screen=1310000 | image 1264286 | object-image 1310000 real upright 0.800
  > park b
  ok | object=100000 a=300000 b=850000 screen=1310000 | image 1210000 | object-image 1316667 real upright 1.333
  > park a
  ok | object=100000 a=300000 b=850000 screen=1310000 | image 1210000 | object-image 1316667 real upright 1.333
  > move a 250000
  ok | object=100000 a=250000 b=850000 screen=1310000 | image 1183333 | object-image 1450000 real upright 4.000
  """

test "parking one carriage leaves the others where they are, whoever moved them" with scenarios {
  with_bench_file(imaging_bench_file, () => {
    since = checkpoint()
    expect_session(parking_session)

    left = "object=0 a=250000 b=850000 screen=1310000 | image 1183333 | object-image 1221429 real upright 0.571\n"
    expect send("bob", "park object\n") == "ok | {left}"
    expect send("bob", "park A\n") == "error unknown-lens | {left}"
    reply = write_bytes("bob", "park a screen\n", 1s)
    expect reply.bytes() == "error bad-command\n"
    expect reply.is_closed()

    expect send("ann", "layout\n") == "ok | {left}"
    expect send("ann", "park\n")
      == "ok | object=0 a=300000 b=850000 screen=1900000 | image 1210000 | object-image 1250000 real upright 0.500\n"
    expect since.log_lines().is_empty()
  })
}

test "the first sample bench parks one lens, and has no screen or object to park" with scenarios {
  with_bench_file(sample_bench_file, () => {
    afocal = "objective=100000 eyepiece=450000 | image infinity\n"
    expect send("ann", "move eyepiece 450000\n") == "ok | {afocal}"
    expect send("ann", "move objective 50000\n")
      == "ok | objective=50000 eyepiece=450000 | image 550000\n"
    expect send("ann", "park objective\n") == "ok | {afocal}"
    expect send("ann", "park screen\n") == "error unknown-lens | {afocal}"
    expect send("ann", "park object\n") == "error unknown-lens | {afocal}"
  })
}

test "a lens named screen or object is parked as any lens is" with scenarios {
  with_server(misleading_names(), () => {
    _ = send("ann", "move object 300\nmove screen 50\n")
    expect send("ann", "park screen\n") == "ok | screen=100 object=300 | image 333\n"
    expect send("ann", "park object\n") == "ok | screen=100 object=200 | image 240\n"
  })
}

test "a carriage can't park against, on or beyond a neighbour, though the whole bench can"
    with scenarios {
  // `name` gets out of the way, and `blocker` follows it. The first gap of each three is exactly
  // the clearance.
  (name, away, place, blocker, blocker_at) =
    each(("a", 0, 100, "b", each(115, 100, 50)), ("b", 900, 200, "a", each(185, 200, 500)))
  with_server(telescope(), () => {
    _ = send("ann", "move {name} {away}\n")
    before = send("bob", "move {blocker} {blocker_at}\n").trim_prefix("ok")
    since = checkpoint()
    expect send("ann", "park {name}\n") == "refused blocked-by {blocker}{before}"
    expect since.log_lines()
      == ["info: park refused lens=\"{name}\" target_um={place} blocked_by=\"{blocker}\""]
    expect send("ann", "park\n") == parked_reply
  })
}

test "a park with a neighbour in the way is refused and logged, as that move would be"
    with scenarios {
  with_bench_file(imaging_bench_file, () => {
    since = checkpoint()
    _ = send("ann", "move object 100000\nfocus\npark\nmove a 100000\nmove b 200000\n")
    expect send("ann", "park a\n")
      == "refused blocked-by b | object=0 a=100000 b=200000 screen=1900000 | image 200000 | object-image 400000 real inverted 2.000\n"
    expect since.log_lines() == [`info: park refused lens="a" target_um=300000 blocked_by="b"`]
  })
}

test "a carriage can park a micrometre outside a neighbour's clearance" with scenarios {
  with_server(telescope(), () => {
    _ = send("ann", "move a 0\nmove b 116\n")
    expect send("ann", "park a\n") == "ok | a=100 b=116 | image 159\n"
  })
}
