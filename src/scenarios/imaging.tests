// The images in a reply, and `focus`. ../optics.tests has the arithmetic behind them.
import server/scenarios { checkpoint }
import ../samples { lens, lit_rail, rail }
import ../setup { Holder, Setup }
import ./benches {
  imaging_bench_file, misleading_names, object_but_no_screen, sample_bench_file, telescope,
}
import ./lab { expect_session, send, with_bench_file, with_server }

test "a telescope's image is at infinity just while it's afocal" with scenarios {
  with_server(telescope(), () => {
    expect send("ann", "move b 450\n") == "ok | a=100 b=450 | image infinity\n"
    expect send("bob", "move a 99\n") == "ok | a=99 b=450 | image 3000\n"
  })
}

test "a magnification always has three decimals" with scenarios {
  (object, image) = each(
    (-200_000, "1100 real inverted 0.000"),
    (-19_100, "1100 real inverted 0.005"),  // a tie, at 1100.5
    (-1100, "1105 real inverted 0.050"),
    (899, "11100 real inverted 100.000"),
    (903, "-2233 virtual upright 33.333"),
    (900, "infinity"),
  )
  setup = Setup { ..lit_rail([lens("a", 1000)]), travel_min_um: -200_000, screen: none }
  with_server(setup, () => {
    expect send("ann", "move object {object}\n")
      == "ok | object={object} a=1000 | image 1100 | object-image {image}\n"
  })
}

test "an error's reply has the object's image too" with scenarios {
  with_server(object_but_no_screen(), () => {
    expect send("ann", "move a 500\n")
      == "error unknown-lens | object=10 screen=160 | image 260 | object-image 460 real inverted 2.000\n"
  })
}

const imaging_session = """
  > layout
  ok | object=0 a=300000 b=850000 screen=1900000 | image 1210000 | object-image 1250000 real upright 0.500
  > focus
  ok | object=0 a=300000 b=850000 screen=1250000 | image 1210000 | object-image 1250000 real upright 0.500
  > move b 1230000
  refused blocked-by screen | object=0 a=300000 b=850000 screen=1250000 | image 1210000 | object-image 1250000 real upright 0.500
  > move a 25000
  refused blocked-by object | object=0 a=300000 b=850000 screen=1250000 | image 1210000 | object-image 1250000 real upright 0.500
  > move b 600000
  ok | object=0 a=300000 b=600000 screen=1250000 | image infinity | object-image 0 virtual inverted 2.000
  > focus
  refused no-real-image | object=0 a=300000 b=600000 screen=1250000 | image infinity | object-image 0 virtual inverted 2.000
  > move object 200000
  ok | object=200000 a=300000 b=600000 screen=1250000 | image infinity | object-image 800000 real inverted 2.000
  > focus
  ok | object=200000 a=300000 b=600000 screen=800000 | image infinity | object-image 800000 real inverted 2.000
  > park
  ok | object=0 a=300000 b=850000 screen=1900000 | image 1210000 | object-image 1250000 real upright 0.500
  > move b 650000
  ok | object=0 a=300000 b=650000 screen=1900000 | image 1650000 | object-image infinity
  > focus
  refused no-real-image | object=0 a=300000 b=650000 screen=1900000 | image 1650000 | object-image infinity
  > move b 660000
  ok | object=0 a=300000 b=660000 screen=1900000 | image 1526667 | object-image 4860000 real upright 10.000
  > focus
  refused outside-travel 0 2000000 | object=0 a=300000 b=660000 screen=1900000 | image 1526667 | object-image 4860000 real upright 10.000
  > move b 450000
  ok | object=0 a=300000 b=450000 screen=1900000 | image 383333 | object-image 450000 real inverted 0.500
  > focus
  refused blocked-by b | object=0 a=300000 b=450000 screen=1900000 | image 383333 | object-image 450000 real inverted 0.500
  > move b 970000
  ok | object=0 a=300000 b=970000 screen=1900000 | image 1278108 | object-image 1295000 real upright 0.312
  """

test "an image is caught on the screen, and each refused focus is logged with its cause"
    with scenarios {
  with_bench_file(imaging_bench_file, () => {
    since = checkpoint()
    expect_session(imaging_session)
    expect since.log_lines() == [
      `info: move refused lens="b" target_um=1230000 blocked_by="screen"`,
      `info: move refused lens="a" target_um=25000 blocked_by="object"`,
      "info: focus refused no_real_image=virtual",
      "info: focus refused no_real_image=infinity",
      "info: focus refused target_um=4860000 outside_travel=0..2000000",
      `info: focus refused target_um=450000 blocked_by="b"`,
    ]
  })
}

// The exact image is at about 447777.6, and it's the rounded position that counts.
const tight_focus_session = """
  > move b 427778
  ok | object=0 a=300000 b=427778 screen=1900000 | image 395520 | object-image 447778 real inverted 0.450
  > focus
  refused blocked-by b | object=0 a=300000 b=427778 screen=1900000 | image 395520 | object-image 447778 real inverted 0.450
  > move b 427777
  ok | object=0 a=300000 b=427777 screen=1900000 | image 395520 | object-image 447778 real inverted 0.450
  > focus
  ok | object=0 a=300000 b=427777 screen=447778 | image 395520 | object-image 447778 real inverted 0.450
  > focus
  ok | object=0 a=300000 b=427777 screen=447778 | image 395520 | object-image 447778 real inverted 0.450
  """

test "a focus is refused at exactly the clearance, and accepted twice with a micrometre more"
    with scenarios {
  with_bench_file(imaging_bench_file, () => {
    since = checkpoint()
    expect_session(tight_focus_session)
    expect since.log_lines() == [`info: focus refused target_um=447778 blocked_by="b"`]
  })
}

test "the first sample bench has no screen to focus, and no object to move" with scenarios {
  with_bench_file(sample_bench_file, () => {
    since = checkpoint()
    parked = "objective=100000 eyepiece=200000 | image 240000\n"
    expect send("ann", "focus\n") == "error no-screen | {parked}"
    expect send("ann", "move object 0\n") == "error unknown-lens | {parked}"
    expect since.log_lines().is_empty()
  })
}

test "focus doesn't take a lens named screen for a screen" with scenarios {
  with_server(each(misleading_names(), object_but_no_screen()), () => {
    parked = send("ann", "layout\n").trim_prefix("ok")
    expect send("ann", "focus\n") == "error no-screen{parked}"
  })
}

test "focus can take the screen to the end of a 64-bit rail, and is refused beyond it"
    with scenarios {
  // The lens is at twice its focal length from both the object and the end of the rail.
  last = Int.max_value()
  setup = Setup {
    ..rail([lens("a", last - 200)]),
    travel_max_um: last,
    object: Holder { width_um: 10, park_um: last - 400 },
    screen: Holder { width_um: 10, park_um: last - 100 },
  }

  with_server(setup, () => {
    since = checkpoint()
    lenses = "a={last - 200} screen={last} | image {last - 100}"
    expect send("ann", "focus\n")
      == "ok | object={last - 400} {lenses} | object-image {last} real inverted 1.000\n"

    beyond = "object={last - 399} {lenses} | object-image 9223372036854775808 real inverted 1.010\n"
    expect send("ann", "move object {last - 399}\n") == "ok | {beyond}"
    expect send("ann", "focus\n") == "refused outside-travel 0 {last} | {beyond}"
    expect send("ann", "layout\n") == "ok | {beyond}"
    expect since.log_lines() == ["info: focus refused outside_travel=0..{last}"]
  })
}
