// Which bench files the server starts with, and what it says about the rest.
import json
import server/scenarios { run_command }
import ../main
import ./benches { imaging_bench_file, misleading_names, object_but_no_screen, telescope }
import ./lab { send, with_bench_file, with_server }

fn expect_refusal_to_start(bench_file: Str, reason: Str, bench_option: Str = "--bench bench.json") {
  scenarios.run(main.main, autostart: false, files: [("bench.json", bench_file)], () => {
    result = run_command("--listen 127.0.0.1:8090 {bench_option}")
    expect result.exit_code == 2
    expect result.stdout == ""
    expect result.stderr.contains(reason)
  })
}

test "the server doesn't start without a bench file that it can read" with scenarios {
  (option, reason) =
    each(("", "--bench is needed"), ("--bench nope.json", `"nope.json" can't be read`))
  expect_refusal_to_start(imaging_bench_file, reason, option)
}

test "the server doesn't start with a bad bench file, and says why" with scenarios {
  (good, bad, reason) = each(
    (`"park_um":200`, `"park_um":115`, "lens b has to park past a"),
    (`"park_um":200`, `"park_um":1001`, "lens b parks outside the travel limits"),
    (`"name":"b"`, `"name":"a"`, "more than one lens is named a"),
    (`"name":"b"`, `"name":"b=1"`, "ASCII letters"),
    (`"focal_length_um":50`, `"focal_length_um":0`, "can't be 0"),
    (`"width_um":10`, `"width_um":0`, "must be more than 0"),
    (`"clearance_um":5`, `"clearance_um":-1`, "can't be negative"),
    (`"clearance_um":5,`, "", "clearance_um is needed"),
    (`"park_um":200`, `"park_um":200.5`, "park_um must be a whole number"),
    (`"travel_min_um":0`, `"travel_min_um":1001`, "lens a parks outside the travel limits"),
    (`"clearance_um":5`, `"clearance_um":5,"colour":1`, "the name at column 58 isn't allowed here"),
  )
  expect_refusal_to_start(json.encode(telescope()).replace(good, bad), reason)
}

test "the server doesn't start with a bad object or screen, and says why" with scenarios {
  object = `"object": { "width_um": 20000, "park_um": 0 },`
  (good, bad, reason) = each(
    (object, "", "can't have a screen but no object"),
    (object, `"object": null,`, "object is null"),
    (`{ "width_um": 10000, "park_um": 1900000 }`, "null", "screen is null"),
    (`"park_um": 0`, `"park_um": 275000`, "lens a has to park past object"),
    (`"park_um": 0`, `"park_um": 1000000`, "lens a has to park past object"),
    (`"park_um": 0`, `"park_um": -1`, "the object parks outside the travel limits"),
    ("1900000", "2000001", "the screen parks outside the travel limits"),
    ("1900000", "870000", "the screen has to park past b"),
    ("1900000", "500000", "the screen has to park past b"),
    (`"width_um": 10000`, `"width_um": 0`, "must be more than 0"),
    (`"b"`, `"screen"`, "a lens can't be named screen"),
    (`"b"`, `"object"`, "a lens can't be named object"),
    (`"b"`, `"a"`, "more than one lens is named a"),
  )
  expect_refusal_to_start(imaging_bench_file.replace(good, bad), reason)
}

// Returns imaging.json with a parking place and a lens's name changed, each from old to new.
fn edited_imaging_file(park_um: (Int, Int), name: (Str, Str)) -> Text {
  imaging_bench_file
    .replace("\"park_um\": {park_um.0} ", "\"park_um\": {park_um.1} ")
    .replace("\"{name.0}\"", "\"{name.1}\"")
}

test "of several carriages at fault, the first is named, and a clash counts against the later name"
    with scenarios {
  (file, reason) = each(
    (edited_imaging_file((300_000, 10_000), ("b", "a")), "lens a has to park past object"),
    (edited_imaging_file((0, -1), ("a", "object")), "the object parks outside the travel limits"),
    (edited_imaging_file((850_000, -1), ("a", "screen")), "lens b parks outside the travel limits"),
  )
  expect_refusal_to_start(file, reason)
}

test "a carriage's name is checked before the travel limits, and those before the clearance"
    with scenarios {
  (name, reason) =
    each(("a", "more than one lens is named a"), ("b", "lens b parks outside the travel limits"))
  expect_refusal_to_start(edited_imaging_file((850_000, -1), ("b", name)), reason)
}

// The text is written by hand, since a Setup can't hold too many lenses or a bad name.
fn bench_file_with(names: [Text]) -> Text {
  lenses = List.filled_by(names.size, i => {
    "\{\"name\":\"{names[i]}\",\"focal_length_um\":5,\"width_um\":1,\"park_um\":{10 * i}}"
  })

  "\{\"travel_min_um\":0,\"travel_max_um\":1000,\"clearance_um\":0,\"lenses\":[{lenses.join(",")}]}"
}

fn numbered_names(count: Size) -> List<Text> { List.filled_by(count, i => "lens{i}") }

test "a bench may have 1 lens, or 100" with scenarios {
  (count, ending) = each((1, "ok | lens0=0 | image 5\n"), (100, " lens99=990 | image infinity\n"))
  with_bench_file(bench_file_with(numbered_names(count)), () => {
    reply = send("ann", "layout\n")
    expect reply.count("=") == count
    expect reply.ends_with(ending)
  })
}

test "a bench can't have 0 lenses, or 101" with scenarios {
  expect_refusal_to_start(
    bench_file_with(numbered_names(each(0, 101))),
    "must have 1 to 100 lenses",
  )
}

test "a name may have 32 letters, digits, hyphens and underscores" with scenarios {
  name = "Az09-_".pad_end(32, 'x')
  with_bench_file(bench_file_with([name]), () => {
    expect send("ann", "move {name} 7\n") == "ok | {name}=7 | image 12\n"
  })
}

test "a name can't be empty, have 33 bytes, or hold a separator or a letter that isn't ASCII"
    with scenarios {
  name: Text = each("", "x".repeat(33), "a b", "a|b", `a\nb`, "é")
  expect_refusal_to_start(bench_file_with([name]), "must be 1 to 32 ASCII letters")
}

test "on a bench with no object, a lens may be named object or screen" with scenarios {
  with_server(misleading_names(), () => {
    expect send("ann", "move object 300\n") == "ok | screen=100 object=300 | image 333\n"
    expect send("ann", "move screen 300\n")
      == "refused blocked-by object | screen=100 object=300 | image 333\n"
  })
}

test "on a bench with an object but no screen, a lens may be named screen" with scenarios {
  with_server(object_but_no_screen(), () => {
    expect send("ann", "move screen 210\n")
      == "ok | object=10 screen=210 | image 310 | object-image 410 real inverted 1.000\n"
  })
}
