// Several students drive the real server at once, and some serial order of their commands has to
// explain every reply. The model here is written from the spec, and uses none of the server's code.
import concurrency_check { Call, Timing }
import sim
import tasks
import server/scenarios { checkpoint, close, send_sigterm, wait, write_bytes }
import ./scenarios/lab { send_file, with_bench_file }

// A bench with three lenses, on a rail that starts at 0. If it's lit, it has an object and a
// screen.
data Rig {
  file: Text,
  is_lit: Bool,
  rail_end: Int,
  names: List<Text>,
  focal_lengths: [Int; 3],
  half_widths: List<Int>,
  parked: List<Int>,
}

const plain = Rig {
  file: """
    \{"travel_min_um": 0, "travel_max_um": 100, "clearance_um": 4, "lenses": [
      \{"name": "a", "focal_length_um": 20, "width_um": 4, "park_um": 10},
      \{"name": "b", "focal_length_um": 10, "width_um": 8, "park_um": 50},
      \{"name": "c", "focal_length_um": -10, "width_um": 2, "park_um": 90}
    ]}
    """,
  is_lit: false,
  rail_end: 100,
  names: ["a", "b", "c"],
  focal_lengths: [20, 10, -10],
  half_widths: [2, 4, 1],
  parked: [10, 50, 90],
}

const lit = Rig {
  file: """
    \{"travel_min_um": 0, "travel_max_um": 200, "clearance_um": 4,
      "object": \{"width_um": 2, "park_um": 10}, "screen": \{"width_um": 6, "park_um": 190},
      "lenses": [
        \{"name": "a", "focal_length_um": 20, "width_um": 4, "park_um": 40},
        \{"name": "b", "focal_length_um": -20, "width_um": 8, "park_um": 70},
        \{"name": "c", "focal_length_um": 30, "width_um": 2, "park_um": 110}
      ]}
    """,
  is_lit: true,
  rail_end: 200,
  names: ["object", "a", "b", "c", "screen"],
  focal_lengths: [20, -20, 30],
  half_widths: [1, 2, 4, 1, 3],
  parked: [10, 40, 70, 110, 190],
}

const clearance = 4

type Command = layout | park | park_one(carriage: Int) | focus | move(carriage: Int, target: Int)

fn Rig.line(self, command: Command) -> Text {
  match command {
    :layout => "layout\n"
    :park => "park\n"
    :park_one(carriage) => "park {@names[carriage]}\n"
    :focus => "focus\n"
    :move(carriage, target) => "move {@names[carriage]} {target}\n"
  }
}

// Carries out a command on the model, and returns the reply that's due.
fn Rig.reply(self, edit positions: List<Int>, command: Command) -> Text {
  var status = "ok"
  match command {
    :layout => {}
    :park => positions = @parked
    :park_one(carriage) => status = @move(edit positions, carriage, @parked[carriage])
    :focus => status = @focus(edit positions)
    :move(carriage, target) => status = @move(edit positions, carriage, target)
  }

  layout = List.filled_by(positions.size, i => "{@names[i]}={positions[i]}").join(" ")
  if not @is_lit { return "{status} | {layout} | image {@image(positions)}\n" }
  images = "image {@image(positions[1..4])} | object-image {@object_image(positions)}"
  "{status} | {layout} | {images}\n"
}

// Slides the carriage a micrometre at a time, and gives up if it meets any other.
fn Rig.move(self, edit positions: List<Int>, carriage: Int, target: Int) -> Text {
  var at = positions[carriage]
  while at != target {
    at += (target - at).sign()
    for other, other_at in positions {
      gap = (at - other_at).abs() - @half_widths[carriage] - @half_widths[other]
      if other != carriage and gap <= clearance { return "refused blocked-by {@names[other]}" }
    }
  }

  if target < 0 or target > @rail_end { return "refused outside-travel 0 {@rail_end}" }
  positions[carriage] = target
  "ok"
}

// Does what a student would: reads the image's position from a reply, and moves the screen there.
fn Rig.focus(self, edit positions: List<Int>) -> Text {
  if not @is_lit { return "error no-screen" }
  image = @object_image(positions)
  [target, "real", ..] = image.words().list() else return "refused no-real-image"
  @move(edit positions, 4, target.to_int() else panic("the model's numbers are small"))
}

// Follows the light's vergence, `top / bottom`, which each lens raises by its power.
fn Rig.image(self, lenses: [Int]) -> Text {
  var top = 0, bottom = 1
  for lens in 0..3 {
    if lens > 0 { bottom -= (lenses[lens] - lenses[lens - 1]) * top }
    top = top * @focal_lengths[lens] + bottom
    bottom *= @focal_lengths[lens]
  }

  if top == 0 { "infinity" } else { "{rounded(lenses[2] * top + bottom, top)}" }
}

// Draws two rays from the object's tip to the last lens, and finds where they meet again. Each is a
// height and a slope, in units so small that nothing is rounded.
fn Rig.object_image(self, positions: [Int]) -> Text {
  tip = @focal_lengths[0] * @focal_lengths[1] * @focal_lengths[2]
  var rays = [(tip, 0), (tip, tip)]
  for edit ray in rays {
    for lens in 0..3 {
      ray.0 += (positions[lens + 1] - positions[lens]) * ray.1
      ray.1 -= ray.0 / @focal_lengths[lens]
    }
  }

  // They meet at `apart / closing` past the last lens.
  (apart, closing) = (rays[1].0 - rays[0].0, rays[0].1 - rays[1].1)
  if closing == 0 { return "infinity" }
  height = rays[0].0 * closing + rays[0].1 * apart  // times closing
  kind = if apart * closing >= 0 { "real" } else { "virtual" }
  way_up = if height.sign() == (tip * closing).sign() { "upright" } else { "inverted" }
  size = rounded(1000 * height, tip * closing).abs()
  position = rounded(positions[3] * closing + apart, closing)
  "{position} {kind} {way_up} {size / 1000}.{(size % 1000).zero_pad(3)}"
}

fn rounded(top: Int, bottom: Int) -> Int {
  top.mul_div(bottom.sign(), bottom.abs(), :half_even) else panic("the model's numbers are small")
}

// Targets are multiples of 10, so that they often tie with the clearance or make the train afocal.
fn Rig.any_command(self) -> Command {
  match Sim.below(if @is_lit { 13 } else { 11 }) {
    0 => :layout
    1 => :park
    2..=7 => :move(Sim.below(@names.size), 10 * Sim.below(@rail_end / 10 + 3) - 10)
    8 | 9 => :park_one(Sim.below(@names.size))
    else => :focus
  }
}

// Returns the command's line with blanks around it, or with CR LF.
fn Rig.any_spelling(self, command: Command) -> Text {
  (before, after) = (sim.one_of(["", "", " \t", "\r\n\n"]), sim.one_of(["\n", "\r\n", "  \n"]))
  "{before}{@line(command).trim()}{after}"
}

// Returns none if no whole reply came, since the command may still have been carried out.
fn Rig.ask(self, student: Str, command: Command, patience: Duration = 5s) -> Text? {
  reply = write_bytes(student, @line(command), patience).bytes().utf8_lossy()
  if reply.ends_with("\n") { return reply }
  close(student)
  none
}

// For each command, a student waits for the reply as long as one of `patiences`.
fn Rig.run_students(self, patiences: [Duration]) -> List<Call<Command, Text>> {
  timing = Timing { gaps: [0s, 0s, 1ms, 150ms] }
  concurrency_check.merge(tasks.map_index(4, student => {
    List.filled_by(5, _ => {
      concurrency_check.call_or_unknown(@any_command(), timing, command => {
        @ask("student-{student}", command, sim.one_of(patiences))
      })
    })
  }))
}

// Returns the first call that no serial order explains.
fn Rig.find_violation(self, calls: [Call<Command, Text>]) -> Call<Command, Text>? {
  concurrency_check.find_violation(@parked, calls, (positions, call) => {
    due = @reply(edit positions, call.request)
    call.result is some(reply) and reply == due
  })
}

test "every student gets a reply, and the replies fit a serial order" with scenarios {
  rig = each(plain, lit)
  with_bench_file(rig.file, () => {
    calls = simulate(only: [], () => rig.run_students([5s]))
    expect calls.all(call => call.result is not none)
    expect rig.find_violation(calls) is none
  })
}

test "the replies still fit a serial order when students hang up without waiting" with scenarios {
  rig = each(plain, lit)
  with_bench_file(rig.file, () => {
    calls = simulate(only: [], () => rig.run_students([0s, 5s, 5s, 5s]))
    expect rig.find_violation(calls) is none
  })
}

// The students may all be late, so the instructor's own command makes sure that a session has
// begun. Its reply takes 100 ms.
fn Rig.ask_then_stop_server(self) -> Call<Command, Text> {
  call = concurrency_check.call_or_unknown(@any_command(), Timing {}, command => {
    @ask("instructor", command)
  })

  wait(sim.one_of([50ms, 100ms, 200ms]))
  send_sigterm()
  call
}

test "the replies still fit a serial order when the server is stopped mid-session" with scenarios {
  rig = each(plain, lit)
  with_bench_file(rig.file, () => {
    since = checkpoint()
    (students, instructor) = simulate(
      only: [],
      () => tasks.all(() => rig.run_students([5s]), () => rig.ask_then_stop_server()),
    )
    calls = concurrency_check.merge([students, [instructor]])
    expect since.exit_codes() == [0]
    expect calls.any(call => call.result is not none) and calls.any(call => call.result is none)
    expect rig.find_violation(calls) is none
  })
}

test "commands that are sent without waiting get their replies in order, wherever the text is split"
    with scenarios {
  rig = each(plain, lit)
  with_bench_file(rig.file, () => simulate(only: [], () => {
    commands = List.filled_by(12, _ => rig.any_command())
    var positions = rig.parked, due = ""
    for command in commands { due.add(rig.reply(edit positions, command)) }

    text = commands.map(command => rig.line(command)).join("")
    split = Sim.below(text.size)
    first = write_bytes("student", text[..split], 1s).bytes()
    expect first + write_bytes("student", text[split..], 1s).bytes() == due
  }))
}

// Carries out a command on the model, and returns the line that the log is due, if any.
fn Rig.log_line(self, edit positions: List<Int>, command: Command) -> Text? {
  reply = @reply(edit positions, command)
  words = reply.words().list()
  cause = match words {
    ["refused", "blocked-by", blocker, ..] => "blocked_by=\"{blocker}\""
    ["refused", "outside-travel", ..] => "outside_travel=0..{@rail_end}"
    ["refused", "no-real-image", ..] => {
      reason = if words.has("virtual") { "virtual" } else { "infinity" }
      return "info: focus refused no_real_image={reason}"
    }
    else => return none
  }

  match command {
    :move(carriage, target) =>
      "info: move refused lens=\"{@names[carriage]}\" target_um={target} {cause}"
    :park_one(carriage) =>
      "info: park refused lens=\"{@names[carriage]}\" target_um={@parked[carriage]} {cause}"
    else => "info: focus refused target_um={words[words.size - 4]} {cause}"
  }
}

test "the log has each refused move, park or focus with its cause, and nothing else"
    with scenarios {
  rig = each(plain, lit)
  with_bench_file(rig.file, () => simulate(only: [], () => {
    since = checkpoint()
    var positions = rig.parked, due = List<Text>()
    for _ in 0..12 {
      command = rig.any_command()
      expect rig.ask("student", command) is not none
      if rig.log_line(edit positions, command) is some(line) { due.push(line) }
    }

    expect since.log_lines() == due
  }))
}

test "wherever a file is cut short, each line that it began gets a reply, and only whole ones count"
    with scenarios {
  rig = each(plain, lit)
  with_bench_file(rig.file, () => simulate(only: [], () => {
    since = checkpoint()
    var positions = rig.parked, text = "", due = "", logged = List<Text>()
    for _ in 0..Sim.below(5) {
      command = rig.any_command()
      text.add(rig.any_spelling(command))
      var before = copy positions
      if rig.log_line(edit before, command) is some(line) { logged.push(line) }
      due.add(rig.reply(edit positions, command))
    }

    // A cut in the blanks before this command loses nothing.
    last = rig.any_spelling(rig.any_command())
    rest = last[..Sim.below(last.size)]
    if rest.bytes.any(byte => byte.is_letter()) { due.add("error unfinished-line\n") }

    expect send_file(text + rest) == due
    expect since.log_lines() == logged
    expect rig.ask("instructor", :layout) == rig.reply(edit positions, :layout)
  }))
}

test "of two students who race for the same place, exactly one gets it" with scenarios {
  with_bench_file(plain.file, () => {
    replies = simulate(
      only: [],
      () => tasks.map_index(2, i => plain.ask("student-{i}", :move(i, 30)) else ""),
    )
    a_won = "a=30 b=50 c=90 | image 82\n"
    b_won = "a=10 b=30 c=90 | image 81\n"
    expect replies == ["ok | {a_won}", "refused blocked-by a | {a_won}"]
      or replies == ["refused blocked-by b | {b_won}", "ok | {b_won}"]
  })
}

test "of a student who parks a lens and one who moves into its place, exactly one gets there"
    with scenarios {
  commands = [Command.park_one(1), Command.move(0, 50)]
  with_bench_file(plain.file, () => {
    expect plain.ask("instructor", :move(1, 70)) is not none
    replies = simulate(
      only: [],
      () => tasks.map_index(2, i => plain.ask("student-{i}", commands[i]) else ""),
    )
    b_won = "a=10 b=50 c=90 | image {plain.image([10, 50, 90])}\n"
    a_won = "a=50 b=70 c=90 | image {plain.image([50, 70, 90])}\n"
    expect replies == ["ok | {b_won}", "refused blocked-by b | {b_won}"]
      or replies == ["refused blocked-by a | {a_won}", "ok | {a_won}"]
  })
}

// Random commands seldom leave a carriage with its way back blocked.
test "with the carriages bunched at either end, each parks or is refused as the model says"
    with scenarios {
  (rig, is_low_end) = (each(plain, lit), each(true, false))
  count = rig.names.size
  var commands = List.filled_by(count, i => {
    if is_low_end {
      Command.move(i, 12 * i)
    } else {
      Command.move(count - 1 - i, rig.rail_end - 12 * i)
    }
  })

  commands.push(:park_one(each(0..count)))
  with_bench_file(rig.file, () => {
    since = checkpoint()
    var positions = rig.parked, due = List<Text>()
    for command in commands {
      var before = copy positions
      if rig.log_line(edit before, command) is some(line) { due.push(line) }
      expect rig.ask("student", command) == rig.reply(edit positions, command)
    }

    expect since.log_lines() == due
  })
}
