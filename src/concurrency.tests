// Several students drive the real server at once, and some serial order of their commands has to
// explain every reply. The model here is written from the spec, and uses none of the server's code.
import concurrency_check { Call, Timing }
import sim
import tasks
import server/scenarios { checkpoint, close, send_sigterm, wait, write_bytes }
import ./main

const bench_file = """
  \{"travel_min_um": 0, "travel_max_um": 100, "clearance_um": 4, "lenses": [
    \{"name": "a", "focal_length_um": 20, "width_um": 4, "park_um": 10},
    \{"name": "b", "focal_length_um": 10, "width_um": 8, "park_um": 50},
    \{"name": "c", "focal_length_um": -10, "width_um": 2, "park_um": 90}
  ]}
  """

const names: List<Text> = ["a", "b", "c"]
const focal_lengths = [20, 10, -10]
const half_widths = [2, 4, 1]
const clearance = 4
const parked = [10, 50, 90]

type Command = layout | park | move(lens: Int, target: Int)

fn Command.line(self) -> Text {
  match self {
    :layout => "layout\n"
    :park => "park\n"
    :move(lens, target) => "move {names[lens]} {target}\n"
  }
}

// Carries out a command on the model, and returns the reply that's due.
fn model_reply(edit positions: [Int; 3], command: Command) -> Text {
  var status = "ok"
  match command {
    :layout => {}
    :park => positions = parked
    :move(lens, target) => status = model_move(edit positions, lens, target)
  }

  "{status} | a={positions[0]} b={positions[1]} c={positions[2]} | image {model_image(positions)}\n"
}

// Slides the carriage a micrometre at a time, and gives up if it meets any other.
fn model_move(edit positions: [Int; 3], lens: Int, target: Int) -> Text {
  var at = positions[lens]
  while at != target {
    at += (target - at).sign()
    for other in 0..3 {
      gap = (at - positions[other]).abs() - half_widths[lens] - half_widths[other]
      if other != lens and gap <= clearance { return "refused blocked-by {names[other]}" }
    }
  }

  if target < 0 or target > 100 { return "refused outside-travel 0 100" }
  positions[lens] = target
  "ok"
}

// Follows the light's vergence, `top / bottom`, which each lens raises by its power.
fn model_image(positions: [Int; 3]) -> Text {
  var top = 0, bottom = 1
  for lens in 0..3 {
    if lens > 0 { bottom -= (positions[lens] - positions[lens - 1]) * top }
    top = top * focal_lengths[lens] + bottom
    bottom *= focal_lengths[lens]
  }

  if top == 0 { return "infinity" }
  image = (positions[2] * top + bottom).mul_div(top.sign(), top.abs(), :half_even)
  "{image else panic("the model's numbers are small")}"
}

// Targets are multiples of 10, so that they often tie with the clearance or make the train afocal.
fn any_command() -> Command {
  match Sim.below(8) {
    0 => :layout
    1 => :park
    else => :move(Sim.below(3), 10 * Sim.below(13) - 10)
  }
}

// Returns none if no whole reply came, since the command may still have been carried out.
fn ask(student: Str, command: Command, patience: Duration = 5s) -> Text? {
  reply = write_bytes(student, command.line(), patience).bytes().utf8_lossy()
  if reply.ends_with("\n") { return reply }
  close(student)
  none
}

// For each command, a student waits for the reply as long as one of `patiences`.
fn run_students(patiences: [Duration]) -> List<Call<Command, Text>> {
  timing = Timing { gaps: [0s, 0s, 1ms, 150ms] }
  concurrency_check.merge(tasks.map_index(4, student => {
    List.filled_by(5, _ => {
      concurrency_check.call_or_unknown(any_command(), timing, command => {
        ask("student-{student}", command, sim.one_of(patiences))
      })
    })
  }))
}

fn fits(edit positions: [Int; 3], call: Call<Command, Text>) -> Bool {
  due = model_reply(edit positions, call.request)
  call.result is some(reply) and reply == due
}

fn with_server(scenario: fn()) {
  scenarios.run(
    main.main,
    settings: ["--listen", "127.0.0.1:8090", "--bench", "bench.json"],
    files: [("bench.json", bench_file)],
    scenario,
  )
}

test "every student gets a reply, and the replies fit a serial order" with scenarios {
  with_server(() => {
    calls = simulate(only: [], () => run_students([5s]))
    expect calls.all(call => call.result is not none)
    expect concurrency_check.find_violation(parked, calls, fits) is none
  })
}

test "the replies still fit a serial order when students hang up without waiting" with scenarios {
  with_server(() => {
    calls = simulate(only: [], () => run_students([0s, 5s, 5s, 5s]))
    expect concurrency_check.find_violation(parked, calls, fits) is none
  })
}

// The students may all be late, so the instructor's own command makes sure that a session has
// begun. Its reply takes 100 ms.
fn ask_then_stop_server() -> Call<Command, Text> {
  call = concurrency_check.call_or_unknown(any_command(), Timing {}, command => {
    ask("instructor", command)
  })

  wait(sim.one_of([50ms, 100ms, 200ms]))
  send_sigterm()
  call
}

test "the replies still fit a serial order when the server is stopped mid-session" with scenarios {
  with_server(() => {
    since = checkpoint()
    (students, instructor) =
      simulate(only: [], () => tasks.all(() => run_students([5s]), ask_then_stop_server))
    calls = concurrency_check.merge([students, [instructor]])
    expect since.exit_codes() == [0]
    expect calls.any(call => call.result is not none) and calls.any(call => call.result is none)
    expect concurrency_check.find_violation(parked, calls, fits) is none
  })
}

test "commands that are sent without waiting get their replies in order, wherever the text is split"
    with scenarios {
  with_server(() => simulate(only: [], () => {
    commands = List.filled_by(12, _ => any_command())
    var positions = parked, due = ""
    for command in commands { due.add(model_reply(edit positions, command)) }

    text = commands.map(command => command.line()).join("")
    split = Sim.below(text.size)
    first = write_bytes("student", text[..split], 1s).bytes()
    expect first + write_bytes("student", text[split..], 1s).bytes() == due
  }))
}

// Carries out a command on the model, and returns the line that the log is due, if any.
fn model_log_line(edit positions: [Int; 3], command: Command) -> Text? {
  reply = model_reply(edit positions, command)
  :move(lens, target) = command else return none
  cause = match reply.words().list() {
    ["refused", "blocked-by", blocker, ..] => "blocked_by=\"{blocker}\""
    ["refused", "outside-travel", ..] => "outside_travel=0..100"
    else => return none
  }

  "info: move refused lens=\"{names[lens]}\" target_um={target} {cause}"
}

test "the log has each refused move with its blocking lens, and nothing else" with scenarios {
  with_server(() => simulate(only: [], () => {
    since = checkpoint()
    var positions = parked, due = List<Text>()
    for _ in 0..12 {
      command = any_command()
      expect ask("student", command) is not none
      if model_log_line(edit positions, command) is some(line) { due.push(line) }
    }

    expect since.log_lines() == due
  }))
}

test "of two students who race for the same place, exactly one gets it" with scenarios {
  with_server(() => {
    replies =
      simulate(only: [], () => tasks.map_index(2, i => ask("student-{i}", :move(i, 30)) else ""))
    a_won = "a=30 b=50 c=90 | image 82\n"
    b_won = "a=10 b=30 c=90 | image 81\n"
    expect replies == ["ok | {a_won}", "refused blocked-by a | {a_won}"]
      or replies == ["refused blocked-by b | {b_won}", "ok | {b_won}"]
  })
}
