// Several students drive the real server at once, and some serial order of their commands has to
// explain every reply.
import concurrency_check { Call, Timing }
import sim
import tasks
import server/scenarios { checkpoint, send_sigterm, wait }
import ./lab { with_bench_file }
import ./model { Command, Rig, lit, plain }

// For each command, a student waits for the reply as long as one of `patiences`.
fn Rig.run_students(self, patiences: [Duration]) -> List<Call<Command, Text>> {
  timing = Timing { gaps: [0s, 0s, 1ms, 150ms] }
  concurrency_check.merge(tasks.map_index(4, student => {
    List.filled_by(5, _ => {
      concurrency_check.call_or_unknown(@any_command(), timing, command => {
        @ask("student-{student}", command, sim.one_of(patiences))
      })
    })
  }))
}

// Returns the first call that no serial order explains.
fn Rig.find_violation(self, calls: [Call<Command, Text>]) -> Call<Command, Text>? {
  concurrency_check.find_violation(@parked, calls, (positions, call) => {
    outcome = @carry_out(edit positions, call.request)
    call.result is some(reply) and reply == @reply(outcome, positions)
  })
}

test "every student gets a reply, and the replies fit a serial order" with scenarios {
  rig = each(plain, lit)
  with_bench_file(rig.file(), () => {
    calls = simulate(only: [], () => rig.run_students([5s]))
    expect calls.all(call => call.result is not none)
    expect rig.find_violation(calls) is none
  })
}

test "the replies still fit a serial order when students hang up without waiting" with scenarios {
  rig = each(plain, lit)
  with_bench_file(rig.file(), () => {
    calls = simulate(only: [], () => rig.run_students([0s, 5s, 5s, 5s]))
    expect rig.find_violation(calls) is none
  })
}

// The students may all be late, so the instructor's own command makes sure that a session has
// begun. Its reply takes 100 ms.
fn Rig.ask_then_stop_server(self) -> Call<Command, Text> {
  call = concurrency_check.call_or_unknown(@any_command(), Timing {}, command => {
    @ask("instructor", command)
  })

  wait(sim.one_of([50ms, 100ms, 200ms]))
  send_sigterm()
  call
}

test "the replies still fit a serial order when the server is stopped mid-session" with scenarios {
  rig = each(plain, lit)
  with_bench_file(rig.file(), () => {
    since = checkpoint()
    (students, instructor) = simulate(
      only: [],
      () => tasks.all(() => rig.run_students([5s]), () => rig.ask_then_stop_server()),
    )
    calls = concurrency_check.merge([students, [instructor]])
    expect since.exit_codes() == [0]
    expect calls.any(call => call.result is not none) and calls.any(call => call.result is none)
    expect rig.find_violation(calls) is none
  })
}

test "of two students who race for the same place, exactly one gets it" with scenarios {
  with_bench_file(plain.file(), () => {
    replies = simulate(
      only: [],
      () => tasks.map_index(2, i => plain.ask("student-{i}", :move(i, 30)) else ""),
    )
    a_won = "a=30 b=50 c=90 | image 82\n"
    b_won = "a=10 b=30 c=90 | image 81\n"
    expect replies == ["ok | {a_won}", "refused blocked-by a | {a_won}"]
      or replies == ["refused blocked-by b | {b_won}", "ok | {b_won}"]
  })
}

test "of a student who parks a lens and one who moves into its place, exactly one gets there"
    with scenarios {
  commands = [Command.park_one(1), Command.move(0, 50)]
  with_bench_file(plain.file(), () => {
    expect plain.ask("instructor", :move(1, 70)) is not none
    replies = simulate(
      only: [],
      () => tasks.map_index(2, i => plain.ask("student-{i}", commands[i]) else ""),
    )
    b_won = "a=10 b=50 c=90 | image {plain.image([10, 50, 90])}\n"
    a_won = "a=50 b=70 c=90 | image {plain.image([50, 70, 90])}\n"
    expect replies == ["ok | {b_won}", "refused blocked-by b | {b_won}"]
      or replies == ["refused blocked-by a | {a_won}", "ok | {a_won}"]
  })
}
