// The log as a whole. Each command's own tests have examples of its lines, and test/log.py has a
// log that's read late or never.
import server/scenarios { checkpoint }
import ./lab { with_bench_file }
import ./model { lit, plain }

test "the log has each refused move, park or focus with its cause, and nothing else"
    with scenarios {
  rig = each(plain, lit)
  with_bench_file(rig.file(), () => simulate(only: [], () => {
    since = checkpoint()
    commands = List.filled_by(12, _ => rig.any_command())
    for command in commands { expect rig.ask("student", command) is not none }
    expect since.log_lines() == rig.due(commands).log
  }))
}
