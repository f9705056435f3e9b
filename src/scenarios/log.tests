// The log as a whole. Each command's own tests have examples of its lines, and test/log.py has a
// log that's read late or never.
import server/scenarios { checkpoint }
import ./lab { with_bench_file }
import ./model { lit, plain }

test "the log has each refused move, park or focus with its cause, and nothing else"
    with scenarios {
  rig = each(plain, lit)
  with_bench_file(rig.file, () => simulate(only: [], () => {
    since = checkpoint()
    var positions = rig.parked, due = List<Text>()
    for _ in 0..12 {
      command = rig.any_command()
      expect rig.ask("student", command) is not none
      if rig.log_line(edit positions, command) is some(line) { due.push(line) }
    }

    expect since.log_lines() == due
  }))
}
