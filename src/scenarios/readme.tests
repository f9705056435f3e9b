// Every transcript in README.md is read from that file, and played against the server.
import server/scenarios
import ./benches { imaging_bench_file, sample_bench_file }
import ./lab { expect_session, with_bench_file }

const readme: Str = embed "../../README.md"

// The transcripts under one heading, which carry on from each other.
data Session { section: Text, transcript: Text }

// A transcript is any paragraph that has a line beginning with >.
fn readme_sessions() -> List<Session> {
  readme.split_text("\n#").filter_map(section => {
    lines = section.split_text("\n\n")
      .map(paragraph => paragraph.trim().lines().map(line => line.trim()))
      .filter(paragraph => paragraph.any(line => line.starts_with(">")))
      .join([])
    if lines.is_empty() { none } else { Session { section, transcript: lines.join("\n") } }
  })
}

// A section says which sample it's about by naming that file, and not the other.
fn Session.bench_file(self) -> Str {
  is_imaging = @section.contains("imaging.json")
  expect is_imaging != @section.contains("bench.json")
  if is_imaging { imaging_bench_file } else { sample_bench_file }
}

test "a new server gives the replies that each section of README.md shows" with scenarios {
  sessions = readme_sessions()
  session = sessions[each(0..sessions.size)]
  with_bench_file(session.bench_file(), () => expect_session(session.transcript))
}

test "both sample benches have transcripts, and no reply in README.md is left out of one" {
  sessions = readme_sessions()
  for file in [sample_bench_file, imaging_bench_file] {
    expect sessions.any(session => session.bench_file() == file)
  }

  expect sessions.sum(session => session.transcript.count(" | image ")) == readme.count(" | image ")
}
