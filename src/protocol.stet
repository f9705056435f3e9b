// The text of requests and replies, which README.md describes.
import ./bench { Bench }
import ./optics
import ./owner { Answer, Request }

// Returns none if the line isn't a command.
pub fn parse_request(line: [u8]) -> Request? {
  match (try line.utf8()).words().list() {
    ["layout"] => :layout
    ["park"] => :park
    ["move", lens, target] => :move(lens, try target.to_int())
    else => none
  }
}

pub fn format_reply(answer: Answer) -> Text {
  "{format_outcome(answer)} | {format_positions(answer.bench)} | {format_image(answer.bench)}"
}

fn format_outcome(answer: Answer) -> Text {
  setup = answer.bench.setup
  match answer.outcome {
    :done => "ok"
    :refused(:blocked_by(blocker)) => "refused blocked-by {setup.lenses[blocker].name}"
    :refused(:outside_travel) =>
      "refused outside-travel {setup.travel_min_um} {setup.travel_max_um}"
    :unknown_lens => "error unknown-lens"
  }
}

fn format_positions(bench: Bench) -> Text {
  lenses = bench.setup.lenses
  List.filled_by(lenses.size, i => "{lenses[i].name}={bench.positions[i]}").join(" ")
}

fn format_image(bench: Bench) -> Text {
  match optics.image_plane(bench.train()) {
    :at(position) => "image {position}"
    :infinity => "image infinity"
  }
}
