// A slow model of the server, and random commands to compare the two on. It's written from the
// spec, and has to use none of the server's code, or one slip would change both.
import sim
import server/scenarios { close, write_bytes }

// A bench with three lenses, on a rail that starts at 0. If it's lit, it has an object and a
// screen.
pub data Rig {
  file: Text,
  is_lit: Bool,
  rail_end: Int,
  names: List<Text>,
  focal_lengths: [Int; 3],
  half_widths: List<Int>,
  parked: List<Int>,
}

pub const plain = Rig {
  file: """
    \{"travel_min_um": 0, "travel_max_um": 100, "clearance_um": 4, "lenses": [
      \{"name": "a", "focal_length_um": 20, "width_um": 4, "park_um": 10},
      \{"name": "b", "focal_length_um": 10, "width_um": 8, "park_um": 50},
      \{"name": "c", "focal_length_um": -10, "width_um": 2, "park_um": 90}
    ]}
    """,
  is_lit: false,
  rail_end: 100,
  names: ["a", "b", "c"],
  focal_lengths: [20, 10, -10],
  half_widths: [2, 4, 1],
  parked: [10, 50, 90],
}

pub const lit = Rig {
  file: """
    \{"travel_min_um": 0, "travel_max_um": 200, "clearance_um": 4,
      "object": \{"width_um": 2, "park_um": 10}, "screen": \{"width_um": 6, "park_um": 190},
      "lenses": [
        \{"name": "a", "focal_length_um": 20, "width_um": 4, "park_um": 40},
        \{"name": "b", "focal_length_um": -20, "width_um": 8, "park_um": 70},
        \{"name": "c", "focal_length_um": 30, "width_um": 2, "park_um": 110}
      ]}
    """,
  is_lit: true,
  rail_end: 200,
  names: ["object", "a", "b", "c", "screen"],
  focal_lengths: [20, -20, 30],
  half_widths: [1, 2, 4, 1, 3],
  parked: [10, 40, 70, 110, 190],
}

const clearance = 4

pub type Command =
  | layout
  | park
  | park_one(carriage: Int)
  | focus
  | move(carriage: Int, target: Int)

pub fn Rig.line(self, command: Command) -> Text {
  match command {
    :layout => "layout\n"
    :park => "park\n"
    :park_one(carriage) => "park {@names[carriage]}\n"
    :focus => "focus\n"
    :move(carriage, target) => "move {@names[carriage]} {target}\n"
  }
}

// Carries out a command on the model, and returns the reply that's due.
pub fn Rig.reply(self, edit positions: List<Int>, command: Command) -> Text {
  var status = "ok"
  match command {
    :layout => {}
    :park => positions = @parked
    :park_one(carriage) => status = @move(edit positions, carriage, @parked[carriage])
    :focus => status = @focus(edit positions)
    :move(carriage, target) => status = @move(edit positions, carriage, target)
  }

  layout = List.filled_by(positions.size, i => "{@names[i]}={positions[i]}").join(" ")
  if not @is_lit { return "{status} | {layout} | image {@image(positions)}\n" }
  images = "image {@image(positions[1..4])} | object-image {@object_image(positions)}"
  "{status} | {layout} | {images}\n"
}

// Carries out a command on the model, and returns the line that the log is due, if any.
pub fn Rig.log_line(self, edit positions: List<Int>, command: Command) -> Text? {
  reply = @reply(edit positions, command)
  words = reply.words().list()
  cause = match words {
    ["refused", "blocked-by", blocker, ..] => "blocked_by=\"{blocker}\""
    ["refused", "outside-travel", ..] => "outside_travel=0..{@rail_end}"
    ["refused", "no-real-image", ..] => {
      reason = if words.has("virtual") { "virtual" } else { "infinity" }
      return "info: focus refused no_real_image={reason}"
    }
    else => return none
  }

  match command {
    :move(carriage, target) =>
      "info: move refused lens=\"{@names[carriage]}\" target_um={target} {cause}"
    :park_one(carriage) =>
      "info: park refused lens=\"{@names[carriage]}\" target_um={@parked[carriage]} {cause}"
    else => "info: focus refused target_um={words[words.size - 4]} {cause}"
  }
}

// Slides the carriage a micrometre at a time, and gives up if it meets any other.
fn Rig.move(self, edit positions: List<Int>, carriage: Int, target: Int) -> Text {
  var at = positions[carriage]
  while at != target {
    at += (target - at).sign()
    for other, other_at in positions {
      gap = (at - other_at).abs() - @half_widths[carriage] - @half_widths[other]
      if other != carriage and gap <= clearance { return "refused blocked-by {@names[other]}" }
    }
  }

  if target < 0 or target > @rail_end { return "refused outside-travel 0 {@rail_end}" }
  positions[carriage] = target
  "ok"
}

// Does what a student would: reads the image's position from a reply, and moves the screen there.
fn Rig.focus(self, edit positions: List<Int>) -> Text {
  if not @is_lit { return "error no-screen" }
  image = @object_image(positions)
  [target, "real", ..] = image.words().list() else return "refused no-real-image"
  @move(edit positions, 4, target.to_int() else panic("the model's numbers are small"))
}

// Follows the light's vergence, `top / bottom`, which each lens raises by its power.
pub fn Rig.image(self, lenses: [Int]) -> Text {
  var top = 0, bottom = 1
  for lens in 0..3 {
    if lens > 0 { bottom -= (lenses[lens] - lenses[lens - 1]) * top }
    top = top * @focal_lengths[lens] + bottom
    bottom *= @focal_lengths[lens]
  }

  if top == 0 { "infinity" } else { "{rounded(lenses[2] * top + bottom, top)}" }
}

// Draws two rays from the object's tip to the last lens, and finds where they meet again. Each is a
// height and a slope, in units so small that nothing is rounded.
fn Rig.object_image(self, positions: [Int]) -> Text {
  tip = @focal_lengths[0] * @focal_lengths[1] * @focal_lengths[2]
  var rays = [(tip, 0), (tip, tip)]
  for edit ray in rays {
    for lens in 0..3 {
      ray.0 += (positions[lens + 1] - positions[lens]) * ray.1
      ray.1 -= ray.0 / @focal_lengths[lens]
    }
  }

  // They meet at `apart / closing` past the last lens.
  (apart, closing) = (rays[1].0 - rays[0].0, rays[0].1 - rays[1].1)
  if closing == 0 { return "infinity" }
  height = rays[0].0 * closing + rays[0].1 * apart  // times closing
  kind = if apart * closing >= 0 { "real" } else { "virtual" }
  way_up = if height.sign() == (tip * closing).sign() { "upright" } else { "inverted" }
  size = rounded(1000 * height, tip * closing).abs()
  position = rounded(positions[3] * closing + apart, closing)
  "{position} {kind} {way_up} {size / 1000}.{(size % 1000).zero_pad(3)}"
}

fn rounded(top: Int, bottom: Int) -> Int {
  top.mul_div(bottom.sign(), bottom.abs(), :half_even) else panic("the model's numbers are small")
}

// Targets are multiples of 10, so that they often tie with the clearance or make the train afocal.
pub fn Rig.any_command(self) -> Command {
  match Sim.below(if @is_lit { 13 } else { 11 }) {
    0 => :layout
    1 => :park
    2..=7 => :move(Sim.below(@names.size), 10 * Sim.below(@rail_end / 10 + 3) - 10)
    8 | 9 => :park_one(Sim.below(@names.size))
    else => :focus
  }
}

// Returns the command's line with blanks around it, or with CR LF.
pub fn Rig.any_spelling(self, command: Command) -> Text {
  (before, after) = (sim.one_of(["", "", " \t", "\r\n\n"]), sim.one_of(["\n", "\r\n", "  \n"]))
  "{before}{@line(command).trim()}{after}"
}

// Returns none if no whole reply came, since the command may still have been carried out.
pub fn Rig.ask(self, student: Str, command: Command, patience: Duration = 5s) -> Text? {
  reply = write_bytes(student, @line(command), patience).bytes().utf8_lossy()
  if reply.ends_with("\n") { return reply }
  close(student)
  none
}
