// A slow model of the server, and random commands to compare the two on. It's written from the
// spec, and has to use none of the server's code, or one slip would change both.
import sim
import server/scenarios { close, write_bytes }

// A bench with three lenses, on a rail that starts at 0. If it's lit, it has an object and a
// screen.
pub data Rig {
  is_lit: Bool,
  rail_end: Int,
  names: List<Text>,
  focal_lengths: [Int; 3],
  half_widths: List<Int>,
  parked: List<Int>,
}

pub const plain = Rig {
  is_lit: false,
  rail_end: 100,
  names: ["a", "b", "c"],
  focal_lengths: [20, 10, -10],
  half_widths: [2, 4, 1],
  parked: [10, 50, 90],
}

pub const lit = Rig {
  is_lit: true,
  rail_end: 200,
  names: ["object", "a", "b", "c", "screen"],
  focal_lengths: [20, -20, 30],
  half_widths: [1, 2, 4, 1, 3],
  parked: [10, 40, 70, 110, 190],
}

const clearance = 4

// Returns the bench file that describes this rig to the server.
pub fn Rig.file(self) -> Text {
  carriages = List.filled_by(@names.size, i => {
    "\"width_um\": {2 * @half_widths[i]}, \"park_um\": {@parked[i]}"
  })

  lenses = List.filled_by(3, lens => {
    i = if @is_lit { lens + 1 } else { lens }
    "\{\"name\": \"{@names[i]}\", \"focal_length_um\": {@focal_lengths[lens]}, {carriages[i]}}"
  })

  var fields = "\"travel_min_um\": 0, \"travel_max_um\": {@rail_end}, \"clearance_um\": {clearance}"
  if @is_lit {
    fields.add(", \"object\": \{{carriages[0]}}, \"screen\": \{{carriages[4]}}")
  }

  "\{{fields}, \"lenses\": [{lenses.join(", ")}]}"
}

pub type Command =
  | layout
  | park
  | park_one(carriage: Int)
  | focus
  | move(carriage: Int, target: Int)

pub type Outcome =
  | ok
  | blocked(target: Int, blocker: Int)
  | off_rail(target: Int)
  | no_real_image(reason: Text)
  | no_screen

// What a run of commands is due, starting from the parked bench. `layout` is the reply to a
// `layout` that follows them.
pub data Due { replies: List<Text>, log: List<Text>, layout: Text }

pub fn Rig.due(self, commands: [Command]) -> Due {
  var positions = @parked, replies = List<Text>(), log = List<Text>()
  for command in commands {
    outcome = @carry_out(edit positions, command)
    replies.push(@reply(outcome, positions))
    if @log_line(command, outcome) is some(line) { log.push(line) }
  }

  Due { replies, log, layout: @reply(:ok, positions) }
}

pub fn Rig.carry_out(self, edit positions: List<Int>, command: Command) -> Outcome {
  match command {
    :layout => :ok
    :park => {
      positions = @parked
      :ok
    }
    :park_one(carriage) => @move(edit positions, carriage, @parked[carriage])
    :focus => @focus(edit positions)
    :move(carriage, target) => @move(edit positions, carriage, target)
  }
}

// Slides the carriage a micrometre at a time, and gives up if it meets any other.
fn Rig.move(self, edit positions: List<Int>, carriage: Int, target: Int) -> Outcome {
  var at = positions[carriage]
  while at != target {
    at += (target - at).sign()
    for other, other_at in positions {
      gap = (at - other_at).abs() - @half_widths[carriage] - @half_widths[other]
      if other != carriage and gap <= clearance { return :blocked(target, other) }
    }
  }

  if target < 0 or target > @rail_end { return :off_rail(target) }
  positions[carriage] = target
  :ok
}

fn Rig.focus(self, edit positions: List<Int>) -> Outcome {
  if not @is_lit { return :no_screen }
  image = @object_image(positions) else return :no_real_image("infinity")
  if image.is_real { @move(edit positions, 4, image.position) } else { :no_real_image("virtual") }
}

// `positions` are those from just after the command.
pub fn Rig.reply(self, outcome: Outcome, positions: [Int]) -> Text {
  status = match outcome {
    :ok => "ok"
    :blocked(_, blocker) => "refused blocked-by {@names[blocker]}"
    :off_rail(_) => "refused outside-travel 0 {@rail_end}"
    :no_real_image(_) => "refused no-real-image"
    :no_screen => "error no-screen"
  }

  layout = List.filled_by(positions.size, i => "{@names[i]}={positions[i]}").join(" ")
  if not @is_lit { return "{status} | {layout} | image {@image(positions)}\n" }
  object_image = @object_image(positions)?.words() else "infinity"
  "{status} | {layout} | image {@image(positions[1..4])} | object-image {object_image}\n"
}

// Returns none if the log is due no line.
fn Rig.log_line(self, command: Command, outcome: Outcome) -> Text? {
  cause = match outcome {
    :ok | :no_screen => return none
    :blocked(target, blocker) => "target_um={target} blocked_by=\"{@names[blocker]}\""
    :off_rail(target) => "target_um={target} outside_travel=0..{@rail_end}"
    :no_real_image(reason) => "no_real_image={reason}"
  }

  match command {
    :layout | :park => panic("these are never refused")
    :move(carriage, _) => "info: move refused lens=\"{@names[carriage]}\" {cause}"
    :park_one(carriage) => "info: park refused lens=\"{@names[carriage]}\" {cause}"
    :focus => "info: focus refused {cause}"
  }
}

// Follows the light's vergence, `top / bottom`, which each lens raises by its power.
pub fn Rig.image(self, lenses: [Int]) -> Text {
  var top = 0, bottom = 1
  for lens in 0..3 {
    if lens > 0 { bottom -= (lenses[lens] - lenses[lens - 1]) * top }
    top = top * @focal_lengths[lens] + bottom
    bottom *= @focal_lengths[lens]
  }

  if top == 0 { "infinity" } else { "{rounded(lenses[2] * top + bottom, top)}" }
}

data ObjectImage { position: Int, is_real: Bool, is_upright: Bool, thousandths: Int }

fn ObjectImage.words(self) -> Text {
  kind = if @is_real { "real" } else { "virtual" }
  way_up = if @is_upright { "upright" } else { "inverted" }
  "{@position} {kind} {way_up} {@thousandths / 1000}.{(@thousandths % 1000).zero_pad(3)}"
}

// Draws two rays from the object's tip to the last lens, and finds where they meet again, or
// returns none if they're parallel. Each is a height and a slope, in units so small that nothing is
// rounded.
fn Rig.object_image(self, positions: [Int]) -> ObjectImage? {
  tip = @focal_lengths[0] * @focal_lengths[1] * @focal_lengths[2]
  var rays = [(tip, 0), (tip, tip)]
  for edit ray in rays {
    for lens in 0..3 {
      ray.0 += (positions[lens + 1] - positions[lens]) * ray.1
      ray.1 -= ray.0 / @focal_lengths[lens]
    }
  }

  // They meet at `apart / closing` past the last lens.
  (apart, closing) = (rays[1].0 - rays[0].0, rays[0].1 - rays[1].1)
  if closing == 0 { return none }
  height = rays[0].0 * closing + rays[0].1 * apart  // times closing
  ObjectImage {
    position: rounded(positions[3] * closing + apart, closing),
    is_real: apart * closing >= 0,
    is_upright: height.sign() == (tip * closing).sign(),
    thousandths: rounded(1000 * height, tip * closing).abs(),
  }
}

fn rounded(top: Int, bottom: Int) -> Int {
  top.mul_div(bottom.sign(), bottom.abs(), :half_even) else panic("the model's numbers are small")
}

// Targets are multiples of 10, so that they often tie with the clearance or make the train afocal.
pub fn Rig.any_command(self) -> Command {
  match Sim.below(if @is_lit { 13 } else { 11 }) {
    0 => :layout
    1 => :park
    2..=7 => :move(Sim.below(@names.size), 10 * Sim.below(@rail_end / 10 + 3) - 10)
    8 | 9 => :park_one(Sim.below(@names.size))
    else => :focus
  }
}

pub fn Rig.line(self, command: Command) -> Text {
  match command {
    :layout => "layout\n"
    :park => "park\n"
    :park_one(carriage) => "park {@names[carriage]}\n"
    :focus => "focus\n"
    :move(carriage, target) => "move {@names[carriage]} {target}\n"
  }
}

// Returns the command's line with blanks around it, or with CR LF.
pub fn Rig.any_spelling(self, command: Command) -> Text {
  (before, after) = (sim.one_of(["", "", " \t", "\r\n\n"]), sim.one_of(["\n", "\r\n", "  \n"]))
  "{before}{@line(command).trim()}{after}"
}

// Returns none if no whole reply came, since the command may still have been carried out.
pub fn Rig.ask(self, student: Str, command: Command, patience: Duration = 5s) -> Text? {
  reply = write_bytes(student, @line(command), patience).bytes().utf8_lossy()
  if reply.ends_with("\n") { return reply }
  close(student)
  none
}
