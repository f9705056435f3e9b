// The text of requests and replies, which README.md describes.
import big { Integer }
import ./bench { Bench }
import ./optics { Image }
import ./owner { Answer, Request }

// Returns none if the line isn't a command.
pub fn parse_request(line: [u8]) -> Request? {
  claim never panics
  claim match result {
    some(request) => is_line_for(request, line)
    none => every request: Request { not is_line_for(request, line) }
  }

  match (try line.utf8()).words().list() {
    ["layout"] => :layout
    ["park"] => :park
    ["park", name] => :park_one(name)
    ["focus"] => :focus
    ["move", name, target] => :move(name, try target.to_int())
    else => none
  }
}

// Whether `line` is a way to write `request`.
pub spec fn is_line_for(request: Request, line: [u8]) -> Bool {
  words = line.word_list()
  is_utf8(line) and match request {
    :layout => words.size == 1 and words[0] == "layout"
    :park => words.size == 1 and words[0] == "park"
    :park_one(name) => words.size == 2 and words[0] == "park" and words[1] == name
    :focus => words.size == 1 and words[0] == "focus"
    :move(name, target) =>
      words.size == 3 and words[0] == "move" and words[1] == name and parsed_int(words[2]) == target
  }
}

pub fn format_reply(answer: Answer) -> Text {
  claim never panics except ["deep recursion"]  // That is in dividing and printing a big number.
  claim is_reply_for(answer, result)
  claim not result.has('\n')  // A second line would be taken for the reply to the next command.

  bench = answer.bench
  (image, object_part) = (format_image(bench), format_object_part(bench))
  reply = "{format_outcome(answer)} | {format_positions(bench)} | image {image}{object_part}"

  // This is where `is_reply_for` finds the image plane's end.
  spec end = reply.size - object_part.size
  prove reply.bytes[end - image.size..end] == image and reply.bytes[end..] == object_part

  reply
}

fn format_outcome(answer: Answer) -> Text {
  claim result == outcome_words(answer)
  claim not result.has('\n')

  setup = answer.bench.setup
  match answer.outcome {
    :done => "ok"
    :refused(:blocked_by(blocker), _) => "refused blocked-by {setup.carriage(blocker).name}"
    :refused(:outside_travel, _) =>
      "refused outside-travel {setup.travel_min_um} {setup.travel_max_um}"
    :no_real_image(_) => "refused no-real-image"
    :unknown_carriage => "error unknown-lens"
    :no_screen => "error no-screen"
  }
}

fn format_positions(bench: Bench) -> Text {
  claim result == position_words(bench).join(" ")
  claim not result.has('\n')

  positions = bench.positions
  List.filled_by(positions.size, i => "{bench.setup.carriage(i).name}={positions[i]}").join(" ")
}

fn format_image(bench: Bench) -> Text {
  claim is_image_word(bench, result)
  claim not result.has('\n')

  match optics.image_plane(bench.train()) {
    :at(position) => "{position}"
    :infinity => "infinity"
  }
}

fn format_object_part(bench: Bench) -> Text {
  claim is_object_part(bench, result)
  claim not result.has('\n')

  object = bench.object_position() else return ""
  image = optics.object_image(object, bench.train()) else return " | object-image infinity"
  " | object-image {format_object_image(image)}"
}

fn format_object_image(image: Image) -> Text {
  claim result == object_image_words(image)
  claim not result.has('\n')

  kind = if image.is_real { "real" } else { "virtual" }
  way_up = if image.is_upright { "upright" } else { "inverted" }
  size = image.thousandths.div_rem_floor(Integer.from_int(1000)) else panic("1000 isn't 0")
  decimals = size.remainder.to_int() else panic("a remainder is under 1000")
  "{image.position} {kind} {way_up} {size.quotient}.{decimals.zero_pad(3)}"
}

// Whether `reply` gives the answer's outcome, the position of each carriage on the answer's bench,
// and the images for those same positions.
pub spec fn is_reply_for(answer: Answer, reply: [u8]) -> Bool {
  bench = answer.bench
  start = outcome_words(answer) + " | " + position_words(bench).join(" ") + " | image "
  reply.starts_with(start) and any end in start.size..=reply.size {
    is_image_word(bench, reply[start.size..end]) and is_object_part(bench, reply[end..])
  }
}

spec fn outcome_words(answer: Answer) -> [u8] {
  setup = answer.bench.setup
  match answer.outcome {
    :done => "ok"
    :refused(:blocked_by(blocker), _) => "refused blocked-by " + setup.carriage(blocker).name
    :refused(:outside_travel, _) => "refused outside-travel "
      + signed_decimal(setup.travel_min_um)
      + " "
      + signed_decimal(setup.travel_max_um)
    :no_real_image(_) => "refused no-real-image"
    :unknown_carriage => "error unknown-lens"
    :no_screen => "error no-screen"
  }
}

spec fn position_words(bench: Bench) -> [[u8]] {
  range_list(0, bench.positions.size)
    .map(i => bench.setup.carriage(i).name + "=" + signed_decimal(bench.positions[i]))
}

spec fn is_image_word(bench: Bench, word: [u8]) -> Bool {
  if optics.is_afocal(bench.train()) {
    word == "infinity"
  } else {
    parsed_int(word) is some(position) and optics.has_image_at(bench.train(), position)
  }
}

spec fn is_object_part(bench: Bench, part: [u8]) -> Bool {
  object = bench.positions[0]
  if bench.setup.object is none {
    part.is_empty()
  } else if optics.leaves_parallel(object, bench.train()) {
    part == " | object-image infinity"
  } else {
    any image: Image {
      optics.is_object_image(object, bench.train(), image)
        and part == " | object-image " + object_image_words(image)
    }
  }
}

spec fn object_image_words(image: Image) -> [u8] {
  signed_decimal(image.position.value())
    + (if image.is_real { " real" } else { " virtual" })
    + (if image.is_upright { " upright " } else { " inverted " })
    + signed_decimal(image.thousandths.value().floor_div(1000))
    + "."
    + zero_padded(image.thousandths.value().floor_mod(1000), 3)
}
