// Where the carriages are, and the rules for moving them. No other module can change a position.
must not panic

import ./optics { ThinLens }
import ./setup { Setup }

// `positions[i]` is where `setup.carriage(i)` is.
pub type Bench { pub readonly setup: Setup, pub readonly positions: List<Int> }
  where positions.size == setup.carriage_count()
  claim is_safe(@setup, @positions)
  claim is_safe(@setup, @setup.parked_positions())
  claim has_distinct_names(@setup)

// Every carriage is within the travel limits, and no two, whether they're neighbours or not, have
// swapped places or come within the clearance.
pub spec fn is_safe(setup: Setup, positions: [Int]) -> Bool {
  positions.size == setup.carriage_count() and every upper in 0..positions.size {
    setup.travel_min_um <= positions[upper] <= setup.travel_max_um and every lower in 0..upper {
      is_clear(setup, lower, positions[lower], upper, positions[upper])
    }
  }
}

// Whether carriage `upper` begins more than the clearance past the end of carriage `lower`. The
// edges are in half micrometres.
spec fn is_clear(setup: Setup, lower: Int, lower_at: Int, upper: Int, upper_at: Int) -> Bool {
  (2 * lower_at + setup.carriage(lower).width_um) + 2 * setup.clearance_um
    < 2 * upper_at - setup.carriage(upper).width_um
}

spec fn has_distinct_names(setup: Setup) -> Bool {
  every i in 0..setup.carriage_count() {
    every earlier in 0..i { setup.carriage(earlier).name != setup.carriage(i).name }
  }
}

// Whether carriage `index`, on its way to `target`, would go through carriage `other` or come
// within the clearance of it.
spec fn Bench.would_hit(self, index: Int, target: Int, other: Int) -> Bool {
  0 <= index < @positions.size
    and 0 <= other < @positions.size
    and other != index
    and if other < index {
      not is_clear(@setup, other, @positions[other], index, target)
    } else {
      not is_clear(@setup, index, target, other, @positions[other])
    }
}

// The carriage that an error is about.
pub type Culprit = object | lens(Text) | screen

Culprit is Shown {
  fn text(self) -> LogLine {
    match self {
      :object => "the object"
      :lens(name) => "lens {name}"
      :screen => "the screen"
    }
  }
}

pub type SetupError =
  | repeated_name(Text)
  | reserved_name(Text)
  | parked_outside_travel(Culprit)
  | parked_too_close(culprit: Culprit, neighbour: Text)

pub SetupError is Shown {
  fn text(self) -> LogLine {
    match self {
      :repeated_name(name) => "more than one lens is named {name}"
      :reserved_name(name) => "a lens can't be named {name}, since the {name} has that name"
      :parked_outside_travel(culprit) => "{culprit} parks outside the travel limits"
      :parked_too_close(culprit, neighbour) => "{culprit} has to park past {neighbour}, with more than the clearance between their carriages"
    }
  }
}

// Returns a bench with every carriage parked.
pub fn Bench.new(setup: Setup) -> Bench fails SetupError {
  spec parked = setup.parked_positions()
  claim succeeds == (has_distinct_names(setup) and is_safe(setup, parked))
  claim if succeeds { result.setup == setup and result.positions == parked }

  // If there are several faults, the order of these checks decides which one is reported.
  positions = setup.parked_positions()
  for index in 0..positions.size {
    invariant every i in 0..index {
      every earlier in 0..i { setup.carriage(earlier).name != setup.carriage(i).name }
    }

    check_name(setup, index)
    check_travel(setup, index)
    check_clearance(setup, index)
  }

  Bench { setup, positions }
}

// Fails if a carriage that's lower on the rail has the same name.
fn check_name(setup: Setup, index: Int) {
  require 0 <= index < setup.carriage_count()

  name = setup.carriage(index).name
  for earlier in 0..index {
    invariant every i in 0..earlier { setup.carriage(i).name != name }

    if setup.carriage(earlier).name != name { continue }
    if setup.is_lens(index) and setup.is_lens(earlier) { fail SetupError.repeated_name(name) }
    fail SetupError.reserved_name(name)
  }
}

fn check_travel(setup: Setup, index: Int) {
  require 0 <= index < setup.carriage_count()

  if not is_within_travel(setup, setup.carriage(index).park_um) {
    fail SetupError.parked_outside_travel(culprit_at(setup, index))
  }
}

// Fails unless the carriage parks clear of the one below it.
fn check_clearance(setup: Setup, index: Int) {
  require 0 <= index < setup.carriage_count()

  if index == 0 { return }
  below = setup.carriage(index - 1)
  if not clears_next(setup, index - 1, below.park_um, setup.carriage(index).park_um) {
    fail SetupError.parked_too_close(culprit_at(setup, index), below.name)
  }
}

fn culprit_at(setup: Setup, index: Int) -> Culprit {
  require 0 <= index < setup.carriage_count()

  if setup.is_lens(index) { return :lens(setup.carriage(index).name) }
  if index == 0 { :object } else { :screen }
}

// Returns the index of the carriage with this name.
pub fn Bench.find(self, name: Str) -> Size? {
  claim match result {
    some(index) => index < @positions.size and @setup.carriage(index).name == name
    none => every index in 0..@positions.size { @setup.carriage(index).name != name }
  }

  for index in 0..@positions.size {
    if @setup.carriage(index).name == name { return index }
  }

  none
}

// Returns the lenses in the order that light meets them.
pub fn Bench.train(self) -> List<ThinLens> {
  claim result.size == @setup.lenses.size
  claim every i, lens in result {
    lens.position == @positions[@setup.first_lens() + i]
      and lens.focal_length == @setup.lenses[i].focal_length_um
  }

  List.filled_by(@setup.lenses.size, i => ThinLens {
    position: @positions[@setup.first_lens() + i],
    focal_length: @setup.lenses[i].focal_length_um,
  })
}

// Returns none if the bench has no object.
pub fn Bench.object_position(self) -> Int? {
  if @setup.object is none { none } else { @positions[0] }
}

// Returns none if the bench has no screen.
pub fn Bench.screen_index(self) -> Size? {
  if @setup.screen is none { none } else { @positions.size - 1 }
}

// Parks all the carriages at once, so it's never refused, wherever they are.
pub fn Bench.park(edit self) {
  claim every i, position in @positions { position == @setup.carriage(i).park_um }
  claim @setup == old @setup

  @positions = @setup.parked_positions()
}

// `blocked_by` holds the index of the carriage that's in the way.
pub type Refusal = blocked_by(Int) | outside_travel

// Whether `verdict` is what the rules say about this move. None means that it's accepted.
pub spec fn Bench.is_right_verdict(self, index: Int, target: Int, verdict: Refusal?) -> Bool {
  is_blocked = any other in 0..@positions.size { @would_hit(index, target, other) }
  is_outside = target < @setup.travel_min_um or target > @setup.travel_max_um
  match verdict {
    none => not is_blocked and not is_outside
    some(:outside_travel) => not is_blocked and is_outside
    some(:blocked_by(other)) => @would_hit(index, target, other) and (other - index).abs() == 1
  }
}

// Moves a carriage to `target`, or returns why it can't go there.
pub fn Bench.move(edit self, index: Int, target: Int) -> Refusal? {
  require 0 <= index < @positions.size

  spec before = old self
  claim before.is_right_verdict(index, target, result)

  // No student is kept from a layout that's safe, whatever `is_right_verdict` says.
  claim (result is none) == is_safe(@setup, before.positions.with_item_at(index, target))

  // Nothing changes but the one position, and that only if the move is accepted.
  claim @setup == before.setup
  claim every i, position in @positions {
    position == if i == index and result is none { target } else { before.positions[i] }
  }

  if @refusal(index, target) is some(refusal) { return refusal }
  @positions[index] = target
  none
}

// The neighbours come first, since a carriage would meet one before it reached the end of the rail.
fn Bench.refusal(self, index: Int, target: Int) -> Refusal? {
  require 0 <= index < @positions.size

  if index > 0 and not clears_next(@setup, index - 1, @positions[index - 1], target) {
    return :blocked_by(index - 1)
  }

  if index + 1 < @positions.size and not clears_next(@setup, index, target, @positions[index + 1]) {
    return :blocked_by(index + 1)
  }

  if is_within_travel(@setup, target) { none } else { :outside_travel }
}

fn is_within_travel(setup: Setup, position: Int) -> Bool {
  setup.travel_min_um <= position <= setup.travel_max_um
}

// Whether carriage `index` at `position`, and the next one at `next_position`, would be in order
// with more than the clearance between them.
fn clears_next(setup: Setup, index: Int, position: Int, next_position: Int) -> Bool {
  require 0 <= index < setup.carriage_count() - 1

  // Both sides are doubled, so that half of an odd width isn't rounded.
  widths = i128(setup.carriage(index).width_um) + setup.carriage(index + 1).width_um
  2 * (i128(next_position) - position) - widths > 2 * i128(setup.clearance_um)
}
