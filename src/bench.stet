// Where the lenses are, and the rules for moving them. No other module can change a position.
must not panic

import ./optics { ThinLens }
import ./setup { Name, Setup }

// `positions[i]` is where `setup.lenses[i]` is.
pub type Bench { pub readonly setup: Setup, pub readonly positions: List<Int> }
  where positions.size == setup.lenses.size

pub type SetupError =
  | repeated_name(Name)
  | parked_outside_travel(Name)
  | parked_too_close(lower: Name, upper: Name)

pub SetupError is Shown {
  fn text(self) -> LogLine {
    match self {
      :repeated_name(name) => "more than one lens is named {name}"
      :parked_outside_travel(name) => "lens {name} parks outside the travel limits"
      :parked_too_close(lower, upper) => "lens {upper} has to park past {lower}, with more than the clearance between their carriages"
    }
  }
}

// Returns a bench with every lens parked.
pub fn Bench.new(take setup: Setup) -> Bench fails SetupError {
  lenses = setup.lenses
  for index, lens in lenses {
    if lenses[..index].any(other => other.name == lens.name) {
      fail SetupError.repeated_name(lens.name)
    }

    if not is_within_travel(setup, lens.park_um) {
      fail SetupError.parked_outside_travel(lens.name)
    }

    if index > 0 and not clears_next(setup, index - 1, lenses[index - 1].park_um, lens.park_um) {
      fail SetupError.parked_too_close(lenses[index - 1].name, lens.name)
    }
  }

  positions = lenses.map(lens => lens.park_um)
  Bench { setup, positions }
}

// Returns the index of the lens with this name.
pub fn Bench.find(self, name: Str) -> Size? { @setup.lenses.find_where(lens => lens.name == name) }

// Returns the lenses in the order that light meets them.
pub fn Bench.train(self) -> List<ThinLens> {
  List.filled_by(@positions.size, i => ThinLens {
    position: @positions[i],
    focal_length: @setup.lenses[i].focal_length_um,
  })
}

// Parks all the lenses at once, so it's never refused, wherever they are.
pub fn Bench.park(edit self) { @positions = @setup.lenses.map(lens => lens.park_um) }

// `blocked_by` holds the index of the lens that's in the way.
pub type Refusal = blocked_by(Int) | outside_travel

// Moves a lens to `target`, or returns why it can't go there.
pub fn Bench.move(edit self, index: Int, target: Int) -> Refusal? {
  require 0 <= index < @positions.size

  if @refusal(index, target) is some(refusal) { return refusal }
  @positions[index] = target
  none
}

// The neighbours come first, since a carriage would meet one before it reached the end of the rail.
fn Bench.refusal(self, index: Int, target: Int) -> Refusal? {
  require 0 <= index < @positions.size

  if index > 0 and not clears_next(@setup, index - 1, @positions[index - 1], target) {
    return :blocked_by(index - 1)
  }

  if index + 1 < @positions.size and not clears_next(@setup, index, target, @positions[index + 1]) {
    return :blocked_by(index + 1)
  }

  if is_within_travel(@setup, target) { none } else { :outside_travel }
}

fn is_within_travel(setup: Setup, position: Int) -> Bool {
  setup.travel_min_um <= position <= setup.travel_max_um
}

// Whether the lens `index` at `position`, and the next lens at `next_position`, would be in order
// with more than the clearance between their carriages.
fn clears_next(setup: Setup, index: Int, position: Int, next_position: Int) -> Bool {
  require 0 <= index < setup.lenses.size - 1

  // Both sides are doubled, so that half of an odd width isn't rounded.
  widths = i128(setup.lenses[index].width_um) + setup.lenses[index + 1].width_um
  2 * (i128(next_position) - position) - widths > 2 * i128(setup.clearance_um)
}
