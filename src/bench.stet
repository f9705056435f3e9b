// Where the lenses are, and the rules for moving them. No other module can change a position.
must not panic

import ./optics { ThinLens }
import ./setup { Lens, Name, Setup }

// `positions[i]` is where `setup.lenses[i]` is.
pub type Bench { pub readonly setup: Setup, pub readonly positions: List<Int> }
  where positions.size == setup.lenses.size
  claim is_safe(@setup, @positions)
  claim is_safe(@setup, @setup.lenses.map(lens => lens.park_um))
  claim has_distinct_names(@setup.lenses)

// Every lens is within the travel limits, and no two carriages, whether they're neighbours or not,
// have swapped places or come within the clearance.
pub spec fn is_safe(setup: Setup, positions: [Int]) -> Bool {
  positions.size == setup.lenses.size and every upper in 0..positions.size {
    setup.travel_min_um <= positions[upper] <= setup.travel_max_um and every lower in 0..upper {
      is_clear(setup, setup.lenses[lower], positions[lower], setup.lenses[upper], positions[upper])
    }
  }
}

// Whether `upper`'s carriage begins more than the clearance past the end of `lower`'s. The edges
// are in half micrometres.
spec fn is_clear(setup: Setup, lower: Lens, lower_at: Int, upper: Lens, upper_at: Int) -> Bool {
  (2 * lower_at + lower.width_um) + 2 * setup.clearance_um < 2 * upper_at - upper.width_um
}

spec fn has_distinct_names(lenses: [Lens]) -> Bool {
  every i in 0..lenses.size {
    every earlier in 0..i { lenses[earlier].name != lenses[i].name }
  }
}

// Whether lens `index`, on its way to `target`, would go through lens `other` or come within the
// clearance of it.
spec fn Bench.would_hit(self, index: Int, target: Int, other: Int) -> Bool {
  lenses = @setup.lenses
  0 <= index < lenses.size
    and 0 <= other < lenses.size
    and other != index
    and if other < index {
      not is_clear(@setup, lenses[other], @positions[other], lenses[index], target)
    } else {
      not is_clear(@setup, lenses[index], target, lenses[other], @positions[other])
    }
}

pub type SetupError =
  | repeated_name(Name)
  | parked_outside_travel(Name)
  | parked_too_close(lower: Name, upper: Name)

pub SetupError is Shown {
  fn text(self) -> LogLine {
    match self {
      :repeated_name(name) => "more than one lens is named {name}"
      :parked_outside_travel(name) => "lens {name} parks outside the travel limits"
      :parked_too_close(lower, upper) => "lens {upper} has to park past {lower}, with more than the clearance between their carriages"
    }
  }
}

// Returns a bench with every lens parked.
pub fn Bench.new(setup: Setup) -> Bench fails SetupError {
  spec parked = setup.lenses.map(lens => lens.park_um)
  claim succeeds == (has_distinct_names(setup.lenses) and is_safe(setup, parked))
  claim if succeeds { result.setup == setup and result.positions == parked }

  lenses = setup.lenses
  for index, lens in lenses {
    if lenses[..index].any(other => other.name == lens.name) {
      fail SetupError.repeated_name(lens.name)
    }

    if not is_within_travel(setup, lens.park_um) {
      fail SetupError.parked_outside_travel(lens.name)
    }

    if index > 0 and not clears_next(setup, index - 1, lenses[index - 1].park_um, lens.park_um) {
      fail SetupError.parked_too_close(lenses[index - 1].name, lens.name)
    }
  }

  positions = lenses.map(lens => lens.park_um)
  Bench { setup, positions }
}

// Returns the index of the lens with this name.
pub fn Bench.find(self, name: Str) -> Size? {
  claim match result {
    some(index) => index < @setup.lenses.size and @setup.lenses[index].name == name
    none => every lens in @setup.lenses { lens.name != name }
  }

  @setup.lenses.find_where(lens => lens.name == name)
}

// Returns the lenses in the order that light meets them.
pub fn Bench.train(self) -> List<ThinLens> {
  claim result.size == @positions.size
  claim every i, lens in result {
    lens.position == @positions[i] and lens.focal_length == @setup.lenses[i].focal_length_um
  }

  List.filled_by(@positions.size, i => ThinLens {
    position: @positions[i],
    focal_length: @setup.lenses[i].focal_length_um,
  })
}

// Parks all the lenses at once, so it's never refused, wherever they are.
pub fn Bench.park(edit self) {
  claim every i, lens in @setup.lenses { @positions[i] == lens.park_um }
  claim @setup == old @setup

  @positions = @setup.lenses.map(lens => lens.park_um)
}

// `blocked_by` holds the index of the lens that's in the way.
pub type Refusal = blocked_by(Int) | outside_travel

// Whether `verdict` is what the rules say about this move. None means that it's accepted.
pub spec fn Bench.is_right_verdict(self, index: Int, target: Int, verdict: Refusal?) -> Bool {
  is_blocked = any other in 0..@positions.size { @would_hit(index, target, other) }
  is_outside = target < @setup.travel_min_um or target > @setup.travel_max_um
  match verdict {
    none => not is_blocked and not is_outside
    some(:outside_travel) => not is_blocked and is_outside
    some(:blocked_by(other)) => @would_hit(index, target, other) and (other - index).abs() == 1
  }
}

// Moves a lens to `target`, or returns why it can't go there.
pub fn Bench.move(edit self, index: Int, target: Int) -> Refusal? {
  require 0 <= index < @positions.size

  spec before = old self
  claim before.is_right_verdict(index, target, result)

  // No student is kept from a layout that's safe, whatever `is_right_verdict` says.
  claim (result is none) == is_safe(@setup, before.positions.with_item_at(index, target))

  // Nothing changes but the one position, and that only if the move is accepted.
  claim @setup == before.setup
  claim every i, position in @positions {
    position == if i == index and result is none { target } else { before.positions[i] }
  }

  if @refusal(index, target) is some(refusal) { return refusal }
  @positions[index] = target
  none
}

// The neighbours come first, since a carriage would meet one before it reached the end of the rail.
fn Bench.refusal(self, index: Int, target: Int) -> Refusal? {
  require 0 <= index < @positions.size

  if index > 0 and not clears_next(@setup, index - 1, @positions[index - 1], target) {
    return :blocked_by(index - 1)
  }

  if index + 1 < @positions.size and not clears_next(@setup, index, target, @positions[index + 1]) {
    return :blocked_by(index + 1)
  }

  if is_within_travel(@setup, target) { none } else { :outside_travel }
}

fn is_within_travel(setup: Setup, position: Int) -> Bool {
  setup.travel_min_um <= position <= setup.travel_max_um
}

// Whether the lens `index` at `position`, and the next lens at `next_position`, would be in order
// with more than the clearance between their carriages.
fn clears_next(setup: Setup, index: Int, position: Int, next_position: Int) -> Bool {
  require 0 <= index < setup.lenses.size - 1

  // Both sides are doubled, so that half of an odd width isn't rounded.
  widths = i128(setup.lenses[index].width_um) + setup.lenses[index + 1].width_um
  2 * (i128(next_position) - position) - widths > 2 * i128(setup.clearance_um)
}
