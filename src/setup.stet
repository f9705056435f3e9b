// What an instructor sets, in the form of the bench file. Every length is in micrometres, and a
// position is that of a carriage's centre, where its lens, object or screen sits.
import json { Json }

// These two bound the size of a reply, and the work that it takes.
pub const max_lenses = 100
pub const max_name_size = 32

// A name can't hold any of the protocol's separators.
pub type Name = Text
  where 1 <= it.size <= max_name_size and it.bytes.all(is_name_byte),
    "must be 1 to 32 ASCII letters, digits, hyphens or underscores"

fn is_name_byte(byte: u8) -> Bool { byte.is_letter() or byte.is_digit() or byte is '-' | '_' }

// A diverging lens has a negative focal length.
pub type FocalLength = Int where it != 0, "can't be 0"
pub type Width = Int where it > 0, "must be more than 0"
pub type Clearance = Int where it >= 0, "can't be negative"
pub type Lenses = List<Lens> where 1 <= it.size <= max_lenses, "must have 1 to 100 lenses"

pub data Lens is Json { name: Name, focal_length_um: FocalLength, width_um: Width, park_um: Int }

// The carriage of the object or the screen, neither of which bends light.
pub data Holder is Json { width_um: Width, park_um: Int }

pub data Setup {
  travel_min_um: Int,
  travel_max_um: Int,
  clearance_um: Clearance,
  object: Holder? = none,
  lenses: Lenses,  // in their order along the rail, from its low end
  screen: Holder? = none,
} where screen is none or object is not none, "can't have a screen but no object"

pub Setup is Json { null_is_none = false }

// All that the rules for moving know of a lens, the object or the screen.
pub data Carriage { name: Str, width_um: Width, park_um: Int }

// Carriages are numbered from 0 along the rail: any object, the lenses, and then any screen.
pub fn Setup.carriage(self, index: Int) -> Carriage {
  require 0 <= index < @carriage_count()

  if @object is some(object) and index == 0 {
    Carriage { name: "object", width_um: object.width_um, park_um: object.park_um }
  } else if @screen is some(screen) and index == @carriage_count() - 1 {
    Carriage { name: "screen", width_um: screen.width_um, park_um: screen.park_um }
  } else {
    lens = @lenses[index - @first_lens()]
    Carriage { name: lens.name, width_um: lens.width_um, park_um: lens.park_um }
  }
}

pub fn Setup.carriage_count(self) -> Size {
  @first_lens() + @lenses.size + if @screen is none { 0 } else { 1 }
}

// Returns the number of the first lens's carriage.
pub fn Setup.first_lens(self) -> Size {
  if @object is none { 0 } else { 1 }
}

pub fn Setup.is_lens(self, index: Int) -> Bool {
  @first_lens() <= index < @first_lens() + @lenses.size
}

pub fn Setup.parked_positions(self) -> List<Int> {
  claim result.size == @carriage_count()
  claim every index, position in result { position == @carriage(index).park_um }

  List.filled_by(@carriage_count(), index => @carriage(index).park_um)
}

// The rules for moving and their claims both go by `carriage`, so this ties it to the bench file.
pub proof fn carriages_are_in_rail_order(setup: Setup) {
  spec objects = if setup.object is none { 0 } else { 1 }
  spec screens = if setup.screen is none { 0 } else { 1 }
  claim setup.carriage_count() == objects + setup.lenses.size + screens
  claim setup.first_lens() == objects
  claim if setup.object is some(object) {
    first = setup.carriage(0)
    first.name == "object" and first.width_um == object.width_um and first.park_um == object.park_um
  }

  claim every i, lens in setup.lenses {
    held = setup.carriage(objects + i)
    held.name == lens.name and held.width_um == lens.width_um and held.park_um == lens.park_um
  }

  claim if setup.screen is some(screen) {
    last = setup.carriage(objects + setup.lenses.size)
    last.name == "screen" and last.width_um == screen.width_um and last.park_um == screen.park_um
  }
}
