// What an instructor sets, in the form of the bench file. Every length is in micrometres, and a
// position is that of a lens, which sits at the centre of its carriage.
import json { Json }

// These two bound the size of a reply, and the work that it takes.
pub const max_lenses = 100
pub const max_name_size = 32

// A name can't hold any of the protocol's separators.
pub type Name = Text
  where 1 <= it.size <= max_name_size and it.bytes.all(is_name_byte),
    "must be 1 to 32 ASCII letters, digits, hyphens or underscores"

fn is_name_byte(byte: u8) -> Bool { byte.is_letter() or byte.is_digit() or byte is '-' | '_' }

// A diverging lens has a negative focal length.
pub type FocalLength = Int where it != 0, "can't be 0"
pub type Width = Int where it > 0, "must be more than 0"
pub type Clearance = Int where it >= 0, "can't be negative"
pub type Lenses = List<Lens> where 1 <= it.size <= max_lenses, "must have 1 to 100 lenses"

pub data Lens is Json { name: Name, focal_length_um: FocalLength, width_um: Width, park_um: Int }

pub data Setup is Json {
  travel_min_um: Int,
  travel_max_um: Int,
  clearance_um: Clearance,
  lenses: Lenses,  // in their order along the rail, from its low end
}
