// How the relay refers to a station.

pub const max_stations = 64

// A station's position in the roster, which is sorted by name.
pub type Station = Int where 0 <= it < max_stations

// Something that belongs to the records of some stations, and goes when one of them is forgotten.
pub trait Involving { involves(self, station: Station) -> Bool }

pub fn is_rising(stations: [Station]) -> Bool {
  every i in 1..stations.size { stations[i - 1] < stations[i] }
}

// A name is one word of a message, so it can't have a space in it.
pub type Name = Text where 1 <= it.size <= 32 and it.bytes.all(is_name_byte)

fn is_name_byte(byte: u8) -> Bool {
  byte.is_letter() or byte.is_digit() or byte is '-' | '_' | '.'
}
