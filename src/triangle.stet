import ./station { Involving, Station }

// Three different stations. Its sides are measured from a to b, from b to c and from c to a.
pub data Triangle { a: Station, b: Station, c: Station } where a < b < c

pub data Link { low: Station, high: Station } where low < high

pub spec fn Link.has(self, station: Station) -> Bool { station == @low or station == @high }

pub Link is Involving {
  fn involves(self, station: Station) -> Bool {
    claim result == @has(station)

    @low == station or @high == station
  }
}

pub fn Triangle.has(self, station: Station) -> Bool {
  station == @a or station == @b or station == @c
}

pub fn Triangle.corners(self) -> [Station; 3] { [@a, @b, @c] }

// Each link is opposite the corner that has its position in `corners`.
pub fn Triangle.links(self) -> [Link; 3] {
  [Link { low: @b, high: @c }, Link { low: @a, high: @c }, Link { low: @a, high: @b }]
}

// Returns none unless the three are different.
pub fn Triangle.of(x: Station, y: Station, z: Station) -> Triangle? {
  claim (result is none) == (x == y or y == z or x == z)
  claim if result is some(made) { made.has(x) and made.has(y) and made.has(z) }

  if x == y or y == z or x == z { return none }
  low = min(x, y)
  high = max(x, y)
  if z < low { return Triangle { a: z, b: low, c: high } }
  if z < high { return Triangle { a: low, b: z, c: high } }
  Triangle { a: low, b: high, c: z }
}
