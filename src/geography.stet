// Places on the Earth.

pub type Latitude = F64 where -90.0 <= it <= 90.0, "must be from -90 to 90"
pub type Longitude = F64 where -180.0 <= it <= 180.0, "must be from -180 to 180"

pub data Position { latitude: Latitude, longitude: Longitude }

const earth_radius_metres = 6_371_000.0

// Returns the distance along the Earth's surface, by the haversine formula. It's in whole metres so
// that two places at the same distance tie, and aren't told apart by a rounding error.
pub fn metres_between(a: Position, b: Position) -> Int {
  claim distance(a, b) == result

  distance(a, b) else panic("a distance on Earth fits an Int")
}

// The same for a rule of the store, which can't call code that may panic. It's never none, but a
// proof knows too little about sines to tell.
pub fn distance(a: Position, b: Position) -> Int? {
  claim never panics
  claim terminates

  north = ((b.latitude - a.latitude).to_radians() / 2.0).sin()
  east = ((b.longitude - a.longitude).to_radians() / 2.0).sin()
  narrowing = a.latitude.to_radians().cos() * b.latitude.to_radians().cos()
  haversine = north * north + narrowing * east * east

  // Rounding can take it just past 1 for opposite ends of the Earth.
  angle = 2.0 * min(haversine, 1.0).sqrt().asin()
  (angle * earth_radius_metres).round().to_int()
}
