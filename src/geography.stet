// Places on the Earth.

pub type Latitude = F64 where -90.0 <= it <= 90.0, "must be from -90 to 90"
pub type Longitude = F64 where -180.0 <= it <= 180.0, "must be from -180 to 180"

pub data Position { latitude: Latitude, longitude: Longitude }
