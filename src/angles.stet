// Positions on the globe. They're exact decimals, so a cell on a region's edge is always inside it,
// whichever way round the globe its longitude was written.

pub type Degrees = Decimal(6)
pub type Latitude = Degrees where -90 <= it <= 90

// Both usual conventions fit: -180 to 180, and 0 to 360.
pub type Longitude = Degrees where -180 <= it <= 360
