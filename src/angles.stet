// Positions on the globe. They're exact decimals, so a cell on a region's edge is always inside it,
// whichever way round the globe its longitude was written.

pub type Degrees = Decimal(6)
pub type Latitude = Degrees where -90 <= it <= 90

// Both usual conventions fit: -180 to 180, and 0 to 360.
pub type Longitude = Degrees where -180 <= it <= 360

pub const full_turn: Degrees = 360

// How far east one has to go to get from one longitude to another, in less than a full turn.
pub fn eastward(from: Longitude, to: Longitude) -> Degrees {
  Degrees.units((to.units - from.units).floor_mod(full_turn.units))
}
