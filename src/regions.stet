// A named box of latitudes and longitudes, written NAME=SOUTH,NORTH,WEST,EAST.
import ./angles { Degrees, Latitude, Longitude, eastward, full_turn }

// The box runs eastward from `west` to `east`, so it may cross any meridian.
pub data Region { name: Text, south: Latitude, north: Latitude, west: Longitude, east: Longitude }
  where south <= north

pub Region is Shown {
  fn text(self) -> Text { "{@name}={@south},{@north},{@west},{@east}" }
}

pub Region is FromText {
  misfit = "must be NAME=SOUTH,NORTH,WEST,EAST, with -90 <= SOUTH <= NORTH <= 90 and longitudes from -180 to 360"

  fn read(text: Str) -> Region? {
    (name, some(box)) = text.cut_last('=') else return none
    [south_text, north_text, west_text, east_text] = box.split(',').list() else return none
    south = try Latitude.of(try Degrees.read(south_text))
    north = try Latitude.of(try Degrees.read(north_text))
    west = try Longitude.of(try Degrees.read(west_text))
    east = try Longitude.of(try Degrees.read(east_text))
    if name.is_empty() or south > north { return none }
    Region { name, south, north, west, east }
  }
}

pub fn Region.has_latitude(self, latitude: Latitude) -> Bool { @south <= latitude <= @north }

// True if the point is in the box or on its edge. A longitude may be written a whole turn away.
pub spec fn Region.contains(self, latitude: Latitude, longitude: Longitude) -> Bool {
  turn = full_turn.units

  // The east edge, written so that it isn't less than the west one.
  var end: Int = @east.units
  if end < @west.units { end += turn }
  if end < @west.units { end += turn }

  @south <= latitude <= @north
    and any turns in -1..=2 { @west.units <= longitude.units + turns * turn <= end }
}

pub fn Region.has_longitude(self, longitude: Longitude) -> Bool {
  @east - @west >= full_turn or eastward(@west, longitude) <= eastward(@west, @east)
}

// The two tests above add up to the box.
pub proof fn contains_both(region: Region, latitude: Latitude, longitude: Longitude) {
  claim region.contains(latitude, longitude)
    == (region.has_latitude(latitude) and region.has_longitude(longitude))
}
