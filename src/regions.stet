// A named box of latitudes and longitudes, written NAME=SOUTH,NORTH,WEST,EAST.
import ./angles { Degrees, Latitude, Longitude, eastward, full_turn }

// The box runs eastward from `west` to `east`, so it may cross any meridian.
pub data Region { name: Text, south: Latitude, north: Latitude, west: Longitude, east: Longitude }
  where south <= north

pub Region is Shown {
  fn text(self) -> Text { "{@name}={@south},{@north},{@west},{@east}" }
}

pub Region is FromText {
  misfit = "must be NAME=SOUTH,NORTH,WEST,EAST, with -90 <= SOUTH <= NORTH <= 90 and longitudes from -180 to 360"

  fn read(text: Str) -> Region? {
    (name, some(box)) = text.cut_last('=') else return none
    [south_text, north_text, west_text, east_text] = box.split(',').list() else return none
    south = try Latitude.of(try Degrees.read(south_text))
    north = try Latitude.of(try Degrees.read(north_text))
    west = try Longitude.of(try Degrees.read(west_text))
    east = try Longitude.of(try Degrees.read(east_text))
    if name.is_empty() or south > north { return none }
    Region { name, south, north, west, east }
  }
}

pub fn Region.has_latitude(self, latitude: Latitude) -> Bool { @south <= latitude <= @north }

pub fn Region.has_longitude(self, longitude: Longitude) -> Bool {
  @east - @west >= full_turn or eastward(@west, longitude) <= eastward(@west, @east)
}
