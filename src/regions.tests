fn band(west: Longitude, east: Longitude) -> Region {
  Region { name: "band", south: -90, north: 90, west, east }
}

test "a region is read from its name and its edges" {
  expect Region.read("Niño 3.4=-5,5.25,-170,-120")
    == Region { name: "Niño 3.4", south: -5, north: 5.25, west: -170, east: -120 }
}

test "a region that makes no sense is refused" {
  text = each(
    "0,1,0,1",
    "=0,1,0,1",
    "a=0,1,0",
    "a=0,1,0,1,2",
    "a=1,0,0,1",
    "a=0,90.1,0,1",
    "a=-91,0,0,1",
    "a=0,1,-181,1",
    "a=0,1,0,361",
    "a=0,1,0,nan",
  )
  expect Region.read(text) is none
}

test "a region's edges are inside it" {
  region = Region { name: "a", south: -0.1, north: 0.3, west: -0.1, east: 0.3 }
  expect region.has_latitude(-0.1) and region.has_latitude(0.3)
  expect not region.has_latitude(-0.100001) and not region.has_latitude(0.300001)
  expect region.has_longitude(359.9) and region.has_longitude(0.3)
  expect not region.has_longitude(359.899999) and not region.has_longitude(0.300001)
}

test "a region may cross the date line" {
  region = band(170, each(-170, 190))
  expect region.has_longitude(180) and region.has_longitude(-175) and region.has_longitude(185)
  expect not region.has_longitude(0)
}

test "a full turn has every longitude" (longitude: Longitude) {
  expect band(-180, 180).has_longitude(longitude) and band(0, 360).has_longitude(longitude)
}

test "a region has the longitudes that a walk from its west edge to its east edge passes" {
  longitudes = List.filled_by(19, i => Longitude(Degrees.units((i * 30 - 180) * 1_000_000)))
  for west in longitudes {
    for east in longitudes {
      var end: Degrees = east
      while end < west { end += 360 }

      for longitude in longitudes {
        passed = [-1, 0, 1, 2].any(turns => west <= longitude + full_turn * turns <= end)
        expect band(west, east).has_longitude(longitude) == passed
      }
    }
  }
}
