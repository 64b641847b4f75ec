const archive = Origin { is_https: false, host: "archive", port: 80 }

fn redirect_to(locations: [Str]) -> web.Response {
  headers = web.Headers.of(locations.map(location => ("Location", location)))
  web.Response { status: 302, headers, url: "http://archive/latest/t2m/index.json?old=1" }
}

fn next_path(location: Str, origin: Origin = archive) -> Text {
  follow(redirect_to([location]), origin, 0, 5).path_and_query
}

fn refusal(locations: [Str], followed: Size = 0, most: Redirects = 5) -> Text {
  _ = follow(redirect_to(locations), archive, followed, most) catch NotFollowed { reason } {
    return reason
  }

  "followed"
}

test "a Location is relative to the address that answered, and has only its own query" {
  (location, path) = each(
    ("/v2/t2m/index.json", "/v2/t2m/index.json"),
    ("../../old/t2m/index.json", "/old/t2m/index.json"),
    ("../../../../index.json", "/index.json"),
    ("other.json?key=a%2Fb&x=/../y#top", "/latest/t2m/other.json?key=a%2Fb&x=/../y"),
    ("?new=2", "/latest/t2m/index.json?new=2"),
    ("#top", "/latest/t2m/index.json"),
    ("/new release/ü", "/new%20release/%C3%BC"),
    ("//archive/v2", "/v2"),
  )
  expect next_path(location) == path
}

test "the archive is the same however a Location spells it" {
  server = each("HTTP://Archive", "http://archive.", "http://archive:80", "http://ann:pw@archive")
  expect next_path("{server}/v2") == "/v2"

  secure = Origin { is_https: true, host: "::1", port: 443 }
  expect next_path(each("https://[::1]/v2", "https://[0:0::0001]:443/v2"), secure) == "/v2"
}

test "another scheme, host or port is named without its secrets, and isn't followed" {
  (scheme, server) = each(
    ("https", "archive"),
    ("https", "archive:80"),
    ("ftp", "archive:80"),
    ("http", "archive:81"),
    ("http", "archive:0"),
    ("http", "archive.example"),
    ("http", "[::1]"),
  )
  user = each("", "hush@", "ann:hush@", "archive:80@")
  expect refusal(["{scheme}://{user}{server}/v2{each("", "?key=hush", "#hush")}"])
    == "a redirect to {scheme}://{server}/v2 leaves the scheme, host or port of --archive"
}

const unreadable: Str = "a redirect has no Location that can be read"

test "a Location that can't be read isn't printed" {
  location = each(
    "",
    "http://",
    "http://[hush",
    "http://ann:hush/x@archive/",
    "http://archive:99999/?hush",
    "ann:hush@archive/v2",
    `/\other/v2`,
  )
  expect refusal([location]) == unreadable
}

expect refusal([]) == unreadable
expect refusal(["/v2", "/v3"]) == unreadable
expect refusal(["/v2", "/v2"]) == "followed"

test "one redirect too many names the option, wherever it points" {
  most = each(0..=10)
  expect refusal(["/v2?key=hush"], followed: most, most: most)
    == "a redirect to http://archive/v2 is one more than --redirects {most} allows"
  expect refusal([each("", "http://other/")], followed: most, most: most).contains("--redirects")
  if most > 0 { expect refusal(["/v2"], most - 1, most) == "followed" }
}
