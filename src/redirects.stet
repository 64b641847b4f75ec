// Reads where a redirect points, and decides whether it may be followed.
import url
import web
import ./origins { Origin }

pub type Redirects = Int where 0 <= it <= 10

pub fn is_redirect(status: u16) -> Bool { status is 301 | 302 | 303 | 307 | 308 }

// `shown` is the address without the parts that may be secret, and the only one for a message.
pub data Location { origin: Origin?, path_and_query: Text, shown: Text }

pub data NotFollowed { reason: Text }

fn read_location(response: web.Response) -> Location? {
  values = response.headers.raw()
    .filter(((name, _)) => name.equals_no_case_ascii("location"))
    .map(((_, value)) => value)
  first = try values.first()
  if first.is_empty() or values.any(value => value != first) { return none }

  // A Location with no path would otherwise inherit the query.
  (answered, _) = response.url.cut('?')
  resolved = try url.resolve(answered, try first.utf8())
  address = try url.parse(resolved)

  // In "ann:secret@host/file", the user name is read as a scheme and the password as a path.
  if address.raw_host is none and address.path.has('@') { return none }

  Location {
    origin: origins.origin_of(address),
    path_and_query: address.path + (address.query.map(query => "?{query}") else ""),
    shown: try url.Parts { ..address, userinfo: none, query: none, fragment: none }.text(),
  }
}

// Returns where to ask next. `followed` is how many redirects in a row came before this one.
pub fn follow(response: web.Response, origin: Origin, followed: Size, most: Redirects) -> Location {
  claim succeeds == (followed < most and read_location(response)?.origin == origin)
  claim if succeeds { result == read_location(response) }

  location = read_location(response)
  if followed >= most {
    to = location.map(known => " to {known.shown}") else ""
    fail NotFollowed { reason: "a redirect{to} is one more than --redirects {most} allows" }
  }

  next = location else fail NotFollowed { reason: "a redirect has no Location that can be read" }
  if next.origin != origin {
    fail NotFollowed {
      reason: "a redirect to {next.shown} leaves the scheme, host or port of --archive",
    }
  }

  next
}
