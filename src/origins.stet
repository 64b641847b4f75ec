// Tells one server from another, however they're spelled, and sends requests only to the user's.
import addr
import url
import web

// Archive.example and archive.example. are one host, as are ::1 and 0:0::1.
fn canonical_host(host: Str) -> Text {
  name = host.trim_suffix(".")
  if addr.parse(name) is some(address) { "{address.unmapped()}" } else { name.lower_ascii() }
}

pub data Origin { is_https: Bool, host: Text, port: Int }

// Returns none unless it's an http or https address.
pub fn origin_of(address: url.Parts) -> Origin? {
  scheme = try address.normalized_scheme()
  if scheme != "http" and scheme != "https" { return none }

  is_https = scheme == "https"
  default_port: u16 = if is_https { 443 } else { 80 }
  Origin {
    is_https,
    host: canonical_host((try address.raw_host).trim_prefix("[").trim_suffix("]")),
    port: address.port else default_port,
  }
}

// The address that the user gave. A path at `site` is below that address and gets its query, while
// one at `root` may be anywhere on the same server.
pub type Address {
  pub readonly given: Url,
  pub readonly origin: Origin,
  pub readonly path_and_query: Text,
  site: web.Site,
  root: web.Site,
}
  claim @site.is_at(@given) and @root.is_at(@given)

pub fn Address.of(given: Url) -> Address? {
  claim if result is some(address) { address.given == given }

  (site, root) = (web.site(given), web.origin_site(given)) catch _ { return none }
  server = try site.destination()
  origin = Origin {
    is_https: server.tls,
    host: canonical_host(server.host),
    port: Int(server.port),
  }

  Address { given, origin, path_and_query: server.path_and_query, site, root }
}

// Where a request goes: to a file below the user's address, or to the path and query that a
// redirect gave.
pub type Target = given(Url) | moved(Text)

// Sends one request, and returns once the headers of a success have arrived.
pub fn Address.open(self, target: Target, request: web.Request) -> web.Call {
  claim never uses web.Http.send except [web.Client.open, web.send_listed]
  claim web.Client.open.calls.size + web.send_listed.calls.size <= 1

  // Whatever the target, only the user's scheme, host and port are called.
  claim before web.Client.open(api, _, _, _) { api.site.is_at(@given) }
  claim before web.send_listed(allowed, _, _, _, _) { allowed == [@given.origin()] }

  claim before web.Client.open(api, _, sent, _) { api.retry is none and sent == request }
  claim before web.send_listed(_, _, sent, _, _) {
    sent.max_redirects == request.max_redirects and sent.headers == request.headers
  }

  // The answer is passed on as it came, so no delay in it is lost.
  claim every web.Client.open returned call {
    succeeds and identical(result.response, call.response)
  }

  claim every web.open returned call { succeeds and identical(result.response, call.response) }
  claim every web.Client.open failed failure { fails web.SendResult(e) and identical(e, failure) }
  claim every web.send_listed returned answer {
    if answer.status() is some(status) and status >= 300 {
      fails web.SendResult(e) and identical(e, answer)
    }
  }

  match target {
    :given(path) => web.Client { site: @site }.open(path, request)
    :moved(path_and_query) => {
      server = @given.origin()
      address: Text = "{Str(server)}{path_and_query}"
      if @root.path_to(address) is some(path) {
        return web.Client { site: @root }.open(path, request)
      }

      // A site has no path that begins with two slashes. This way can't serve for the others too,
      // since it refuses a host that ends with a dot.
      web.open(request, forever, sent => {
        web.send_listed([server], web.full_url(address), sent) catch e { :invalid("{e}") }
      })
    }
  }
}
