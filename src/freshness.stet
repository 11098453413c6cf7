// How long the catalog lets an answer be kept, by HTTP's caching headers (RFC 9111).
import time
import web

// For an answer whose headers don't say.
const default_lifetime = 10m

// Returns how long after its request a response expires. That may be 0 or less, as it is if the
// headers can't be read, since asking again is safer than using a stale measurement.
pub fn lifetime(response: web.Response) -> Duration {
  stated = max_age(response.headers) else until_expires(response) else default_lifetime

  // A proxy may have kept the response for a while already.
  age = response.header("age") else return stated
  stated - (parse_seconds(age) else return 0s)
}

// Returns the shortest lifetime that Cache-Control gives, if it gives any.
fn max_age(headers: web.Headers) -> Duration? {
  var limits = List<Duration>()
  for directive in headers.all("cache-control").join(",").lower_ascii().split(',') {
    (name, value) = directive.trim().cut('=')
    match name {
      "max-age" => limits.push(parse_seconds(value else "") else 0s)
      // This also takes in a limit that's badly punctuated, as in "private; max-age=5".
      else => if ["no-store", "no-cache", "max-age"].any(word => directive.contains(word)) {
        limits.push(0s)
      }
    }
  }

  limits.min()
}

// This goes by the server's own date if it sent one, since the two clocks may differ.
fn until_expires(response: web.Response) -> Duration? {
  now = response.received_at
  expires = time.parse_http(try response.header("expires"), now) else return 0s
  date = response.header("date") else return expires - now
  expires - (time.parse_http(date, now) else return 0s)
}

fn parse_seconds(digits: Str) -> Duration? {
  Duration.from_seconds(try Int.of(try digits.trim_chars("\"").to_u64()))
}
