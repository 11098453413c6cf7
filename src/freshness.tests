fn lifetime_with(headers: [(Str, Str)]) -> Duration {
  received_at = time.parse("2027-03-01T09:00:00Z") else panic("that's a time")
  lifetime(web.Response { status: 200, headers: web.Headers.of(headers), received_at })
}

test "an answer lasts for ten minutes unless it says otherwise" {
  expect lifetime_with([]) == 10m
  expect lifetime_with([("cache-control", "public, s-maxage=5")]) == 10m
}

test "max-age gives the lifetime, less the time already spent in a proxy" {
  expect lifetime_with([("Cache-Control", "public, Max-Age=3600")]) == 1h
  expect lifetime_with([("cache-control", "max-age=60"), ("age", "45")]) == 15s
  expect lifetime_with([("cache-control", "max-age=60"), ("age", "90")]) == -30s
}

test "the strictest directive wins" {
  expect lifetime_with([("cache-control", "max-age=60"), ("cache-control", "max-age=5")]) == 5s
  expect lifetime_with([("cache-control", "max-age=60, {each("no-store", "no-cache")}")]) == 0s
}

test "Expires counts from the server's date, and only if there's no max-age" {
  expires = ("expires", "Mon, 01 Mar 2027 09:05:00 GMT")
  expect lifetime_with([expires]) == 5m
  expect lifetime_with([expires, ("date", "Mon, 01 Mar 2027 09:04:00 GMT")]) == 1m
  expect lifetime_with([expires, ("cache-control", "max-age=7")]) == 7s
}

test "a header that can't be read expires the answer at once" {
  header = each(
    ("cache-control", "max-age"),
    ("cache-control", "max-age=-5"),
    ("expires", "0"),
    ("age", "old"),
  )
  expect lifetime_with([header]) == 0s
}

test "a no-store that's followed by a semicolon isn't overlooked" {
  expect lifetime_with([("cache-control", "no-store; private")]) == 0s
}

test "however a limit is punctuated, an answer isn't kept for longer" {
  (limit, most) =
    each(("no-store", 0s), ("no-cache", 0s), ("max-age{each("=", " = ", " =", ":", " ")}5", 5s))
  mark = each(",", ", ", ";", "; ", " ")
  other = each("private", "s-maxage=900", "max-age=900")
  header = each(limit, "{limit}{mark}{other}", "{other}{mark}{limit}")
  expect lifetime_with([("cache-control", header)]) <= most
}

test "other directives don't shorten a lifetime" {
  other = each("s-maxage=5", "must-revalidate", `private="a, b"`, "stale-if-error=5", "")
  expect lifetime_with([("cache-control", "{other}, max-age=60")]) == 60s
}

test "Expires isn't trusted beside a date that can't be read" {
  expect lifetime_with([("expires", "Mon, 01 Mar 2027 09:05:00 GMT"), ("date", "today")]) == 0s
}
