// These tests script the catalog server's side of each connection, on a simulated network.
import client
import fake_net
import tasks
import test_peers { Step, with_peers }
import time
import ./parts { Flange }

with fake_net, Http = client.new_pool(quiet: true)

// Most of these tests need only one of a wheel's two parts.
fn Catalog.hub(edit self, model: Text) -> Listing<Hub> { @look_up_hub(model).listing() }
fn Catalog.rim(edit self, model: Text) -> Listing<Rim> { @look_up_rim(model).listing() }

data Request { path: Text, at_ms: Int }
data Session<R> { result: R, requests: List<Request> }

// Runs `use` against a server that states a rate of 10 a second, and then gives these replies. The
// session's requests leave out the one for the rate.
fn with_catalog<R: Owned + Copy>(
  replies: [List<Step>],
  use: concurrent fn(edit Catalog) -> R fails Unavailable,
) -> Session<R?> {
  session = with_server([rate(10, 1)] + replies, use)
  Session { result: session.result, requests: session.requests[1..] }
}

// Runs `use` against a server that gives these replies in turn, and needs it to use them all. The
// cache has room for three rims.
fn with_server<R: Owned + Copy>(
  replies: [List<Step>],
  use: concurrent fn(edit Catalog) -> R fails Unavailable,
) -> Session<R?> {
  site = web.site("http://catalog:80") catch _ { panic("that's a URL") }
  var requests = List<Request>()
  outcome = with_peers(
    1h,
    [test_peers.Server { port: 80 }],
    [],
    (event, received) => {
      message = test_peers.read_http_message(edit received) else return []
      path = message.split(' ').get(1) else panic("a request has a path")
      requests.push(Request { path, at_ms: event.at_ms })
      replies.get(requests.size - 1) else panic("there's no reply for {path}")
    },
    () => {
      var catalog = Catalog.open(site, max_models: 3) catch _ { return none }
      some(use(edit catalog)) catch _ { none }
    },
  )
  expect requests.size == replies.size
  Session { result: outcome.result else panic("the lookups didn't finish"), requests }
}

fn reply(status: Int, body: Str = "") -> List<Step> { test_peers.response_steps(5, status, body) }

fn rate(requests: Int, per_seconds: Int) -> List<Step> {
  reply(200, "\{\"requests\": {requests}, \"per_seconds\": {per_seconds}}")
}

// A reply that leaves the connection open for the next request.
fn open_reply(status: Int, body: Str, headers: Str = "", after_ms: Int = 5) -> List<Step> {
  head = "HTTP/1.1 {status} Status\r\n{headers}content-length: {body.size}\r\n\r\n"
  [test_peers.send(after_ms, head + body)]
}

// Returns the time between each request and the next.
fn gaps_ms(requests: [Request]) -> List<Int> {
  List.filled_by(requests.size - 1, i => requests[i + 1].at_ms - requests[i].at_ms)
}

const rim_602 = `{"effective_diameter": 602}`

test "a hub and a rim are read from their entries" {
  hub_json = """
    \{"left": \{"flange_diameter": 58, "flange_offset": 35.125}, "weight": 250,
     "right": \{"flange_diameter": 45, "flange_offset": 19}, "spoke_hole_diameter": 2.4}
    """
  hub = Hub {
    left: Flange { flange_diameter: 58.0, flange_offset: 35.125 },
    right: Flange { flange_diameter: 45.0, flange_offset: 19.0 },
    spoke_hole_diameter: 2.4,
  }

  session = with_catalog(
    [reply(200, hub_json), reply(200, rim_602)],
    catalog => (catalog.hub("R-10"), catalog.rim("Open 700c/29")),
  )
  expect session.result == (:listed(hub), :listed(Rim { effective_diameter: 602.0 }))
  expect session.requests.map(request => request.path) == ["/hubs/R-10", "/rims/Open%20700c%2F29"]
}

test "a model that the catalog doesn't have is unknown" {
  expect with_catalog([reply(each(404, 410))], catalog => catalog.rim("R")).result
    == :absent(:unknown)
}

test "an entry with a missing or impossible measurement is unusable" {
  body = each("\{}", `{"effective_diameter": -602}`, `{"effective_diameter": 1e300}`, "<html>")
  expect with_catalog([reply(200, body)], catalog => catalog.rim("R")).result
    is some(:absent(:unusable(_)))
}

test "a model's name can't lead to another path" {
  model = each("..", "../limits")
  expect with_catalog([], catalog => catalog.rim(model)).result is some(:absent(:unusable(_)))
}

test "a refusal isn't taken for an unknown model" {
  expect with_catalog([reply(each(301, 403))], catalog => catalog.rim("R")).result is none
}

// ## The rate

test "requests are spaced by the stated rate, from the very first" {
  replies = [rate(30, 60), reply(404), reply(200, rim_602), reply(404)]
  session = with_server(replies, catalog => (catalog.hub("a"), catalog.rim("b"), catalog.rim("c")))
  expect session.requests[0].path == "/limits"
  expect gaps_ms(session.requests).all(gap => 2_000 <= gap < 2_050)
}

test "a slow request doesn't let the next one follow sooner" {
  replies = [rate(1, 1), open_reply(404, "", after_ms: 900), reply(404)]
  session = with_server(replies, catalog => (catalog.rim("a"), catalog.rim("b")))
  expect gaps_ms(session.requests)[1] >= 1_900
}

test "a request whose connection closes isn't sent again out of turn" {
  replies = [
    open_reply(200, `{"requests": 1, "per_seconds": 5}`),
    [Step { action: :close }],
    reply(404),
  ]
  expect gaps_ms(with_server(replies, catalog => catalog.rim("R")).requests)
    .all(gap => gap >= 5_000)
}

test "nothing is looked up without a usable rate" {
  answer = each(reply(404), reply(500), reply(200, "\{}"), rate(0, 1), rate(1, 0))
  expect with_server([answer], catalog => catalog.rim("R")).result is none
}

// ## Retries

const listed_rim: Listing<Rim> = :listed(Rim { effective_diameter: 602.0 })

fn refusal(retry_after: Int) -> List<Step> { open_reply(429, "", "retry-after: {retry_after}\r\n") }

test "a failure that may pass is tried again" {
  cut_off: List<Step> = [
    test_peers.send(5, "HTTP/1.1 200 OK\r\ncontent-length: 99\r\n\r\n\{"),
    Step { action: :close },
  ]
  silence = List<Step>()
  failure = each(reply(429), reply(500), reply(503), [Step { action: :reset }], cut_off, silence)
  expect with_catalog([failure, reply(200, rim_602)], catalog => catalog.rim("R")).result
    == listed_rim
}

// A reply with no length, whose body ends where the connection does.
fn unframed_reply(body: Str) -> List<Step> {
  [test_peers.send(5, "HTTP/1.1 200 OK\r\n\r\n{body}"), Step { action: :close }]
}

test "an entry with no length that breaks off is tried again, and isn't taken for a bad one" {
  replies = [unframed_reply(`{"effective_diameter": 60`), reply(200, rim_602)]
  expect with_catalog(replies, catalog => (catalog.rim("R"), catalog.rim("R"))).result
    == (listed_rim, listed_rim)
}

test "wherever a reply breaks off, and however it's framed, the whole entry is what's used" {
  rest = each(
    "\r\n{rim_602}",
    "content-length: {rim_602.size}\r\n\r\n{rim_602}",
    "transfer-encoding: chunked\r\n\r\n{rim_602.size.hex(2)}\r\n{rim_602}\r\n",
  )
  whole = "HTTP/1.1 200 OK\r\n{rest}"
  cut_off: List<Step> = [test_peers.send(5, whole[..each(0..whole.size)]), Step { action: :close }]
  expect with_catalog([cut_off, unframed_reply(rim_602)], catalog => catalog.rim("R")).result
    == listed_rim
}

test "an entry that always breaks off fails the lookup, but one that's whole and bad doesn't" {
  expect with_catalog(List.filled(4, unframed_reply("\{")), catalog => catalog.rim("R")).result
    is none
  expect with_catalog([unframed_reply("\{}")], catalog => catalog.rim("R")).result
    is some(:absent(:unusable(_)))
}

test "an entry that's too large fails the lookup at once" {
  huge = reply(200, rim_602 + " ".repeat(16 << 20))
  expect with_catalog([huge], catalog => catalog.rim("R")).result is none
}

test "a server that keeps failing is tried four times, with longer and longer waits" {
  session = with_catalog(List.filled(4, reply(503)), catalog => catalog.rim("R"))
  expect session.result is none
  expect gaps_ms(session.requests).map(gap => gap / 1_000) == [1, 2, 4]
}

test "a refusal is followed by the wait that it asks for" {
  session = with_catalog([refusal(30), reply(200, rim_602)], catalog => catalog.rim("R"))
  expect session.result == listed_rim
  expect 30_000 <= gaps_ms(session.requests)[0] < 30_050
}

test "a Retry-After date goes by the server's clock" {
  headers = "date: Mon, 01 Jan 1990 09:00:00 GMT\r\nretry-after: Mon, 01 Jan 1990 09:00:30 GMT\r\n"
  replies = [open_reply(429, "", headers), reply(200, rim_602)]
  expect 30_000 <= gaps_ms(with_catalog(replies, catalog => catalog.rim("R")).requests)[0] < 30_050
}

test "a refusal whose body breaks off is still followed by the wait that it asks for" {
  cut_off: List<Step> = [
    test_peers.send(5, "HTTP/1.1 429 Busy\r\nretry-after: 30\r\ncontent-length: 99\r\n\r\nslow"),
    Step { action: :close },
  ]
  session = with_catalog([cut_off, reply(200, rim_602)], catalog => catalog.rim("R"))
  expect 30_000 <= gaps_ms(session.requests)[0] < 30_050
}

type ClockError = Int where -7_200 <= it <= 7_200  // in seconds
type LongWait = Int where 1 <= it <= 600           // likewise

test "any refusal is followed by just the wait that it asks for" (
  seconds: LongWait,
  clock_error: ClockError,
  is_date: Bool,
  is_cut_off: Bool,
  is_for_rate: Bool,
) {
  date = Clock.now() + 1s * clock_error
  retry_after = if is_date { time.format_http(date + 1s * seconds) } else { "{seconds}" }
  head = "HTTP/1.1 {each(429, 503)} Busy\r\ndate: {time.format_http(date)}\r\n"
    + "retry-after: {retry_after}\r\nconnection: close\r\ncontent-length: 4\r\n\r\n"
  body = if is_cut_off { "sl" } else { "slow" }

  refused_at = if is_for_rate { 0 } else { 1 }
  var replies: List<List<Step>> = [rate(10, 1), reply(200, rim_602)]
  replies.insert(refused_at, [test_peers.send(5, head + body), Step { action: :close }])
  session = with_server(replies, catalog => catalog.rim("R"))
  expect session.result == listed_rim
  expect 0 <= gaps_ms(session.requests)[refused_at] - 1_000 * seconds < 50
}

test "a retry waits for its turn, however short a wait was asked for" {
  replies = [rate(1, 20), refusal(0), reply(500), reply(200, rim_602)]
  expect gaps_ms(with_server(replies, catalog => catalog.rim("R")).requests)
    .all(gap => gap >= 20_000)
}

test "the rate is asked for again if the server says when" {
  replies = [refusal(30), rate(10, 1), reply(200, rim_602)]
  session = with_server(replies, catalog => catalog.rim("R"))
  expect session.result == listed_rim and gaps_ms(session.requests)[0] >= 30_000
  expect with_server(List.filled(4, refusal(1)), catalog => catalog.rim("R")).result is none
}

test "a Retry-After of 0 doesn't bring a burst of requests for the rate" {
  replies = List.filled(3, refusal(0)) + [rate(2, 1), reply(200, rim_602)]
  expect gaps_ms(with_server(replies, catalog => catalog.rim("R")).requests).all(gap => gap >= 500)
}

type PerSecond = Int where 1 <= it <= 3
type ShortWait = Int where 0 <= it <= 2
type Refusals = List<ShortWait> where it.size <= 3

test "a rate of one a second or more is kept from the first request, whatever is refused" (
  per_second: PerSecond,
  of_rate: Refusals,
  of_rim: Refusals,
) {
  replies = of_rate.map(wait => refusal(wait))
    + [rate(per_second, 1)]
    + of_rim.map(wait => refusal(wait))
    + [reply(200, rim_602)]
  requests = with_server(replies, catalog => catalog.rim("R")).requests
  for i in per_second..requests.size {
    expect requests[i].at_ms - requests[i - per_second].at_ms >= 1_000
  }
}

// ## The cache

const revised_rim: Listing<Rim> = :listed(Rim { effective_diameter: 604.0 })
const rim_604 = `{"effective_diameter": 604}`

fn rim_after(edit catalog: Catalog, delay: Duration) -> Listing<Rim> {
  _ = tasks.sleep(delay)
  catalog.rim("R")
}

test "a model is used until it expires, however often, and then fetched again" {
  replies = [open_reply(200, rim_602, "cache-control: max-age=60\r\n"), reply(200, rim_604)]
  session =
    with_catalog(replies, catalog => [0s, 30s, 29.9s, 100ms].map(d => rim_after(edit catalog, d)))
  expect session.result == [listed_rim, listed_rim, listed_rim, revised_rim]
}

test "the time that an answer takes to arrive counts toward its age" {
  slow = open_reply(200, rim_602, "cache-control: max-age=10\r\n", after_ms: 8_000)
  session = with_catalog(
    [slow, reply(200, rim_604)],
    catalog => (catalog.rim("R"), rim_after(edit catalog, 2s)),
  )
  expect session.result == (listed_rim, revised_rim)
}

test "the wait before a retry doesn't count toward its answer's age" {
  replies = [refusal(30), open_reply(200, rim_602, "cache-control: max-age=10\r\n")]
  expect with_catalog(replies, catalog => (catalog.rim("R"), catalog.rim("R"))).result
    == (listed_rim, listed_rim)
}

test "an answer that mustn't be stored is used once" {
  replies = [open_reply(200, rim_602, "cache-control: no-store\r\n"), reply(200, rim_604)]
  expect with_catalog(replies, catalog => (catalog.rim("R"), catalog.rim("R"))).result
    == (listed_rim, revised_rim)
}

test "an unknown model expires too" {
  replies = [open_reply(404, "", "cache-control: max-age=60\r\n"), reply(200, rim_602)]
  session = with_catalog(replies, catalog => [0s, 59s, 1s].map(d => rim_after(edit catalog, d)))
  expect session.result == [:absent(:unknown), :absent(:unknown), listed_rim]
}

test "a lifetime too long for the clock doesn't wrap around" {
  replies = [open_reply(200, rim_602, "cache-control: max-age={Int.max_value()}\r\n")]
  expect with_catalog(replies, catalog => (catalog.rim("R"), rim_after(edit catalog, 30m))).result
    == (listed_rim, listed_rim)
}

test "an expired model isn't used even when the catalog is down" {
  replies = [reply(200, rim_602)] + List.filled(4, reply(503))
  expect with_catalog(replies, catalog => (catalog.rim("R"), rim_after(edit catalog, 10m))).result
    is none
}

test "a hub and a rim may have the same name" {
  session =
    with_catalog([reply(404), reply(200, rim_602)], catalog => (catalog.hub("R"), catalog.rim("R")))
  expect session.result == (:absent(:unknown), listed_rim)
}

test "a full cache drops the model that was used longest ago" {
  models: List<Text> = ["a", "b", "c", "a", "d", "a", "c", "b"]
  session = with_catalog(
    List.filled(5, reply(200, rim_602)),
    catalog => models.map(model => catalog.rim(model)),
  )
  expect session.requests.map(request => request.path.trim_prefix("/rims/")).join("") == "abcdb"
}

// ## A wheel's two parts

// A hub is told apart by its spoke hole.
fn hub_reply(hole: Int, cache_control: Str) -> List<Step> {
  flange = `{"flange_diameter": 58, "flange_offset": 35}`
  body = "\{\"left\": {flange}, \"right\": {flange}, \"spoke_hole_diameter\": {hole}}"
  open_reply(200, body, "cache-control: {cache_control}\r\n")
}

fn rim_reply(diameter: Int, cache_control: Str) -> List<Step> {
  open_reply(200, "\{\"effective_diameter\": {diameter}}", "cache-control: {cache_control}\r\n")
}

// Looks up a wheel's parts, and returns the hub's spoke hole and the rim's diameter.
fn sizes(edit catalog: Catalog, hub_model: Text = "H", rim_model: Text = "R") -> (F64, F64) {
  parts = catalog.look_up(hub_model, rim_model)
  (:listed(hub), :listed(rim)) = (parts.hub, parts.rim) else panic("both are listed")
  (hub.spoke_hole(), rim.effective_diameter)
}

const brief = "max-age=1"
const lasting = "max-age=600"

test "a hub that expires during the wait for its rim is asked for again, even if it was new" {
  replies = [hub_reply(1, brief), refusal(3), rim_reply(602, lasting), hub_reply(2, brief)]
  expect with_catalog(replies, catalog => sizes(edit catalog)).result == (2.0, 602.0)
}

test "the wait for a turn can outlast a hub too" {
  replies = [rate(1, 2), hub_reply(1, brief), rim_reply(602, lasting), hub_reply(2, brief)]
  expect with_server(replies, catalog => sizes(edit catalog)).result == (2.0, 602.0)
}

test "a rim that expires while its hub is asked for again is asked for again too" {
  replies = [
    hub_reply(1, brief),
    refusal(3),
    rim_reply(602, brief),
    refusal(3),
    hub_reply(2, brief),
    rim_reply(604, brief),
  ]
  expect with_catalog(replies, catalog => sizes(edit catalog)).result == (2.0, 604.0)
}

test "a hub that expires a second time, during another wait for its rim, isn't used" {
  replies = [
    hub_reply(1, lasting),
    refusal(900),
    rim_reply(602, lasting),
    refusal(900),
    hub_reply(2, lasting),
    refusal(1_200),
    rim_reply(604, lasting),
    hub_reply(3, lasting),
  ]
  expect with_catalog(replies, catalog => sizes(edit catalog)).result == (3.0, 604.0)
}

test "a wheel whose parts keep expiring during refusals is given up" {
  var replies: List<List<Step>> = [hub_reply(1, brief), refusal(3), rim_reply(602, brief)]
  for _ in 0..4 {
    replies.extend([refusal(3), hub_reply(2, brief), refusal(3), rim_reply(604, brief)])
  }

  expect with_catalog(replies, catalog => sizes(edit catalog)).result is none
}

test "a hub that has expired isn't used if it can't be fetched again" {
  replies = [hub_reply(1, brief), refusal(3), rim_reply(602, lasting), reply(403)]
  expect with_catalog(replies, catalog => sizes(edit catalog)).result is none
}

test "parts that mustn't be stored are each asked for once for every wheel" {
  replies = [1, 2].flat_map(n => [hub_reply(n, "no-store"), rim_reply(600 + n, "no-store")])
  expect with_catalog(replies, catalog => (sizes(edit catalog), sizes(edit catalog))).result
    == ((1.0, 601.0), (2.0, 602.0))
}

test "parts that can't last from one turn to the next are asked for twice, and then used" {
  replies = [rate(1, 5)] + [1, 2].flat_map(n => [hub_reply(n, brief), rim_reply(600 + n, brief)])
  expect with_server(replies, catalog => sizes(edit catalog)).result == (2.0, 602.0)
}

// ## Expiry, whatever the refusals

type Lifetime = Int where 1 <= it <= 6  // in seconds
type Wait = Int where 0 <= it <= 8      // likewise
type Turns = List<Wait?> where it.size <= 16

// The server numbers its requests, and a part carries that number as one of its sizes.
data Use { parts: List<Int>, at_ms: Int }

// Looks up three wheels, or as many as it can.
fn use_numbered_parts() -> List<Use> {
  start = Clock.monotonic()
  var uses = List<Use>()
  var catalog = Catalog.open(web.site("http://catalog:80")) catch _ { panic("the rate is given") }
  for _ in 0..3 {
    (hub, rim) = sizes(edit catalog) catch _ { break }
    parts = [hub, rim].map(size => size.to_int() else panic("it's a request's number"))
    uses.push(Use { parts, at_ms: (Clock.monotonic() - start).ms() })
  }

  uses
}

// A turn comes every 2 s, and the server either answers it or refuses it with a wait.
test "a part is fresh when it's used, unless neither lasts from one turn to the next" (
  hub_lifetime: Lifetime,
  rim_lifetime: Lifetime,
  turns: Turns,
) {
  var arrivals_ms = List<Int>(), refusals = 0
  outcome = with_peers(
    1h,
    [test_peers.Server { port: 80 }],
    [],
    (event, received) => {
      message = test_peers.read_http_message(edit received) else return []
      number = arrivals_ms.size
      arrivals_ms.push(event.at_ms)
      if number == 0 { return rate(1, 2) }
      if turns.get(number - 1) is some(some(wait)) {
        refusals += 1
        return refusal(wait)
      }

      if message.starts_with("GET /hubs/") {
        hub_reply(number, "max-age={hub_lifetime}")
      } else {
        rim_reply(number, "max-age={rim_lifetime}")
      }
    },
    () => use_numbered_parts(),
  )

  uses = outcome.result else panic("the lookups didn't finish")
  expect uses.size == 3 or refusals > 3
  for use in uses {
    for (number, lifetime) in [(use.parts[0], hub_lifetime), (use.parts[1], rim_lifetime)] {
      age_ms = use.at_ms - arrivals_ms[number]
      if max(hub_lifetime, rim_lifetime) > 2 {
        expect age_ms < lifetime * 1_000
      } else {
        expect age_ms < 2_050  // It's no older than the turn before.
      }
    }
  }
}
