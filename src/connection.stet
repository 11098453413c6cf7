// Makes requests to the catalog server, one at a time and no faster than its stated rate.
//
// Requests are spaced evenly, and each gap starts when the answer before it has come. So a delay in
// the network can't bunch them up, and a run can leave the server ready for the next by waiting out
// one gap.
import json { Json }
import rate_limit { Window, WindowLimit, micros_of }
import tasks
import time
import web

const max_attempts = 4
const first_backoff = 1s

// A copy would have turns of its own, so there can't be one.
pub unique type Connection {
  api: web.Client,
  spacing: WindowLimit,
  window: Window,
  pub readonly retries: Int = 0,  // how many times a lookup has been tried again
}
  claim is_busy_for_a_gap(@window, @spacing)

  // The gap never changes, and a turn is never brought forward.
  claim every method {
    @spacing == old @spacing and @next_turn() >= old @next_turn()
  }

// The window allows nothing until a whole gap after the last request that it counted.
spec fn is_busy_for_a_gap(window: Window, spacing: WindowLimit) -> Bool {
  spacing.n == 1
    and window.is_well_formed(spacing)
    and window.used_at(spacing, window.last_seen_micros() + spacing.per.micros() - 1) > 0
}

// When the next request may be sent, in microseconds on the monotonic clock.
spec fn Connection.next_turn(self) -> Int { @window.last_seen_micros() + @spacing.per.micros() }

// The clock has been read, and showed this time or a later one.
spec fn clock_has_reached(time: Int) -> Bool {
  any Clock.monotonic returned now { micros_of(now) >= time }
}

pub data Exchange { sent_at: MonotonicTime, answer: web.SendResult }

// The catalog gave no answer, so nothing is known about what was asked for.
pub data Unavailable { reason: Text }

// The server allows this many requests in any period of this length, which is at most a year.
data Rate is Json { requests: Requests, per_seconds: Period }
type Requests = Int where it >= 1
type Period = Int where 1 <= it <= 31_622_400

// Returns the shortest gap between requests that keeps to the rate.
fn Rate.gap_micros(self) -> Int {
  claim (result - 1) * @requests < @per_seconds * 1_000_000 <= result * @requests

  (@per_seconds * 1_000_000).ceil_div(@requests)
}

// Requests that are a gap apart keep to the rate: no period holds one more than it allows.
pub proof fn spaced_requests_keep_to_rate(rate: Rate, times: [Int], first: Int) {
  require every i in 1..times.size { times[i] - times[i - 1] >= rate.gap_micros() }
  require 0 <= first and first + rate.requests < times.size
  claim times[first + rate.requests] - times[first] >= rate.per_seconds * 1_000_000

  prove every n in 0..=rate.requests { times[first + n] - times[first] >= n * rate.gap_micros() }
}

// Asks the server for its rate.
pub fn Connection.open(site: web.Site) -> Connection {
  // The gap is the one for the rate that the server stated, and the first lookup waits for it too.
  claim if succeeds {
    any read_rate returned rate { result.spacing.per.micros() == rate.gap_micros() }
  }

  claim if succeeds {
    after ask_for_rate returned _ {
      any Clock.monotonic returned now {
        result.next_turn() >= micros_of(now) + result.spacing.per.micros()
      }
    }
  }

  api = web.Client { site }
  (answer, requests) = ask_for_rate(api)
  spacing = WindowLimit { n: 1, per: 1us * read_rate(answer).gap_micros() }

  // Those requests count too. They weren't spaced by the rate, so each takes its turn now.
  var window = Window.new()
  count_request(edit window, spacing)
  var connection = Connection { api, spacing, window }
  for _ in 1..requests {
    connection.wait_for_turn()
    count_request(edit connection.window, spacing)
  }

  connection
}

// Returns the last answer, and the number of requests that it took. With no rate to go by, this
// only asks again if the server says when it may, and no sooner than after a failed lookup.
fn ask_for_rate(api: web.Client) -> (web.SendResult, Int) {
  var answer = send_once(api, "/limits"), requests = 1, backoff = first_backoff
  while requests < max_attempts {
    delay = requested_wait(answer) else break
    if delay >= backoff { wait_as_asked(delay) } else { sleep(backoff) }
    backoff *= 2
    answer = send_once(api, "/limits")
    requests += 1
  }

  (answer, requests)
}

fn read_rate(answer: web.SendResult) -> Rate fails Unavailable {
  match answer {
    :response(response) if response.status == 200 => json.decode<Rate>(response.body) catch e {
      fail Unavailable { reason: "{e}" }
    }
    else => fail Unavailable { reason: answer.describe() }
  }
}

// Tries again after a failure that may pass, and returns the last attempt.
pub fn Connection.get(edit self, path: Url) -> Exchange {
  claim before Connection.send_in_turn(_, asked) { asked == path }
  claim if succeeds {
    last Connection.send_in_turn returned sent and identical(result, mark_if_cut_off(sent))
  }

  var attempt = mark_if_cut_off(@send_in_turn(path)), backoff = first_backoff
  for _ in 1..max_attempts {
    if not may_pass(attempt.answer) { break }
    if requested_wait(attempt.answer) is some(delay) {
      wait_as_asked(delay)
    } else {
      sleep(backoff)
    }

    backoff *= 2
    @retries += 1
    attempt = mark_if_cut_off(@send_in_turn(path))
  }

  attempt
}

// Keeps part of an entry from being read as the whole of it.
fn mark_if_cut_off(take exchange: Exchange) -> Exchange {
  claim result.sent_at == old exchange.sent_at
  claim result.answer is :truncated(_, _) | :too_large(_, _)
    or identical(result.answer, old exchange.answer)

  if exchange.answer is :response(response) and response.status == 200 {
    if response.truncated {
      return Exchange { ..exchange, answer: :too_large(200, :body) }
    }

    // A body with no length ends where its connection does, so only its JSON shows that it's whole.
    if response.maybe_truncated and not is_json(response.body) {
      return Exchange { ..exchange, answer: :truncated(200, :ended_early) }
    }
  }

  exchange
}

fn is_json(body: [u8]) -> Bool {
  not (json.find_error(body, from_request: false) is some(e) and e.cause is :not_json)
}

fn may_pass(answer: web.SendResult) -> Bool {
  match answer {
    :response(response) => response.status is 408 | 429 | 500 | 502 | 503 | 504
    :not_sent(reason) => not reason.is_lasting()
    :truncated(_, _) | :lost(_) | :timed_out => true
    :too_large(_, _) | :invalid(_) | :canceled(_) => false
  }
}

// Returns the wait that a refusal's Retry-After asks for. A date counts from the server's own date
// if it sent one, since the two clocks may differ.
fn requested_wait(answer: web.SendResult) -> Duration? {
  :response(response) = answer else return none
  if not may_pass(answer) { return none }

  now = Clock.now()
  response.retry_after(time.parse_http(response.header("date") else "", now) else now)
}

// The wait may be long, so the builder is told why nothing is happening.
fn wait_as_asked(delay: Duration) {
  Log.line("spokes: the catalog asked for a wait of {delay}")
  sleep(delay)
}

fn Connection.send_in_turn(edit self, path: Url) -> Exchange {
  // It sends one request, once its turn has come, and the next turn is a whole gap after the
  // answer.
  claim send_once.calls.size <= 1
  claim if succeeds {
    any send_once(_, asked) returned answer { asked == path and identical(answer, result.answer) }
  }

  claim before send_once { clock_has_reached(old @next_turn()) }
  claim after send_once returned _ {
    any Clock.monotonic returned now { @next_turn() >= micros_of(now) + @spacing.per.micros() }
  }

  @wait_for_turn()
  sent_at = Clock.monotonic()
  answer = send_once(@api, path)
  count_request(edit @window, @spacing)
  Exchange { sent_at, answer }
}

// Waits until another request would be allowed, so that the next run can start at once.
pub fn Connection.finish(self) {
  claim if succeeds { clock_has_reached(@next_turn()) }

  @wait_for_turn()
}

fn Connection.wait_for_turn(self) {
  claim if succeeds { clock_has_reached(@next_turn()) }

  loop {
    now = Clock.monotonic()
    proof rate_limit.used_never_grows(@window, @spacing, micros_of(now), @next_turn() - 1)
    if @window.remaining(@spacing, now) > 0 { return }
    sleep(@window.time_until_refill(@spacing, now))
  }
}

// Counts a request whose answer has just come.
fn count_request(edit window: Window, spacing: WindowLimit) {
  proved require spacing.n == 1 and window.is_well_formed(spacing)
  claim is_busy_for_a_gap(window, spacing)
  claim any Clock.monotonic returned now {
    window.last_seen_micros() == max(old window.last_seen_micros(), micros_of(now))
  }

  now = Clock.monotonic()
  spec before = window
  if window.try_take(spacing, now) is :wait(_) { panic("a request was sent before its turn") }
  proof rate_limit.take_keeps_well_formed(before, window, spacing, now, 1)
  spec last_busy = window.last_seen_micros() + spacing.per.micros() - 1
  proof rate_limit.take_counts_once(before, window, spacing, now, 1, last_busy)
}

// Without `:once`, the client resends a GET whose connection closes, and doesn't wait for a turn.
// Without `truncate_body`, it drops the Retry-After of a refusal whose body breaks off.
fn send_once(api: web.Client, path: Url) -> web.SendResult {
  claim any web.Client.send(_, asked, _) returned answer {
    asked == path and identical(answer, result)
  }

  claim Http.send.calls.size <= 1
  claim before Http.send(_, _, request) { request.effect is :once }

  api.send(path, web.Request { effect: :once, truncate_body: true })
}

fn sleep(delay: Duration) {
  if tasks.sleep(delay) is not :woke { fail Unavailable { reason: "the wait was interrupted" } }
}
