// Makes requests to the catalog server, one at a time and no faster than its stated rate.
//
// Requests are spaced evenly, and each gap starts when the answer before it has come. So a delay in
// the network can't bunch them up, and a run can leave the server ready for the next by waiting out
// one gap.
import json { Json }
import rate_limit { Window, WindowLimit }
import tasks
import web

const max_attempts = 4

pub type Connection { api: web.Client, spacing: WindowLimit, window: Window }

pub data Exchange { sent_at: MonotonicTime, answer: web.SendResult }

// The catalog gave no answer, so nothing is known about what was asked for.
pub data Unavailable { reason: Text }

// The server allows this many requests in any period of this length, which is at most a year.
data Rate is Json { requests: Requests, per_seconds: Period }
type Requests = Int where it >= 1
type Period = Int where 1 <= it <= 31_622_400

// Returns the shortest gap between requests that keeps to the rate.
fn Rate.gap_micros(self) -> Int {
  claim (result - 1) * @requests < @per_seconds * 1_000_000 <= result * @requests

  (@per_seconds * 1_000_000).ceil_div(@requests)
}

// Asks the server for its rate.
pub fn Connection.open(site: web.Site) -> Connection {
  api = web.Client { site }
  (answer, requests) = ask_for_rate(api)
  spacing = WindowLimit { n: 1, per: 1us * read_rate(answer).gap_micros() }

  // Those requests count too. They weren't spaced by the rate, so each takes its turn now.
  var connection = Connection { api, spacing, window: Window.new() }
  for _ in 0..requests {
    connection.wait_for_turn()
    connection.count_request()
  }

  connection
}

// Returns the last answer, and the number of requests that it took. With no rate to go by, this
// only asks again if the server says when it may.
fn ask_for_rate(api: web.Client) -> (web.SendResult, Int) {
  var answer = send_once(api, "/limits"), requests = 1
  while requests < max_attempts {
    wait_as_asked(requested_wait(answer) else break)
    answer = send_once(api, "/limits")
    requests += 1
  }

  (answer, requests)
}

fn read_rate(answer: web.SendResult) -> Rate fails Unavailable {
  match answer {
    :response(response) if response.status == 200 => json.decode<Rate>(response.body) catch e {
      fail Unavailable { reason: "{e}" }
    }
    else => fail Unavailable { reason: answer.describe() }
  }
}

// Tries again after a failure that may pass, and returns the last attempt.
pub fn Connection.get(edit self, path: Url) -> Exchange {
  var attempt = @send_in_turn(path), backoff = 1s
  for _ in 1..max_attempts {
    if not may_pass(attempt.answer) { break }
    if requested_wait(attempt.answer) is some(delay) {
      wait_as_asked(delay)
    } else {
      sleep(backoff)
    }

    backoff *= 2
    attempt = @send_in_turn(path)
  }

  attempt
}

fn may_pass(answer: web.SendResult) -> Bool {
  match answer {
    :response(response) => response.status is 408 | 429 | 500 | 502 | 503 | 504
    :not_sent(reason) => not reason.is_lasting()
    :truncated(_, _) | :lost(_) | :timed_out => true
    :too_large(_, _) | :invalid(_) | :canceled(_) => false
  }
}

// Returns the wait that a refusal's Retry-After asks for.
fn requested_wait(answer: web.SendResult) -> Duration? {
  :response(response) = answer else return none
  if may_pass(answer) { response.retry_after(Clock.now()) } else { none }
}

// The wait may be long, so the builder is told why nothing is happening.
fn wait_as_asked(delay: Duration) {
  Log.line("spokes: the catalog asked for a wait of {delay}")
  sleep(delay)
}

fn Connection.send_in_turn(edit self, path: Url) -> Exchange {
  @wait_for_turn()
  sent_at = Clock.monotonic()
  answer = send_once(@api, path)
  @count_request()
  Exchange { sent_at, answer }
}

// Waits until another request would be allowed, so that the next run can start at once.
pub fn Connection.finish(self) { @wait_for_turn() }

fn Connection.wait_for_turn(self) {
  loop {
    delay = @window.time_until_refill(@spacing, Clock.monotonic())
    if delay <= 0s { return }
    sleep(delay)
  }
}

fn Connection.count_request(edit self) {
  if @window.try_take(@spacing, Clock.monotonic()) is :wait(_) {
    panic("a request was sent before its turn")
  }
}

// Without `:once`, the client resends a GET whose connection closes, and doesn't wait for a turn.
fn send_once(api: web.Client, path: Url) -> web.SendResult {
  api.send(path, web.Request { effect: :once })
}

fn sleep(delay: Duration) {
  if tasks.sleep(delay) is not :woke { fail Unavailable { reason: "the wait was interrupted" } }
}
