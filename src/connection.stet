// Makes requests to the catalog server, one at a time and no faster than its stated rate.
//
// Requests are spaced evenly, and each gap starts when the answer before it has come. So a delay in
// the network can't bunch them up, and a run can leave the server ready for the next by waiting out
// one gap.
import json { Json }
import rate_limit { Window, WindowLimit }
import tasks
import web

pub type Connection { api: web.Client, spacing: WindowLimit, window: Window }

// The catalog gave no answer, so nothing is known about what was asked for.
pub data Unavailable { reason: Text }

// The server allows this many requests in any period of this length, which is at most a year.
data Rate is Json { requests: Requests, per_seconds: Period }
type Requests = Int where it >= 1
type Period = Int where 1 <= it <= 31_622_400

// Returns the shortest gap between requests that keeps to the rate.
fn Rate.gap_micros(self) -> Int {
  claim (result - 1) * @requests < @per_seconds * 1_000_000 <= result * @requests

  (@per_seconds * 1_000_000).ceil_div(@requests)
}

// Asks the server for its rate.
pub fn Connection.open(site: web.Site) -> Connection {
  api = web.Client { site }
  rate = read_rate(send_once(api, "/limits"))
  spacing = WindowLimit { n: 1, per: 1us * rate.gap_micros() }

  // That request counts too.
  var connection = Connection { api, spacing, window: Window.new() }
  connection.count_request()
  connection
}

fn read_rate(answer: web.SendResult) -> Rate fails Unavailable {
  match answer {
    :response(response) if response.status == 200 => json.decode<Rate>(response.body) catch e {
      fail Unavailable { reason: "{e}" }
    }
    else => fail Unavailable { reason: answer.describe() }
  }
}

pub fn Connection.get(edit self, path: Url) -> web.SendResult {
  @wait_for_turn()
  answer = send_once(@api, path)
  @count_request()
  answer
}

// Waits until another request would be allowed, so that the next run can start at once.
pub fn Connection.finish(self) { @wait_for_turn() }

fn Connection.wait_for_turn(self) {
  loop {
    delay = @window.time_until_refill(@spacing, Clock.monotonic())
    if delay <= 0s { return }
    sleep(delay)
  }
}

fn Connection.count_request(edit self) {
  if @window.try_take(@spacing, Clock.monotonic()) is :wait(_) {
    panic("a request was sent before its turn")
  }
}

// Without `:once`, the client resends a GET whose connection closes, and doesn't wait for a turn.
fn send_once(api: web.Client, path: Url) -> web.SendResult {
  api.send(path, web.Request { effect: :once })
}

fn sleep(delay: Duration) {
  if tasks.sleep(delay) is not :woke { fail Unavailable { reason: "the wait was interrupted" } }
}
