// These tests run the real main against a fake catalog, on a simulated network and clock.
import server/scenarios {
  Behavior, CommandResult, FakeResponse, PeerRequest, Peers, peer_address, run_command, set_peer,
  set_peer_behavior, start_command, write_file,
}

with scenarios

// ## The fake catalog

// The times are monotonic, since a simulation may set the date back.
data Arrival { route: Text, at: MonotonicTime }

shared type FakeCatalog {
  max_requests: Int = 3,
  cache_control: Text? = none,
  requests: List<Arrival> = [],
  replies: Map<Text, List<FakeResponse>> = Map(),  // by route, to give ahead of the usual answer
}

fn hub_json(left: (Int, Int), right: (Int, Int)) -> Text {
  flanges = [left, right].map(((d, w)) => "\{\"flange_diameter\": {d}, \"flange_offset\": {w}}")
  "\{\"left\": {flanges[0]}, \"right\": {flanges[1]}}"
}

FakeCatalog is Peers {
  fn respond(edit self, request: PeerRequest) -> FakeResponse {
    now = Clock.monotonic()
    @requests.push(Arrival { route: request.route.join(" "), at: now })

    // Every test checks the rate, at every request.
    expect @requests.count(earlier => now - earlier.at < 10s) <= @max_requests

    if edit @replies.get(request.route.join(" ")) is some(queue) and not queue.is_empty() {
      return queue.remove(0)
    }

    var response = @usual_answer(request)
    if @cache_control is some(rule) { response.headers.push(("cache-control", rule)) }
    response
  }
}

fn FakeCatalog.usual_answer(self, request: PeerRequest) -> FakeResponse {
  match request.route {
    ["GET", "limits"] => FakeResponse {
      body: "\{\"requests\": {@max_requests}, \"per_seconds\": 10}",
    }
    ["GET", "hubs", "F-10"] => FakeResponse { body: hub_json((38, 34), (38, 34)) }
    ["GET", "hubs", "R-10"] => FakeResponse { body: hub_json((58, 35), (45, 19)) }
    ["GET", "rims", "Open 700"] => FakeResponse { body: `{"effective_diameter": 602}` }
    else => FakeResponse { status: 404 }
  }
}

with Peers = FakeCatalog {}

// ## Running the tool

const header = "wheel,hub,rim,spokes,left_cross,right_cross,rim_offset\n"
const pair = "front,F-10,Open 700,28,2,2,\nrear,R-10,Open 700,32,3,3,3\n"
const command = "batch.csv --stock stock.txt"

const pair_list = """
  290 mm: 28 spokes
    14 for front, left (needs 290.22 mm)
    14 for front, right (needs 290.22 mm)

  292 mm: 32 spokes
    16 for rear, left (needs 291.59 mm)
    16 for rear, right (needs 292.65 mm)

  2 wheels: 2 to build, 0 flagged

  """

fn with_batch(rows: Str, scene: fn()) {
  variables: [Str] = ["CATALOG_URL={peer_address("catalog")}"]
  files: [(Str, [u8])] = [("batch.csv", "{header}{rows}"), ("stock.txt", "284\n290\n292\n294\n")]
  scenarios.run(main, autostart: false, settings: variables, files: files, scene)
}

// ## Tests

test "a batch that can be built gives a cut list and exits with 0" {
  with_batch(pair, () => {
    expect run_command(command) == CommandResult { stdout: pair_list }
  })
}

test "wheels that can't be built are flagged, the rest are listed, and it exits with 1" {
  rows = """
    steep,R-10,Open 700,32,3,4,
    typo,R-1O,Open 700,32,3,3,
    radial,R-10,Open 700,32,0,3,
    front,F-10,Open 700,28,2,2,
    """
  stdout = """
    290 mm: 28 spokes
      14 for front, left (needs 290.22 mm)
      14 for front, right (needs 290.22 mm)

    CAN'T BUILD steep
      right: 4-cross with 32 spokes makes an angle of 90.0°, which has to be below 90°

    CAN'T BUILD typo
      hub "R-1O" isn't in the catalog

    CAN'T BUILD radial
      left: needs 272.94 mm, and no stocked length is within tolerance

    4 wheels: 1 to build, 3 flagged

    """
  with_batch(rows, () => {
    expect run_command(command) == CommandResult { exit_code: 1, stdout }
  })
}

test "the builder can choose the tolerance" {
  with_batch(pair, () => {
    expect run_command("{command} --tolerance 0.65").exit_code == 0
    expect run_command("{command} --tolerance 0.64").stdout.contains("CAN'T BUILD rear")
    expect run_command("{command} --tolerance -1").exit_code == 2
  })
}

test "forty identical wheels ask about each model once, even one that isn't there" {
  hub = each("R-10", "R-1O")
  rows = List.filled_by(40, i => "wheel {i},{hub},Open 700,32,3,3,\n").join("")
  with_batch(rows, () => {
    run = run_command(command)
    heading = if hub == "R-10" { "292 mm: 1,280 spokes" } else { "CAN'T BUILD wheel 0" }
    expect run.stdout.starts_with(heading)
    expect Peers.requests.map(request => request.route)
      == ["GET limits", "GET hubs {hub}", "GET rims Open 700"]
  })
}

test "a hub whose spoke hole is null gets the usual one" {
  body = hub_json((58, 35), (45, 19)).replace("}}", `}, "spoke_hole_diameter": null}`)
  Peers.replies["GET hubs R-10"] = [FakeResponse { body }]
  with_batch(pair, () => {
    expect run_command(command) == CommandResult { stdout: pair_list }
  })
}

test "a cached hub that expires while its wheel waits for a rim isn't used" {
  Peers.max_requests = 1_000
  Peers.replies["GET hubs R-10"] = [
    FakeResponse { headers: [("cache-control", "max-age=1")], body: hub_json((38, 34), (38, 34)) },
  ]
  Peers.replies["GET rims Busy"] = [
    FakeResponse { status: 429, headers: [("retry-after", "3")] },
    FakeResponse { body: `{"effective_diameter": 602}` },
  ]

  // The front wheel gets the hub as it was, and the rear wheel gets it as it is now.
  with_batch("front,R-10,Open 700,28,2,2,\nrear,R-10,Busy,32,3,3,3\n", () => {
    expect run_command(command).stdout == pair_list
  })
}

fn refusal(message: Str) -> CommandResult {
  CommandResult { exit_code: 2, stderr: "spokes: {message}\n" }
}

test "bad input is refused before the catalog is asked" {
  with_batch(pair, () => {
    expect run_command("gone.csv --stock stock.txt") == refusal("gone.csv: no such file or folder")
    expect run_command("CATALOG_URL= {command}") == refusal("CATALOG_URL isn't set")
    expect run_command("CATALOG_URL=catalog {command}").exit_code == 2

    write_file("stock.txt", "290\nlong\n")
    expect run_command(command)
      == refusal("stock file: line 2: expected a length, such as 292 or 292.5")

    write_file("batch.csv", "{header}{pair}{pair}")
    expect run_command(command)
      == refusal(`batch file: line 4: there's already a wheel named "front"`)

    write_file("batch.csv", "")
    expect run_command(command) == refusal("batch file: there's no header row")

    write_file("batch.csv", header.replace("offset", "ofset") + pair)
    expect run_command(command)
      == refusal(`batch file: the header has an unknown column, "rim_ofset"`)
    expect Peers.requests.is_empty()
  })
}

test "if the catalog fails partway, there's no cut list" {
  with_batch(pair, () => {
    set_peer_behavior("catalog", Behavior { path: "/hubs/R-10", response: :status(503) })
    stderr = "spokes: can't look up hub \"R-10\": answered 503\n"
    expect run_command(command) == CommandResult { exit_code: 3, stderr }
  })
}

test "runs that follow one another keep to the rate together" {
  Peers.max_requests = each(1, 3, 7)
  with_batch(pair, () => {
    for _ in 0..3 { expect run_command(command).stdout == pair_list }
  })
}

test "a run that fails leaves the catalog ready for the next" {
  Peers.max_requests = 1
  Peers.replies["GET rims Open 700"] = [FakeResponse { status: 403 }]
  with_batch(pair, () => {
    stderr = "spokes: can't look up rim \"Open 700\": answered 403\n"
    expect run_command(command) == CommandResult { exit_code: 3, stderr }
    expect run_command(command).stdout == pair_list
  })
}

test "every request for the rate counts toward it, even one that's refused" {
  Peers.max_requests = each(4, 5)
  busy = FakeResponse { status: 503, headers: [("retry-after", "0")] }
  Peers.replies["GET limits"] = List.filled(each(1..=3), busy)
  with_batch(pair, () => {
    for _ in 0..2 { expect run_command(command).stdout == pair_list }
  })
}

test "a catalog that's down exits with 3" {
  with_batch(pair, () => {
    set_peer("catalog", :status(500))
    stderr = "spokes: can't get the catalog's request rate: answered 500\n"
    expect run_command(command) == CommandResult { exit_code: 3, stderr }
  })
}

test "whatever fails, the rate is kept, and the list is whole or isn't printed" {
  Peers.cache_control = each(none, some("max-age=1"), some("no-store"))
  with_batch(pair, () => {
    run = simulate(() => run_command(command))
    expect run.stdout == pair_list or (run.stdout == "" and run.exit_code != 0)
  })
}

test "a cut list that can't be written exits with 4" {
  with_batch(pair, () => {
    process = start_command(command)
    process.close_output()
    expect process.wait_for_exit(1m) == 4
  })
}
