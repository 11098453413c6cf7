// Looks up hubs and rims in the shop's parts catalog, and caches each model until it expires.
import json { Json }
import lru { Lru }
import web
import ./connection { Connection, Unavailable }
import ./freshness
import ./parts { Hub, Listing, Rim }

// This many hubs are kept, and as many rims.
const max_cached_models = 10_000

pub type Catalog {
  server: Connection,
  hubs: Lru<Text, Listing<Hub>>,
  rims: Lru<Text, Listing<Rim>>,
}

pub fn Catalog.open(site: web.Site, max_models: Int = max_cached_models) -> Catalog {
  Catalog {
    server: Connection.open(site),
    hubs: Lru.new(max_entries: max_models, max_weight: 0),
    rims: Lru.new(max_entries: max_models, max_weight: 0),
  }
}

pub fn Catalog.finish(self) { @server.finish() }

pub fn Catalog.hub(edit self, model: Text) -> Listing<Hub> {
  look_up(edit @server, edit @hubs, model, "/hubs/{model}")
}

pub fn Catalog.rim(edit self, model: Text) -> Listing<Rim> {
  look_up(edit @server, edit @rims, model, "/rims/{model}")
}

// A model's absence is cached too, so a typo that's copied down the batch is asked about only once.
fn look_up<T: Json + Owned + Copy>(
  edit server: Connection,
  edit cache: Lru<Text, Listing<T>>,
  model: Text,
  path: Url,
) -> Listing<T> {
  if cache.get(model, Clock.monotonic()) is some(listing) { return listing }

  exchange = server.get(path)
  listing = read_listing<T>(exchange.answer)
  if exchange.answer is :response(response) {
    // This counts from the request, since the answer may have been slow to arrive.
    expires = exchange.sent_at + freshness.lifetime(response)
    _ = cache.put(model, listing, weight: 0, expires: expires)
  }

  listing
}

fn read_listing<T: Json + Owned>(answer: web.SendResult) -> Listing<T> fails Unavailable {
  match answer {
    :response(response) if response.status == 200 => {
      part = json.decode<T>(response.body) catch e { return :absent(:unusable("{e}")) }
      :listed(part)
    }
    :response(response) if response.status is 404 | 410 => :absent(:unknown)
    // A name such as ".." can't go in a path.
    :invalid(_) => :absent(:unusable("its name can't be sent to the catalog"))
    else => fail Unavailable { reason: answer.describe() }
  }
}
