// Looks up hubs and rims in the shop's parts catalog, and caches each model until it expires.
import json { Json }
import lru { Lru }
import web
import ./connection { Connection, Unavailable }
import ./freshness
import ./parts { Hub, Listing, Rim }

// This many hubs are kept, and as many rims.
const max_cached_models = 10_000

pub type Catalog { server: Connection, hubs: Lru<Text, Cached<Hub>>, rims: Lru<Text, Cached<Rim>> }

data Cached<T> { listing: Listing<T>, expires: MonotonicTime }

// An answer that has already expired when it arrives isn't cached, and serves just one wheel.
type Answer<T> = cached(Cached<T>) | single_use(Listing<T>)

fn Answer.listing<T: Copy>(self) -> Listing<T> {
  match self {
    :cached(entry) => entry.listing
    :single_use(listing) => listing
  }
}

fn Answer.has_lapsed<T>(self, now: MonotonicTime) -> Bool {
  self is :cached(entry) and entry.expires <= now
}

pub data Parts { hub: Listing<Hub>, rim: Listing<Rim> }

pub fn Catalog.open(site: web.Site, max_models: Int = max_cached_models) -> Catalog {
  Catalog {
    server: Connection.open(site),
    hubs: Lru.new(max_entries: max_models, max_weight: 0),
    rims: Lru.new(max_entries: max_models, max_weight: 0),
  }
}

pub fn Catalog.finish(self) { @server.finish() }

// Returns one wheel's hub and rim, which have to be used at once.
//
// Either may expire while the other is fetched, and is then asked for again. That's done only once
// for each, since a catalog's answers may not last from one of its turns to the next.
pub fn Catalog.look_up(edit self, hub_model: Text, rim_model: Text) -> Parts {
  var hub = @look_up_hub(hub_model), rim = @look_up_rim(rim_model)
  var is_hub_renewed = false, is_rim_renewed = false
  loop {
    now = Clock.monotonic()
    if hub.has_lapsed(now) and not is_hub_renewed {
      hub = @fetch_hub(hub_model)
      is_hub_renewed = true
    } else if rim.has_lapsed(now) and not is_rim_renewed {
      rim = @fetch_rim(rim_model)
      is_rim_renewed = true
    } else {
      return Parts { hub: hub.listing(), rim: rim.listing() }
    }
  }
}

fn Catalog.look_up_hub(edit self, model: Text) -> Answer<Hub> {
  :cached(@hubs.get(model, Clock.monotonic()) else return @fetch_hub(model))
}

fn Catalog.look_up_rim(edit self, model: Text) -> Answer<Rim> {
  :cached(@rims.get(model, Clock.monotonic()) else return @fetch_rim(model))
}

fn Catalog.fetch_hub(edit self, model: Text) -> Answer<Hub> {
  fetch(edit @server, edit @hubs, model, "/hubs/{model}") catch e {
    fail Unavailable { reason: "can't look up hub \"{model}\": {e.reason}" }
  }
}

fn Catalog.fetch_rim(edit self, model: Text) -> Answer<Rim> {
  fetch(edit @server, edit @rims, model, "/rims/{model}") catch e {
    fail Unavailable { reason: "can't look up rim \"{model}\": {e.reason}" }
  }
}

// A model's absence is cached too, so a typo that's copied down the batch is asked about only once.
fn fetch<T: Json + Owned + Copy>(
  edit server: Connection,
  edit cache: Lru<Text, Cached<T>>,
  model: Text,
  path: Url,
) -> Answer<T> {
  exchange = server.get(path)
  listing = read_listing<T>(exchange.answer)
  :response(response) = exchange.answer else return :single_use(listing)

  // This counts from the request, since the answer may have been slow to arrive.
  expires = exchange.sent_at + freshness.lifetime(response)
  if expires <= Clock.monotonic() { return :single_use(listing) }

  entry = Cached { listing, expires }
  _ = cache.put(model, entry, weight: 0, expires: expires)
  :cached(entry)
}

fn read_listing<T: Json + Owned>(answer: web.SendResult) -> Listing<T> fails Unavailable {
  match answer {
    :response(response) if response.status == 200 => {
      part = json.decode<T>(response.body) catch e { return :absent(:unusable("{e}")) }
      :listed(part)
    }
    :response(response) if response.status is 404 | 410 => :absent(:unknown)
    // A name such as ".." can't go in a path.
    :invalid(_) => :absent(:unusable("its name can't be sent to the catalog"))
    else => fail Unavailable { reason: answer.describe() }
  }
}
