// Looks up hubs and rims in the shop's parts catalog, and caches each model until it expires.
import json { Json }
import lru { Lru }
import web
import ./connection { Connection, Unavailable }
import ./freshness
import ./parts { Hub, Listing, Rim }

// This many hubs are kept, and as many rims.
const max_cached_models = 10_000

// The most times that one wheel's parts are asked for again. It's enough for any three refusals.
const max_renewals = 8

pub type Catalog { server: Connection, hubs: Lru<Text, Cached<Hub>>, rims: Lru<Text, Cached<Rim>> }
  claim can_store(@hubs) and can_store(@rims)

spec fn can_store<T: Copy>(cache: Lru<Text, Cached<T>>) -> Bool {
  lru.is_well_formed(cache) and cache.max_weight >= 0
}

data Cached<T> { listing: Listing<T>, expires: MonotonicTime }

// An answer that has already expired when it arrives isn't cached, and serves just one wheel.
type Answer<T> = cached(Cached<T>) | single_use(Listing<T>)

fn Answer.listing<T: Copy>(self) -> Listing<T> {
  match self {
    :cached(entry) => entry.listing
    :single_use(listing) => listing
  }
}

fn Answer.has_lapsed<T>(self, now: MonotonicTime) -> Bool {
  self is :cached(entry) and entry.expires <= now
}

// The HTTP client reads the clock too, so the claims need a name for this module's own readings.
fn read_clock() -> MonotonicTime {
  claim Clock.monotonic returned result

  Clock.monotonic()
}

pub data Parts { hub: Listing<Hub>, rim: Listing<Rim> }

pub fn Catalog.open(site: web.Site, max_models: Int = max_cached_models) -> Catalog {
  Catalog {
    server: Connection.open(site),
    hubs: Lru.new(max_entries: max_models, max_weight: 0),
    rims: Lru.new(max_entries: max_models, max_weight: 0),
  }
}

pub fn Catalog.finish(self) { @server.finish() }

// The cache has this listing for the model, and it hasn't expired.
spec fn holds_fresh<T: Copy>(
  cache: Lru<Text, Cached<T>>,
  model: Text,
  listing: Listing<T>,
  now: MonotonicTime,
) -> Bool {
  lru.value_of(cache, model) is some(entry)
    and identical(entry.listing, listing)
    and now < entry.expires
}

spec fn holds<T: Copy>(cache: Lru<Text, Cached<T>>, model: Text, answer: Answer<T>) -> Bool {
  answer is :cached(entry) and identical(lru.value_of(cache, model), some(entry))
}

spec fn gains_nothing<T: Copy>(cache: Lru<Text, Cached<T>>, before: Lru<Text, Cached<T>>) -> Bool {
  every model: Text { lru.keeps_or_loses(cache, before, model) }
}

// By some reading of the clock, the cache doesn't have the model, or it has expired.
spec fn is_due<T: Copy>(cache: Lru<Text, Cached<T>>, model: Text) -> Bool {
  any read_clock returned now {
    not (lru.live_value_of(cache, model, now) is some(entry) and now < entry.expires)
  }
}

spec fn was_hub_fetched(model: Text, answer: Answer<Hub>) -> Bool {
  any Catalog.fetch_hub(_, asked) returned given { asked == model and identical(given, answer) }
}

spec fn was_rim_fetched(model: Text, answer: Answer<Rim>) -> Bool {
  any Catalog.fetch_rim(_, asked) returned given { asked == model and identical(given, answer) }
}

// Returns one wheel's hub and rim, which have to be used at once.
//
// Either may expire while the other is fetched, and is then asked for again. A catalog's answers
// may not last from one of its turns to the next, so that stops once both are renewed with no
// retry.
pub fn Catalog.look_up(edit self, hub_model: Text, rim_model: Text) -> Parts {
  // A part was either fetched for this wheel, or hasn't expired by the last reading of the clock.
  claim if succeeds {
    (any Catalog.fetch_hub(_, model) returned answer {
      model == hub_model and identical(answer.listing(), result.hub)
    }) or (last read_clock returned now and holds_fresh(old @hubs, hub_model, result.hub, now))
  }

  claim if succeeds {
    (any Catalog.fetch_rim(_, model) returned answer {
      model == rim_model and identical(answer.listing(), result.rim)
    }) or (last read_clock returned now and holds_fresh(old @rims, rim_model, result.rim, now))
  }

  // That reading comes after every request and every wait.
  claim if succeeds {
    after Connection.get returned _ { read_clock called }
  }

  claim never uses tasks except [Connection.get]

  // Only a fetch adds to the cache, so using a model doesn't prolong it.
  claim if succeeds { Catalog.fetch_hub called or gains_nothing(@hubs, old @hubs) }
  claim if succeeds { Catalog.fetch_rim called or gains_nothing(@rims, old @rims) }

  // A model isn't asked for while it's cached and fresh.
  claim before Catalog.fetch_hub(_, model) { model == hub_model and is_due(old @hubs, model) }
  claim before Catalog.fetch_rim(_, model) { model == rim_model and is_due(old @rims, model) }

  var hub = @look_up_hub(hub_model), rim = @look_up_rim(rim_model)
  var is_hub_renewed = false, is_rim_renewed = false, renewals = 0
  loop {
    invariant was_hub_fetched(hub_model, hub)
      or (not is_hub_renewed and holds(old @hubs, hub_model, hub))
    invariant was_rim_fetched(rim_model, rim)
      or (not is_rim_renewed and holds(old @rims, rim_model, rim))
    invariant is_due(old @hubs, hub_model) or holds(old @hubs, hub_model, hub)
    invariant is_due(old @rims, rim_model) or holds(old @rims, rim_model, rim)
    invariant Catalog.fetch_hub called or gains_nothing(@hubs, old @hubs)
    invariant Catalog.fetch_rim called or gains_nothing(@rims, old @rims)

    now = read_clock()
    is_hub_due = hub.has_lapsed(now) and not is_hub_renewed
    is_rim_due = rim.has_lapsed(now) and not is_rim_renewed
    if not is_hub_due and not is_rim_due { return Parts { hub: hub.listing(), rim: rim.listing() } }
    if renewals == max_renewals {
      fail Unavailable {
        reason: "hub \"{hub_model}\" and rim \"{rim_model}\" keep expiring before both are there",
      }
    }

    renewals += 1
    earlier_retries = @server.retries
    if is_hub_due {
      hub = @fetch_hub(hub_model)
      is_hub_renewed = true
    } else {
      rim = @fetch_rim(rim_model)
      is_rim_renewed = true
    }

    // A part that expires during a retry may well last through a single turn.
    if @server.retries > earlier_retries {
      is_hub_renewed = false
      is_rim_renewed = false
    }
  }
}

fn Catalog.look_up_hub(edit self, model: Text) -> Answer<Hub> {
  :cached(@hubs.get(model, read_clock()) else return @fetch_hub(model))
}

fn Catalog.look_up_rim(edit self, model: Text) -> Answer<Rim> {
  :cached(@rims.get(model, read_clock()) else return @fetch_rim(model))
}

fn Catalog.fetch_hub(edit self, model: Text) -> Answer<Hub> {
  fetch(edit @server, edit @hubs, model, "/hubs/{model}") catch e {
    fail Unavailable { reason: "can't look up hub \"{model}\": {e.reason}" }
  }
}

fn Catalog.fetch_rim(edit self, model: Text) -> Answer<Rim> {
  fetch(edit @server, edit @rims, model, "/rims/{model}") catch e {
    fail Unavailable { reason: "can't look up rim \"{model}\": {e.reason}" }
  }
}

// A model's absence is cached too, so a typo that's copied down the batch is asked about only once.
fn fetch<T: Json + Owned + Copy>(
  edit server: Connection,
  edit cache: Lru<Text, Cached<T>>,
  model: Text,
  path: Url,
) -> Answer<T> {
  proved require can_store(cache)
  claim can_store(cache)

  // The listing is the server's, and it expires when that answer says, counting from its request.
  claim if succeeds {
    last Connection.get(_, asked) returned exchange
      and asked == path
      and identical(result.listing(), read_listing<T>(exchange.answer))
      and if result is :cached(entry) {
        exchange.answer is :response(response)
          and entry.expires == exchange.sent_at + freshness.lifetime(response)
      }
  }

  // It's kept under its own model, and no other model's entry is changed or prolonged.
  claim if succeeds and result is :cached(_) { holds(cache, model, result) }

  claim every other: Text {
    (succeeds and result is :cached(_) and other == model)
      or lru.keeps_or_loses(cache, old cache, other)
  }

  exchange = server.get(path)
  listing = read_listing<T>(exchange.answer)
  :response(response) = exchange.answer else return :single_use(listing)

  // This counts from the request, since the answer may have been slow to arrive.
  expires = exchange.sent_at + freshness.lifetime(response)
  if expires <= read_clock() { return :single_use(listing) }

  entry = Cached { listing, expires }
  _ = cache.put(model, entry, weight: 0, expires: expires)
  :cached(entry)
}

fn read_listing<T: Json + Owned>(answer: web.SendResult) -> Listing<T> fails Unavailable {
  match answer {
    :response(response) if response.status == 200 => {
      part = json.decode<T>(response.body) catch e { return :absent(:unusable("{e}")) }
      :listed(part)
    }
    :response(response) if response.status is 404 | 410 => :absent(:unknown)
    // A name such as ".." can't go in a path.
    :invalid(_) => :absent(:unusable("its name can't be sent to the catalog"))
    else => fail Unavailable { reason: answer.describe() }
  }
}
