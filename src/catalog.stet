// Looks up hubs and rims in the shop's parts catalog.
import json { Json }
import web
import ./connection { Connection, Unavailable }
import ./parts { Hub, Listing, Rim }

pub type Catalog { server: Connection }

pub fn Catalog.open(site: web.Site) -> Catalog { Catalog { server: Connection.open(site) } }

pub fn Catalog.finish(self) { @server.finish() }

pub fn Catalog.hub(edit self, model: Str) -> Listing<Hub> {
  read_listing<Hub>(@server.get("/hubs/{model}"))
}

pub fn Catalog.rim(edit self, model: Str) -> Listing<Rim> {
  read_listing<Rim>(@server.get("/rims/{model}"))
}

fn read_listing<T: Json + Owned>(answer: web.SendResult) -> Listing<T> fails Unavailable {
  match answer {
    :response(response) if response.status == 200 => {
      part = json.decode<T>(response.body) catch e { return :absent(:unusable("{e}")) }
      :listed(part)
    }
    :response(response) if response.status is 404 | 410 => :absent(:unknown)
    // A name such as ".." can't go in a path.
    :invalid(_) => :absent(:unusable("its name can't be sent to the catalog"))
    else => fail Unavailable { reason: answer.describe() }
  }
}
