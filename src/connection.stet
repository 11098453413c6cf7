// Makes requests to the catalog server.
import web

pub type Connection { api: web.Client }

// The catalog gave no answer, so nothing is known about what was asked for.
pub data Unavailable { reason: Text }

pub fn Connection.open(site: web.Site) -> Connection { Connection { api: web.Client { site } } }

pub fn Connection.get(edit self, path: Url) -> web.SendResult { @api.send(path, web.Request {}) }
