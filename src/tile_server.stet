// Fetches tiles over HTTP.
import tasks
import web
import ./atlas { Answer }
import ./mercator { Tile }
import ./sheet
import ./source { Source }

// A browser makes as many calls at once, so a county's server is used to it.
const calls_at_once = 6

// `template` is the address without its host. It may hold a key, so it's never printed.
pub type TileServer { api: web.Client, template: Text, pub readonly source: Source }

// Returns none unless the address has places for {z}, {x} and {y}.
pub fn at(address: Url, take source: Source) -> TileServer? {
  parts = try Url.raw_parts(Str(address))
  template: Text = if parts.query is some(query) { "{parts.path}?{query}" } else { parts.path }
  if not [`{z}`, `{x}`, `{y}`].all(place => template.contains(place)) { return none }

  site = web.origin_site(address) catch _ { return none }
  api = web.Client { site, timeout: 30s, retry: web.Retry { statuses: [429, 500, 502, 503, 504] } }
  server = TileServer { api, template, source }
  if server.path_of(Tile { x: 0, y: 0 }) is none { none } else { server }
}

fn TileServer.path_of(self, tile: Tile) -> Url? {
  path = @template.replace(`{z}`, "{@source.zoom}")
  Url.inside("/", path.replace(`{x}`, "{tile.x}").replace(`{y}`, "{tile.y}"))
}

pub fn TileServer.fetch_all(self, tiles: [Tile]) -> List<Answer> {
  tasks.map(tiles, max_tasks: calls_at_once, tile => @fetch(tile))
}

fn TileServer.fetch(self, tile: Tile) -> Answer {
  // No failure passes for a tile: the server's last answer was a 200 or a 204, or a 404 if it's
  // sparse.
  claim if result is not :missing(_) {
    last web.Client.send returned reply and is_tile(reply, @source.is_sparse)
  }

  path = @path_of(tile) else panic("one tile's address is as valid as another's")
  request = web.Request { decompress: true, max_redirects: 5 }
  sent = @api.send(path, request)

  // A 404's headers may name an edition, and the client drops them if it can't read the body.
  if @source.is_sparse and sent is :truncated(404, _) | :too_large(404, :body | :decompressed) {
    again = @api.send(path, web.Request { ..request, decompress: false, status_only: true })
    if again is :response(response) and response.status == 404 { return @answer_from(again, tile) }
  }

  @answer_from(sent, tile)
}

spec fn is_tile(sent: web.SendResult, is_sparse: Bool) -> Bool {
  sent is :response(response)
    and (response.status is 200 | 204 or is_sparse and response.status == 404)
}

fn TileServer.answer_from(self, sent: web.SendResult, tile: Tile) -> Answer {
  claim if result is not :missing(_) { is_tile(sent, @source.is_sparse) }

  // A sparse server's 404 is known as one, whatever its body has, and nothing else is.
  claim (result is :not_found(_))
    == (@source.is_sparse and sent is :response(response) and response.status == 404)

  :response(response) = sent else return :missing(sent.describe())
  edition = edition_in(response.headers, @source.edition_header)
  if @source.is_sparse and response.status == 404 { return :not_found(edition) }

  if response.status is not 200 | 204 { return :missing("the server answered {response.status}") }

  // A tile that's cut off between two layers would still be read, without the second.
  if response.truncated or response.maybe_truncated {
    return :missing("the server didn't give its length, so it may be cut short")
  }

  :sheet(sheet.read(response.body, edition, tile, @source.zoom, @source.schema) catch damage {
    return :missing(damage.message)
  })
}

// `Headers.get` would pass over a value that isn't UTF-8, and any line but the first. Tiles that
// differ only there would then seem to agree.
fn edition_in(headers: web.Headers, name: Str) -> Text? {
  var values = List<Text>()
  for (field, value) in headers.raw() {
    if field.equals_no_case_ascii(name) {
      values.push_unique(if value.utf8() is some(text) { text } else { Text.from_latin1(value) })
    }
  }

  if values.is_empty() { none } else { values.join(", ") }
}
