import ./county { Plot, tile_at }

fn server_at(address: Url, is_sparse: Bool = false) -> TileServer? {
  at(address, Source { ..county.source_of(:parcel), is_sparse })
}

fn answer_to(take replies: List<web.SendResult>, is_sparse: Bool = false) -> Answer {
  server = server_at(`https://maps.example/{z}/{y}/{x}.pbf?key=k`, is_sparse)
    else panic("that's a template")
  var http = web.FakeHttp { replies }
  with Http = edit http { server.fetch(tile_at(1, 0)) }
}

fn whole_tile() -> web.Response {
  body = county.draw([Plot { id: 1, rectangles: [(120, 20, 130, 30)] }], tile_at(1, 0))
  web.Response { status: 200, body }
}

test "an address needs a place for each number" {
  server = server_at(`https://maps.example/{z}/{y}/{x}.pbf?key=k`) else panic("that's a template")
  expect server.path_of(Tile { x: 3, y: 4 }) is some(path) and Str(path) == "/16/4/3.pbf?key=k"
  expect server_at(`https://maps.example/{z}/{x}.pbf`) is none
}

test "a busy server is asked again" {
  expect answer_to([web.reply(503), :response(whole_tile())]) is :sheet(sheet)
    and sheet.pieces.size == 1
}

test "a tile gets four tries" {
  failures = each(3, 4)
  answer = answer_to(List.filled(failures, web.reply(500)) + [:response(whole_tile())])
  expect (answer is :sheet(_)) == (failures == 3)
}

test "no other status is a tile, even with a sound body" {
  status: u16 = each(202, 206, 304, 403)
  expect answer_to([:response(web.Response { ..whole_tile(), status })])
    == :missing("the server answered {status}")
}

test "204 is an empty tile, but 404 is a missing one" {
  expect answer_to([web.reply(204)]) == :sheet(sheet.Sheet { edition: none })
  expect answer_to([web.reply(404)]) == :missing("the server answered 404")
}

test "at a sparse server a 404 is an empty tile, whatever its body has" {
  response = each(
    whole_tile(),
    web.Response { status: 404 },
    web.Response { status: 404, body: copy "<html>Not found</html>".bytes, maybe_truncated: true },
  )
  earlier = List.filled(each(0, 3), web.reply(503))
  expect answer_to(earlier + [:response(web.Response { ..response, status: 404 })], is_sparse: true)
    == :not_found(none)
}

fn unreadable_404() -> web.SendResult {
  each(
    web.SendResult.truncated(404, :ended_early),
    web.SendResult.truncated(404, :bad_gzip),
    web.SendResult.too_large(404, :body),
    web.SendResult.too_large(404, :decompressed),
  )
}

test "a 404 whose body can't be read is asked for again for its edition, if the server is sparse" {
  headers = web.Headers { head: copy "x-edition: e2\r\n".bytes }
  replies: List<web.SendResult> = [
    unreadable_404(),
    :response(web.Response { status: 404, headers }),
  ]
  expect answer_to(replies, is_sparse: true) == :not_found("e2")
  expect answer_to(replies) == :missing(replies[0].describe())
}

test "it's missing if that isn't a 404 too, or if its headers can't be read" {
  first = unreadable_404()
  again = each(web.reply(200), web.reply(204), web.reply(403), web.SendResult.timed_out)
  expect answer_to([first] + List.filled(4, again), is_sparse: true) == :missing(first.describe())
  expect answer_to([:too_large(404, :headers), web.reply(404)], is_sparse: true) is :missing(_)
}

test "any other result is the same at a sparse server" {
  status: u16 = each(200, 204, 302, 400, 403, 405, 410, 503)
  sent = each(
    web.SendResult.response(web.Response { ..whole_tile(), status }),
    web.reply(status, "<html>Not found</html>"),
    web.SendResult.truncated(status, :ended_early),
    web.SendResult.too_large(status, :body),
    web.SendResult.timed_out,
  )
  expect answer_to(List.filled(4, sent), is_sparse: true) == answer_to(List.filled(4, sent))
}

test "a tile that can't be read, or may be cut short, is missing" {
  expect answer_to([web.reply(200, "<html>Sign in</html>")])
    == :missing("it isn't a vector tile, or is cut short")
  expect answer_to([:response(web.Response { ..whole_tile(), truncated: true })]) is :missing(_)
  expect answer_to([:response(web.Response { ..whole_tile(), maybe_truncated: true })])
    == :missing("the server didn't give its length, so it may be cut short")
}

// Each value is sent on a line of its own.
fn edition_sent_as(values: [List<u8>]) -> Text? {
  var head = List<u8>()
  for value in values { head += concat(["x-edition: ", value, "\r\n"]) }

  response = web.Response { ..whole_tile(), headers: web.Headers { head } }
  :sheet(sheet) = answer_to([:response(response)]) else panic("the tile is sound")
  sheet.edition
}

test "an edition that isn't in UTF-8 is read as Latin-1" {
  latin = concat(["F", [u8(0xe9)], "vrier 2026"])
  expect edition_sent_as([each(latin, copy "Février 2026".bytes)]) == "Février 2026"
}

type HeaderByte = u8 where it > 0x20 and it != 0x7f

test "two tiles name one edition just if their headers are the same" (
  one: HeaderByte,
  other: HeaderByte,
  is_on_second_line: Bool,
) {
  before: List<List<u8>> = if is_on_second_line { [copy "county".bytes] } else { [] }
  first = edition_sent_as(before + [concat(["v", [one]])])
  second = edition_sent_as(before + [concat(["v", [other]])])
  expect first is not none and (first == second) == (one == other)
}

test "a header's lines make one edition, and a line that's repeated counts once" {
  expect edition_sent_as(["a", "b", "a"].map(value => copy value.bytes)) == "a, b"
}
