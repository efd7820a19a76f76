// Reads replies, and writes their lists briefly enough to compare by eye.
import json { Json }
import server/scenarios { Reply }
import ../../grid { Point }
import ../../preview { Entry, Preview }

pub fn expect_refusal(reply: Reply, code: Str, status: Int = 400) {
  expect reply.status() == status and reply.text_at("error") == code
}

pub fn expect_stale(reply: Reply) { expect_refusal(reply, "stale_preview", 409) }

pub fn ids_in(reply: Reply) -> Text {
  List.filled_by(reply.int_at("boreholes.size"), i => reply.text_at("boreholes.{i}.id")).join(" ")
}

// Follows a search or a look through all of its pages, and checks that they hold just these ids.
pub fn expect_pages(ids: [Text], limit: Size, send: fn(Text) -> Reply) {
  var after = "null"
  for first in 0..max(ids.size, 1) by limit {
    reply = send("\"limit\":{limit},\"after\":{after}")
    expect ids_in(reply) == ids[first..].first_items(limit).join(" ")
    after = reply.json_at("next")
    is_last = first + limit >= ids.size
    expect after == if is_last { "null" } else { json.quote(ids[first + limit - 1]) }
  }
}

// Writes a preview as in "acme +a -b* ~c^", where a star marks a record that was downloaded, a
// caret one that's only located, and a tilde is a loss at an expiry.
pub fn listed(reply: Reply) -> Text {
  var words = List<Text>()
  previewed = json.try_decode<Preview>(reply.body) else panic("that is no preview")
  for impact in previewed.contractors {
    words.push(impact.name)
    for entry in impact.gains { words.push("+{starred(entry)}") }
    for entry in impact.losses { words.push("-{starred(entry)}") }
    for entry in impact.losses_at_expiry { words.push("~{starred(entry)}") }
  }

  words.join(" ")
}

fn starred(entry: Entry) -> Text {
  match (entry.downloaded, entry.located) {
    (true, true) => "{entry.borehole}*"
    (false, true) => "{entry.borehole}^"
    (false, false) => "{entry.borehole}"
    (true, false) => panic("a download isn't located")
  }
}

data ListedDownload { borehole: Text, still_licensed: Bool, position: Point? }

data DownloadPage is Json { downloads: List<ListedDownload> }

// Writes a page of downloads as in "+A(10,10) -B", where a plus marks a record that's still
// licensed. An entry's position follows its id, if it has one.
pub fn downloads_in(page: Reply) -> Text {
  decoded = json.try_decode<DownloadPage>(page.body) else panic("that is no list of downloads")
  words = decoded.downloads.map(entry => {
    sign = if entry.still_licensed { "+" } else { "-" }
    place = if entry.position is some(at) { "({at.x},{at.y})" } else { "" }
    "{sign}{entry.borehole}{place}"
  })

  words.join(" ")
}
