// Reads the replies in a scene.
import json
import server/scenarios { Reply }
import /src/replay { PaidUse }

pub fn is_refusal(reply: Reply, status: Int, code: Str) -> Bool {
  reply.status() == status and reply.text_at("error") == code
}

// Whether it's a 400 about that field, whose message begins with the field's name just once.
pub fn is_bad_field(reply: Reply, field: Str) -> Bool {
  reply.status() == 400
    and reply.text_at("field") == field
    and reply.text_at("message").starts_with("{field}: ")
    and not reply.text_at("message").starts_with("{field}: {field}")
}

pub fn is_bad_from(reply: Reply) -> Bool { is_bad_field(reply, "from") }

// The spent, lapsed, remaining and unpaid credits.
pub fn totals(shown: Reply) -> List<Int> {
  ["spent", "lapsed", "remaining", "unpaid"].map(field => shown.int_at(field))
}

// Says what paid for each use on a page, as in "r1: promo 10, unpaid 2".
pub fn payments(page: Reply) -> List<Text> {
  json.decode<List<PaidUse>>(page.json_at("usage")).map(use => {
    var parts = use.paid_by.map(share => "{share.batch} {share.credits}")
    if use.unpaid > 0 { parts.push("unpaid {use.unpaid}") }
    "{use.id}: {parts.join(", ")}"
  })
}

// A correction's status, and the revision that stands after it.
pub fn standing(reply: Reply) -> (Int, Int) { (reply.status(), reply.int_at("standing")) }

data Listed is json.Json { id: Text, product: Text?, revision: Int }

// Names each correction, use or batch on a page, as in "render r1 2" or "batch b1 1".
pub fn listed(page: Reply, list: Str = "corrections") -> List<Text> {
  json.decode<List<Listed>>(page.json_at(list))
    .map(it => "{it.product else "batch"} {it.id} {it.revision}")
}

// Follows `next` from a list's first page to its last, and expects the pages to have these rows,
// `limit` at a time. `get_page` is given the paging part of the query.
pub fn expect_pages<E>(
  expected: [Text],
  limit: Int,
  get_page: fn(Str) -> Reply,
  rows_of: fn(Reply) -> List<Text> fails E,
) {
  var next: Text? = ""
  for part in expected.chunks(limit) {
    cursor = next else panic("the pages ended early")
    page = get_page("limit={limit}&from={cursor}")
    expect rows_of(page) == part
    next = json.decode<Text?>(page.json_at("next"))
  }

  expect next is none
}
