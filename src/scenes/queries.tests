// A query is answered as it was asked, or refused.
import server/scenarios { Reply, anonymous }
import ./support/calls { balance, client, corrections, report, sales, usage }
import ./support/replies { is_bad_field, is_refusal, payments }
import ./support/setup { in_2026, with_acme, with_one_job, with_server }

fn is_unknown_name(reply: Reply, name: Str) -> Bool {
  is_refusal(reply, 400, "unknown_name") and is_bad_field(reply, name)
}

test "a query with a name that its route doesn't take is refused" with scenarios {
  with_one_job(() => {
    _ = report("job-2", in_2026("01-20"), 5)
    time = in_2026("01-15")
    expect is_unknown_name(balance("?until={time}"), "until")
    expect is_unknown_name(usage("?at={time}"), "at")
    expect is_unknown_name(usage("?limit=1&product=search"), "product")
    expect is_unknown_name(corrections("?until={time}"), "until")
    expect payments(usage("?until={time}&from=")) == ["job-1: A 80"]
    expect usage("?until=").body == usage().body and balance("?at=").int_at("spent") == 85
  })
}

table Statement | takes: Str {
  balance       | "at"
  usage         | "until from limit"
  corrections   | "from limit"
}

// A part of a query, and the name that it has once it's decoded.
table Param     | sent: Str                    | field: Str {
  at            | "at=2027-02-02T00:00:00Z"    | "at"
  until         | "until=2027-02-02T00:00:00Z" | "until"
  empty_from    | "from="                      | "from"
  escaped_limit | "%6Cimit=1"                  | "limit"
  product       | "product=render"             | "product"
  path_name     | "customer=acme"              | "customer"
  capital       | "At=2027-02-02T00:00:00Z"    | "At"
  indexed       | "limit%5B0%5D=1"             | "limit[0]"
  empty         | "since="                     | "since"
  bare          | "all"                        | "all"
  second_mark   | "?limit=1"                   | "?limit"
}

type Params = List<Param> where it.size <= 4

test "a query is answered only if its route takes every name in it" (drawn: Params) with scenarios {
  var params = List<Param>()
  for param in drawn { params.push_unique(param) }

  query = params.map(param => param.sent).join("&")
  with_acme(() => {
    for statement in Statement.all {
      path = "/customers/acme/{statement.name}?{query}"
      expect anonymous().get(path).status() == 401 and client("render").get(path).status() == 403
      if params.first_where(it => not statement.takes.words().has(it.field)) is some(unknown) {
        expect is_unknown_name(sales().get(path), unknown.field)
        expect is_unknown_name(sales().get("{path}&at=zz&limit=0&from=zz"), unknown.field)
      } else {
        expect sales().get(path).status() == 200
      }
    }
  })
}

test "an unknown name is refused before an unknown customer, and a bad from after" with scenarios {
  with_server(() => {
    expect sales().get("/customers/nobody/usage?from=zz").status() == 404
    expect sales().get("/customers/nobody/corrections?from=zz").status() == 404
    expect is_unknown_name(sales().get("/customers/nobody/usage?x=1"), "x")
  })
}

test "an empty name in a query is refused with no field" with scenarios {
  with_acme(() => {
    refusal = usage("?=x")
    expect is_refusal(refusal, 400, "unknown_name") and not refusal.body.contains(`"field"`)
  })
}
