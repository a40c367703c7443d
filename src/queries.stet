// Reads a query string, so that it's either answered as it was asked, or refused.
import error
import format
import url
import server/http { Request }

const names_in<Q: http.Query>: List<Str> = format.names_of<Q, http.InQuery>()

// The library would ignore a name that isn't one of Q's fields, and so answer another question.
pub fn read_strictly<Q: http.Query + http.Input>(request: Request, sent: http.Later<Q>) -> Q {
  (_, query) = request.target().cut('?')
  for param in url.parse_query(query else "") {
    if not names_in<Q>.has(param.name) {
      refusal = error.bad_request("isn't a name that this route takes", code: "unknown_name")
      fail error.with_field(refusal, param.name)
    }
  }

  sent.read()
}
