// The library skips a query's unknown parameters, so a misplaced safety would be taken as 0.
import error
import url
import server/http

// Fails with 400, naming the first query parameter that isn't among those `taken`.
pub fn refuse_unknown(request: http.Request, taken: [Str] = []) {
  query = request.target().cut('?').1 else return
  for parameter in url.parse_query(query) {
    if not taken.has(parameter.name) {
      refusal = error.bad_request("isn't a query parameter of this route")
      fail error.with_field(refusal, parameter.name)
    }
  }
}
