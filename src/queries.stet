// The server library ignores a query name that a handler doesn't read. A misnamed window or option
// would then pass for one that was obeyed, so every route refuses it.
import error
import format
import url
import server/http { Query, Request }

pub data Empty is Query {}

// An input that refuses any query name that isn't a field of A or B. Inputs are read in order, so
// put it first. Otherwise a misnamed field would be reported as a missing one.
pub type Only<A, B = Empty> {}
pub type NoQuery = Only<Empty>

pub Only<A: Query, B: Query> is http.Input {
  source = :request
  fn read(request: Request, _name: Str) -> Only<A, B> {
    refuse_other_names(request.target(), names<A> + names<B>)
    Only {}
  }
}

const names<T: Query>: List<Text> = format.names_of<T, http.InQuery>().map(name => Text(name))

fn refuse_other_names(target: Str, taken: [Text]) {
  query = target.cut('?').1 else return
  for param in url.parse_query(query) {
    if not taken.has(param.name) {
      fail error.with_field(
        error.bad_request("isn't a query name that this route takes"),
        param.name,
      )
    }
  }
}
