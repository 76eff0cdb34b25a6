// Refuses any write that has a query parameter. No route reads one, so a write that ignored it
// could change more than its sender meant.
import error
import server/http { Order }

// The library's usual order of refusals, with that one first.
pub data NoQueryOnWrites {}

pub NoQueryOnWrites is Order<Text> {
  fn answer(self, edit arrived: http.Arrived<Text>, steps: http.OrderSteps<Text>) -> http.Response {
    request = arrived.request()
    if request.method is ("POST" | "PUT" | "DELETE") and has_parameter(request.target()) {
      fail error.bad_request("A write can't have a query parameter.", code: "unexpected_query")
    }

    http.UsualOrder {}.answer(edit arrived, steps)
  }
}

fn has_parameter(target: Str) -> Bool {
  (_, query) = target.cut('?')
  query is some(parameters) and parameters.split('&').any(each => not each.is_empty())
}
