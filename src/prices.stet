// The routes for setting and reading the tariff.
import time { YearMonth }
import server/http { Request, Response, Staff }
import server/verbs { Verbs }
import ./state { database }
import ./tariff { Tariff }

pub fn add_routes(edit router: http.Router<Text>) {
  // allow(mass-assignment): the operator sets every field of a tariff.
  router.write("PUT /tariffs/:month", set_tariff)
}

fn set_tariff(
  operator: Staff<Text>,
  request: Request,
  month: YearMonth,
  tariff: Tariff,
) -> Response {
  database.write(request, operator, (state, _) => {
    state.tariffs.put(month, tariff)
    http.json_of(200, tariff)
  })
}
