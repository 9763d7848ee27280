// The routes for setting and reading the tariff.
import error
import json { Json }
import time { YearMonth }
import server/http { Anyone, Request, Response, Staff }
import server/verbs { Verbs }
import ./state { database }
import ./tariff { Tariff }

pub fn add_routes(edit router: http.Router<Text>) {
  router.read("GET /tariffs", list_months)
  router.read("GET /tariffs/:month", show_tariff)

  // allow(mass-assignment): the operator sets every field of a tariff.
  router.write("PUT /tariffs/:month", set_tariff)
}

data PricedMonths is Json { months: List<YearMonth> }

fn list_months(_: Staff<Text>, request: Request) -> PricedMonths {
  database.read(request, state => PricedMonths { months: state.tariffs.all().keys() })
}

fn show_tariff(_: Anyone, request: Request, month: YearMonth) -> Tariff {
  error.found(database.read(request, state => state.tariff_for(month)))
}

fn set_tariff(
  operator: Staff<Text>,
  request: Request,
  month: YearMonth,
  tariff: Tariff,
) -> Response {
  database.write(request, operator, (state, tx) => {
    state.set_tariff(month, tariff, tx.now)
    http.json_of(200, tariff)
  })
}
