// What one rider can learn of another. Most of these tests find each route by themselves, including
// any that's added later.
import server/access_test { Customer }
import server/request_search
import server/scenarios { anonymous, as_user }
import server/two_worlds
import ./helpers {
  Rider, change_password, correct, dearer_tariff, end_at, log_in, new_dock, new_rider, report,
  statement, with_prices, with_scheme,
}

with scenarios

test "nobody else sees a rider's bill" {
  with_scheme((_, dock, ann) => {
    _ = report(dock, ann.id, "2027-02-10T01:00")
    bo = new_rider("bo").client
    expect bo.get("/me/bills/2027-02").int_at("rides.size") == 0
    for (client, status) in [(bo, 403), (dock, 401), (anonymous(), 401)] {
      expect client.get("/bills/2027-02").status() == status
      expect client.get("/bills/2027-02/{ann.id}").status() == status
    }
  })
}

type Secret = ride | correction

// The server runs once with the secret and once without, and Bo and a stranger try every route.
fn expect_only_ann_to_know_of(secret: Secret) {
  two_worlds.run(
    scene => with_prices(scene),
    worlds => {
      (city, dock, ann, bo) = (log_in("city"), new_dock("pier"), new_rider("ann"), new_rider("bo"))
      _ = report(dock, bo.id, "2027-02-10T01:00", id: "{bo.id}-1")
      if secret is :correction {
        _ = report(dock, ann.id, "2027-02-10T01:00", id: "{ann.id}-1")
        _ = correct(city, "{bo.id}-1", :void)
      }

      _ = change_password(bo.client, "ann password", "another password")
      _ = worlds.secretly(
        owner: ann.client,
        outsiders: [bo.client, anonymous()],
        () => match secret {
          :ride => report(dock, ann.id, "2027-02-10T02:00")
          :correction => correct(city, "{ann.id}-1", :void)
        },
      )

      worlds.also_get([
        "/me/bills/2027-02",
        "/bills/2027-02",
        "/bills/2027-02?order=highest",
        "/bills/2027-02/{ann.id}",
        "/tariffs/2027-02",
      ])
    },
  )
}

test "nobody else can tell whether a rider has ridden" {
  set_time_limit(120s)
  expect_only_ann_to_know_of(:ride)
}

test "nobody else can tell whether a rider's ride has been corrected" {
  set_time_limit(120s)
  expect_only_ann_to_know_of(:correction)
}

fn set_up_customer(name: Str) -> Customer {
  // The password is changed and then changed back, so that a copy of the first request works.
  away = change_password(new_rider(name).client, "{name} password", "another password")
  back = change_password(as_user(name).with_login(away), "another password", "{name} password")
  rider = Rider { id: back.text_at("id"), client: as_user(name).with_login(back) }
  (spare, city) = (log_in(name), log_in("city"))
  dock = new_dock("dock-{name}")
  _ = report(dock, rider.id, "2027-02-10T08:00", id: "ride of {name}")
  _ = report(dock, new_rider("friend-of-{name}").id, "2027-02-10T01:00")
  _ = correct(city, "ride of {name}", end_at("2027-02-10T08:05"), "reason for {name}")
  _ = report(dock, rider.id, "2027-02-11T08:00", id: "wrong ride of {name}")
  _ = correct(city, "wrong ride of {name}", :void, "other reason for {name}")
  _ = statement(rider, "2027-02")
  _ = city.get("/bills/2027-02?from={city.get("/bills/2027-02?limit=1").text_at("next")}")
  ranked = "/bills/2027-02?order=highest"
  _ = city.get("{ranked}&from={city.get("{ranked}&limit=1").text_at("next")}")
  _ = city.get("/bills/2027-02/{rider.id}")
  _ = city.put("/tariffs/2027-06", dearer_tariff)
  _ = city.get("/tariffs")
  Customer {
    people: [rider.client],
    leavers: [(spare, spare.new_request("POST", "/logout", ""))],
    staff: [city],
    staff_only: [
      "/bills/*",
      "/docks/*",
      "POST /corrections",
      "GET /tariffs",
      "PUT /tariffs/:month",
    ],
  }
}

test "each route keeps riders apart" {
  set_time_limit(5m)
  access_test.run(scene => with_prices(scene), set_up_customer, [
    :shared("GET /tariffs/:month"),  // Prices are public.
    :untested("POST /rides"),        // Only docks may send it, which docks.tests covers.
  ])
}

// This fails if a generated request breaks a rule in state.stet, causes a panic or gets a 500.
test "no sequence of requests breaks a rule" (seed: request_search.Seed) {
  set_time_limit(5m)
  request_search.run(scene => with_prices(scene), seed, name => {
    var customer = set_up_customer(name)
    dock = new_dock("other-dock-{name}")
    _ = report(dock, new_rider("other-{name}").id, "2027-02-10T01:00")
    customer.people.push(dock)
    customer
  })
}
