// The operator's list of a month's totals, a page at a time: first by rider, and then with the
// highest first.
import tasks
import server/scenarios { Reply, TestClient, anonymous, day, move_clock, wait }
import ../entries { Fix }
import ./helpers {
  Rider, column, correct, cut_power_and_restart, end_at, expect_charge, expect_refund,
  expect_refusal, highest, int_column, kill_and_restart, moment, new_rider, read_pages, report,
  statement, with_scheme,
}

with scenarios

test "the operator lists a month's totals a page at a time" {
  with_scheme((city, dock, ann) => {
    bo = new_rider("bo")
    for rider in [ann, bo] { _ = report(dock, rider.id, "2027-02-10T01:00") }
    _ = report(dock, ann.id, "2027-01-10T08:00")

    first = city.get("/bills/2027-02?limit=1")
    second = city.get("/bills/2027-02?limit=1&from={first.text_at("next")}")
    expect [first, second].map(page => page.text_at("bills.0.rider")).sorted()
      == [ann.id, bo.id].sorted()
    expect first.int_at("bills.0.total_cents") == 300 and second.json_at("next") == "null"
  })
}

test "a page has 100 rows unless it's given a limit, in either order" {
  set_time_limit(120s)
  with_scheme((city, dock, _) => {
    riders = List
      .filled_by(101, i => {
        wait(5m)  // Joining has a rate limit.
        rider = new_rider("rider{i}").id
        expect_charge(report(dock, rider, "2026-12-05T10:00"), 201, 300)
        rider
      })
      .sorted()

    for first in ["/bills/2026-12?", highest] {
      pages = read_pages(city, first)
      expect pages.map(page => column(page.reply, "bills", "rider"))
        == [riders[..100], riders[100..]]

      whole = city.get("{first}&limit=1000")
      expect column(whole, "bills", "rider") == riders and whole.json_at("next") == "null"
    }
  })
}

test "a `from` that's cut short, made up or from another month is refused" {
  with_scheme((city, dock, ann) => {
    for rider in [ann, new_rider("bo")] {
      _ = report(dock, rider.id, "2027-02-10T01:00")
      _ = report(dock, rider.id, "2027-01-10T08:00")
    }

    next = city.get("/bills/2027-02?limit=1").text_at("next")
    januarys = city.get("/bills/2027-01?limit=1").text_at("next")
    cut_short = next[..next.size - 1]

    // The store would read this as `next`, since it ignores the last letter's spare bits.
    mistyped = "{cut_short}{Char(next[next.size - 1] + 1)}"
    for from in [cut_short, mistyped[..], "nonsense", januarys[..]] {
      expect_refusal(city.get("/bills/2027-02?limit=1&from={from}"), 400, "bad_from")
    }

    expect_refusal(city.get("/bills/2027-03?from={next}"), 400, "bad_from")  // It has no bills.
    expect city.get("/bills/2027-02?limit=1&from=").text_at("next") == next
  })
}

// A `next` has only letters, digits, - and _.
const cursor_letters = "ABCDEFGHIJKLMNOPQRSTUVWXYZabcdefghijklmnopqrstuvwxyz0123456789-_"

type Slip = cut_short(u8) | mistyped(at: u8, letter: u8) | added_to(u8) | made_up(Text) | januarys
type Limit = Int where 1 <= it <= 3
type ListStep = turn_page(Limit) | send_slip(Slip) | ride(u8) | void_rides(u8) | restart
type ListSteps = List<ListStep> where it.size <= 20

fn cursor_letter(which: u8) -> Str {
  at = Int(which) % cursor_letters.size
  cursor_letters[at..at + 1]
}

fn Slip.applied_to(self, next: Str, januarys: Str) -> Text {
  match self {
    :cut_short(lost) => next[..max(next.size - Int(lost), 0)]
    :mistyped(which, letter) => {
      at = Int(which) % max(next.size, 1)
      "{next[..at]}{cursor_letter(letter)}{next.last_bytes(max(next.size - at - 1, 0))}"
    }
    :added_to(letter) => "{next}{cursor_letter(letter)}"
    :made_up(text) => text
    :januarys => januarys
  }
}

test "each page of totals goes on from the last, and any other `from` is refused" (
  steps: ListSteps,
) {
  set_time_limit(120s)
  with_scheme((city, dock, _) => {
    riders = List.filled_by(6, i => new_rider("rider{i}"))
    var billed = Set<Text>()
    for rider in [riders[1], riders[3], riders[4]] {
      _ = report(dock, rider.id, "2027-02-10T01:00")
      _ = report(dock, rider.id, "2027-01-10T08:00")
      billed.add(rider.id)
    }

    januarys = city.get("/bills/2027-01?limit=1").text_at("next")
    first = city.get("/bills/2027-02?limit=1")
    var next = first.text_at("next"), last_shown = first.text_at("bills.0.rider")
    for step in steps {
      match step {
        :turn_page(limit) => {
          page = city.get("/bills/2027-02?limit={limit}&from={next}")
          left = billed.keys().filter(id => id > last_shown).sorted()
          expect column(page, "bills", "rider") == left.first_items(limit)
          expect (page.json_at("next") == "null") == (left.size <= limit)

          // After the last page, the operator begins again.
          next = if left.size <= limit { "" } else { page.text_at("next") }
          last_shown = if left.size <= limit { "" } else { left[limit - 1] }
        }
        :send_slip(slip) => {
          from = slip.applied_to(next, januarys)
          if from == next or from == "" { continue }
          expect_refusal(city.get("/bills/2027-02?from={from.percent_encode()}"), 400, "bad_from")
        }
        :ride(which) => {
          rider = riders[Int(which) % riders.size]
          _ = report(dock, rider.id, "2027-02-10T02:00")
          billed.add(rider.id)
        }
        :void_rides(which) => {
          for id in column(statement(riders[Int(which) % riders.size], "2027-02"), "rides", "id") {
            expect correct(city, id, :void).status() is 200 | 201
          }
        }
        :restart => cut_power_and_restart()
      }
    }
  })
}

// In December, Ann earns a day pass, Bo rides for three days and Ed for 90 minutes, Cy and Di ride
// once each, and Flo's only ride is voided. Gus only rides in November.
fn with_december(scenario: fn(TestClient, TestClient, [Rider])) {
  with_scheme((city, dock, ann) => {
    riders = [ann] + ["bo", "cy", "di", "ed", "flo", "gus"].map(name => new_rider(name))
    for hour in [10, 12, 14, 16] {
      _ = report(dock, riders[0].id, "2026-12-05T{hour}:00", id: "a{hour}")
    }

    _ = report(dock, riders[1].id, "2026-12-05T10:00", 3 * day, id: "b")
    for (id, i, length) in [("c", 2, 20m), ("d", 3, 20m), ("e", 4, 90m), ("f", 5, 20m)] {
      _ = report(dock, riders[i].id, "2026-12-10T10:00", length, id: id)
    }

    expect_refund(correct(city, "f", :void), 201, 300)
    _ = report(dock, riders[6].id, "2026-11-10T10:00")
    scenario(city, dock, riders)
  })
}

// Returns a page's rows as text. Each has the rider's name, rides, total and refunds.
fn rows_in(page: Reply, riders: [Rider]) -> Text {
  names = ["Ann", "Bo", "Cy", "Di", "Ed", "Flo", "Gus"]
  rows = List.filled_by(page.int_at("bills.size"), i => {
    id = page.text_at("bills.{i}.rider")
    name = names[riders.find_where(rider => rider.id == id) else panic("that isn't a rider")]
    numbers = ["rides", "total_cents", "refunded_cents"].map(it => page.json_at("bills.{i}.{it}"))
    "{name} {numbers.join(" ")}"
  })

  rows.join("; ")
}

const december_rows: List<Text> = [
  "Bo 1 43200 0", "Ed 1 900 0", "Ann 4 800 0", "Cy 1 300 0", "Di 1 300 0", "Flo 0 0 300",
]

test "the operator lists December's totals with the highest first" {
  with_december((city, dock, riders) => {
    statements = riders.map(rider => statement(rider, "2026-12").body)
    whole = city.get(highest)
    expect whole.status() == 200 and whole.json_at("next") == "null"
    expect rows_in(whole, riders) == december_rows.join("; ")
    expect city.get("{highest}&from=").body == whole.body

    for limit in [2, 1] {
      pages = read_pages(city, "{highest}&limit={limit}")
      expect pages.map(page => rows_in(page.reply, riders))
        == december_rows.chunks(limit).map(rows => rows.join("; "))

      kill_and_restart()
      expect pages.all(page => city.get(page.address).body == page.reply.body)
    }

    for plain in ["/bills/2026-12", "/bills/2026-12?order="] {
      expect column(city.get(plain), "bills", "rider") == riders[..6].map(rider => rider.id)
    }

    november = city.get("/bills/2026-11?order=highest")
    expect rows_in(november, riders) == "Gus 1 300 0" and november.json_at("next") == "null"
    expect city.get("/bills/2026-10?order=highest").body == `{"bills":[],"next":null}`
    expect [riders[0].client, dock, anonymous()].map(client => client.get(highest).status())
      == [403, 401, 401]
    expect riders.map(rider => statement(rider, "2026-12").body) == statements

    expect_refund(correct(city, "b", end_at("2026-12-05T10:20")), 201, 42_900)
    expect_charge(report(dock, riders[2].id, "2026-12-20T10:00"), 201, 300)
    expect rows_in(city.get(highest), riders)
      == "Ed 1 900 0; Ann 4 800 0; Cy 2 600 0; Bo 1 300 42900; Di 1 300 0; Flo 0 0 300"
  })
}

test "an unknown order is refused, and so is a `from` that isn't for this order and month" {
  with_december((city, _, _) => {
    for order in ["lowest", "Highest", "highest+", "0", "%FF"] {
      for rest in ["", "&from=nonsense", "&from=%FF", "&limit=0"] {
        expect_refusal(city.get("/bills/2026-12?order={order}{rest}"), 400, "bad_order")
      }
    }

    for limit in [0, 1001] { expect city.get("{highest}&limit={limit}").status() == 400 }

    next = city.get("{highest}&limit=2").text_at("next")
    for page in [
      "/bills/2026-12?from={next}",
      "{highest}&from={city.get("/bills/2026-12?limit=2").text_at("next")}",
      "{highest}&from={next[..next.size - 1]}",
      "/bills/2026-11?order=highest&from={next}",
      "{highest}&from=nonsense",
    ] {
      expect_refusal(city.get(page), 400, "bad_from")
    }
  })
}

test "the operator corrects the highest bills between pages, and sees each rider once" {
  with_december((city, dock, riders) => {
    first = city.get("{highest}&limit=2")
    expect_refund(correct(city, "b", end_at("2026-12-05T10:20")), 201, 42_900)
    expect_refund(correct(city, "c", :void), 201, 300)
    expect_charge(report(dock, riders[3].id, "2026-12-20T10:00"), 201, 300)

    second = city.get("{highest}&limit=2&from={first.text_at("next")}")
    expect rows_in(second, riders) == "Ann 4 800 0; Cy 0 0 300"
    expect_refund(correct(city, "e", :void), 201, 900)
    cut_power_and_restart()

    third = city.get("{highest}&limit=2&from={second.text_at("next")}")
    expect rows_in(third, riders) == "Di 2 600 0; Flo 0 0 300" and third.json_at("next") == "null"
  })
}

test "a correction with the clock set back spoils no `next`, and shows nobody twice" {
  with_december((city, _, riders) => {
    next = city.get("{highest}&limit=2").text_at("next")
    move_clock(-1h)
    expect_refund(correct(city, "b", end_at("2026-12-05T10:20")), 201, 42_900)
    expect rows_in(city.get("{highest}&from={next}"), riders) == december_rows[2..].join("; ")
    expect read_pages(city, "{highest}&limit=3").map(page => rows_in(page.reply, riders))
      == ["Ed 1 900 0; Ann 4 800 0; Bo 1 300 42900", "Cy 1 300 0; Di 1 300 0; Flo 0 0 300"]
  })
}

test "the first page fixes who is listed and in what order, and each row has its present figures" {
  with_scheme((city, dock, ann) => {
    var riders = [ann] + ["bo", "cy", "di"].map(name => new_rider(name))
    for i, (id, length) in [("ann", 100m), ("bo", 90m), ("cy", 60m), ("di", 20m)] {
      _ = report(dock, riders[i].id, "2026-12-05T10:00", length, id: id)
    }

    first = city.get("{highest}&limit=1")
    expect rows_in(first, riders) == "Ann 1 1000 0"
    rest = "{highest}&from={first.text_at("next")}"
    expect_refund(correct(city, "bo", :void), 201, 900)
    expect_charge(report(dock, riders[1].id, "2026-12-05T10:00", 80m, id: "bo again"), 201, 800)
    expect rows_in(city.get(rest), riders) == "Bo 1 800 900; Cy 1 600 0; Di 1 300 0"
    expect city.get(rest).json_at("next") == "null"

    expect_refund(correct(city, "ann", :void), 201, 1000)
    expect_charge(report(dock, riders[3].id, "2026-12-10T10:00", 3 * day), 201, 43_200)
    riders.push(new_rider("ed"))
    expect_charge(report(dock, riders[4].id, "2026-12-10T10:00"), 201, 300)
    kill_and_restart()
    expect rows_in(city.get(rest), riders) == "Bo 1 800 900; Cy 1 600 0; Di 2 43500 0"
    expect city.get(rest).json_at("next") == "null"
    expect rows_in(city.get(highest), riders)
      == "Di 2 43500 0; Bo 1 800 900; Cy 1 600 0; Ed 1 300 0; Ann 0 0 1000"
  })
}

test "pages that race with corrections and rides show each rider once" {
  set_time_limit(120s)
  queues = each<List<List<Text>>>([["b", "e"]], [["b"], ["e"]], [["b"], ["new"]])
  with_december((city, dock, riders) => {
    walks = simulate(only: [], () => tasks.map_index(queues.size + 1, i => {
      ids = queues.get(i) else return some(read_pages(city, "{highest}&limit=2"))
      for id in ids {
        if id == "new" {
          expect_charge(report(dock, riders[3].id, "2026-12-20T10:00", 3 * day), 201, 43_200)
        } else {
          expect correct(city, id, :void).status() == 201
        }
      }

      none
    }))

    pages = walks[queues.size] else panic("the last task walks")
    shown = pages.flat_map(page => column(page.reply, "bills", "rider"))
    expect shown.sorted() == riders[..6].map(rider => rider.id)
  })
}

test "230 pages show each rider once, while eight corrections are made during each" {
  set_time_limit(5m)
  with_scheme((city, dock, _) => {
    riders = List.filled_by(230, i => {
      wait(5m)  // Joining has a rate limit.
      rider = new_rider("rider{i}")
      expect report(dock, rider.id, "2026-12-05T10:00", (1000 + 10 * i) * 1m, id: "{i}").status()
        == 201
      rider
    })

    started_at = moment("2026-12-05T10:00")
    var from = ""
    for turn, rider in riders.reversed() {
      address = "{highest}&limit=1&from={from}"
      replies = tasks.map_index(9, i => {
        if i == 8 { return city.get(address) }
        correct(city, "{i}", :end_at(started_at + (999 + 10 * i - turn) * 1m))
      })

      expect replies[..8].all(reply => reply.status() == 201)
      page = replies[8]
      expect page.status() == 200 and column(page, "bills", "rider") == [rider.id]
      if turn < 229 { from = page.text_at("next") } else { expect page.json_at("next") == "null" }
    }
  })
}

type WalkStep =
  | turn_page(Limit)
  | read_again(which: u8, limit: Limit)
  | ride(rider: u8, length: u8)
  | correct(ride: u8, is_void: Bool)
  | set_clock(is_back: Bool)
  | restart

type WalkSteps = List<WalkStep> where it.size <= 24

// A `from`, and the riders whom the first page left to come after it.
data Place { from: Text, to_come: List<Text> }

// Returns each rider's row of the plain list, as JSON.
fn present_rows(city: TestClient) -> Map<Text, Text> {
  plain = city.get("/bills/2026-12")
  var rows = Map<Text, Text>()
  for i, rider in column(plain, "bills", "rider") { rows[rider] = plain.json_at("bills.{i}") }
  rows
}

fn first_place(city: TestClient) -> Place {
  plain = city.get("/bills/2026-12")
  (riders, totals) = (column(plain, "bills", "rider"), int_column(plain, "bills", "total_cents"))
  ranked = List.filled_by(riders.size, i => (-totals[i], riders[i])).sorted()
  Place { from: "", to_come: ranked.map(it => it.1) }
}

// Checks the page at that place, and returns the next place unless it's the last.
fn expect_page(city: TestClient, place: Place, limit: Int) -> Place? {
  (page, rows) = (city.get("{highest}&limit={limit}&from={place.from}"), present_rows(city))
  expect page.status() == 200
  expect column(page, "bills", "rider") == place.to_come.first_items(limit)
  for i, rider in place.to_come.first_items(limit) {
    expect page.json_at("bills.{i}") == rows.get(rider)
  }

  expect (page.json_at("next") == "null") == (place.to_come.size <= limit)
  if place.to_come.size <= limit { return none }
  Place { from: page.text_at("next"), to_come: place.to_come[limit..] }
}

test "whatever happens between pages, they follow the totals as the first page found them" (
  steps: WalkSteps,
) {
  set_time_limit(120s)
  with_december((city, dock, riders) => {
    var ids: List<Text> = ["a10", "a12", "b", "c", "d", "e"]
    var places: List<Place> = [expect_page(city, first_place(city), 1) else panic("there are more")]
    for turn, step in steps {
      match step {
        :turn_page(limit) => {
          // After the last page, the operator begins again.
          next = expect_page(city, places[places.size - 1], limit)
            else expect_page(city, first_place(city), limit)
          places.push(next else panic("there are more"))
        }
        :read_again(which, limit) => _ = expect_page(city, places[Int(which) % places.size], limit)
        :ride(rider, length) => {
          ids.push("ride {turn}")
          (who, minutes) = (riders[Int(rider) % riders.size], Int(length) % 6 * 20m)
          expect report(dock, who.id, "2026-12-10T10:00", minutes, id: "ride {turn}").status()
            == 201
        }
        :correct(ride, is_void) => {
          fix = if is_void { Fix.void } else { end_at("2026-12-10T10:{59 - turn}") }
          expect correct(city, ids[Int(ride) % ids.size], fix).status() is 200 | 201 | 409
        }
        :set_clock(is_back) => move_clock(if is_back { -1h } else { 1h })
        :restart => cut_power_and_restart()
      }
    }

    for place in places { _ = expect_page(city, place, 1000) }
  })
}

test "whatever fails, a `next` that was sent goes on from its first page" {
  set_time_limit(120s)
  with_december((city, dock, riders) => {
    replies = simulate(() => tasks.map_index(2, i => {
      if i == 0 { correct(city, "b", :void) } else { city.get("{highest}&limit=1") }
    }))

    // If the void was seen and then lost, this ride would take its serial.
    cut_power_and_restart()
    expect_charge(report(dock, riders[3].id, "2026-12-20T10:00", 4 * day), 201, 57_600)
    if replies[1].end is not :status(200) { return }

    rest = city.get("{highest}&from={replies[1].text_at("next")}")
    shown = column(replies[1], "bills", "rider") + column(rest, "bills", "rider")
    expect [[1, 4, 0, 2, 3, 5], [4, 0, 2, 3, 1, 5]].any(order => {
      shown == order.map(i => riders[i].id)
    })
  })
}
