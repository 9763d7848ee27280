// Joining, logging in and out, and changing a password.
import tasks
import server/scenarios { anonymous, as_user }
import ./helpers {
  change_password, cut_power_and_restart, expect_refusal, kill_and_restart, log_in, new_dock,
  try_joining, try_login, with_scheme, with_server,
}

with scenarios

test "a rider can join and log in with a form" {
  with_server(() => {
    for route in ["/join", "/login"] {
      ann = as_user("ann")
        .with_login(anonymous().post(route, "name=ann&password=ann+password", :form))
      expect ann.post("/logout", "").status() == 204
    }
  })
}

test "logging out ends that token for good, and no other" {
  with_scheme((_, _, ann) => {
    second = log_in("ann")
    expect ann.client.post("/logout", "").status() == 204
    for _ in 0..2 {
      expect [ann.client, second].map(it => it.get("/me/bills/2026-12").status()) == [401, 200]
      kill_and_restart()
    }
  })
}

test "a new password ends the old one and its tokens, for good" {
  with_server(() => {
    (city, thief) = (log_in("city"), log_in("city"))
    changed = change_password(city, "city password", "a brand new password")
    expect changed.status() == 200

    for _ in 0..2 {
      expect as_user("city").with_login(changed).get("/docks").status() == 200
      expect [city, thief].all(client => client.post("/docks/thief/key", "").status() == 401)
      expect try_login("city", "city password").status() == 401
      expect try_login("city", "a brand new password").status() == 200
      cut_power_and_restart()
    }
  })
}

test "a new password that joining would refuse is refused, and changes nothing" {
  (name, too_long) = ("émilie.straße", "long ".repeat(1000))
  password = each("", "short", "iloveyou", too_long[..], name, " E\u{301}MILIE.STRASSE")
  with_server(() => {
    expect_refusal(try_joining(name, password), 400, "bad_password")

    rider = as_user("emilie").with_login(try_joining(name, "the first password"))
    expect_refusal(change_password(rider, "the first password", password), 400, "bad_password")
    expect rider.post("/logout", "").status() == 204
    expect try_login(name, "the first password").status() == 200
  })
}

test "any password that joining accepts can be changed to and from, but not to itself" {
  (password, respelled) =
    each(("café password", "cafe\u{301} password"), ("a NUL \u{0} in it", "a NUL \u{0} in it"))

  with_server(() => {
    var ann = as_user("ann").with_login(try_joining("ann", password))
    expect_refusal(change_password(ann, password, respelled), 400, "bad_password")
    ann = as_user("ann").with_login(change_password(ann, respelled, "another password"))
    expect change_password(ann, "another password", password).status() == 200
  })
}

test "a dock or a stranger has no password to change" {
  with_server(() => {
    for client in [new_dock("pier"), anonymous()] {
      expect change_password(client, "city password", "a brand new password").status() == 401
    }
  })
}

test "a thief who logs in or changes the password at the same time keeps nothing" {
  with_server(() => {
    clients = [log_in("city"), log_in("city")]
    replies = simulate(only: [], () => tasks.map_index(3, i => {
      if i == 2 { return try_login("city", "city password") }
      change_password(clients[i], "city password", "new password {i}")
    }))

    // Only one change can win, and its caller is then the only one with access.
    expect replies[..2].count(reply => reply.status() == 200) == 1
    for i, reply in replies {
      if reply.status() != 200 { continue }
      expect as_user("city").with_login(reply).get("/docks").status()
        == if i == 2 { 401 } else { 200 }
    }

    for i in 0..2 {
      expect (try_login("city", "new password {i}").status() == 200) == (replies[i].status() == 200)
    }
  })
}

test "whatever fails, a password and its tokens end together, and do if that was acknowledged" {
  with_server(() => {
    (city, thief) = (log_in("city"), log_in("city"))
    reply = simulate(() => change_password(city, "city password", "a brand new password"))
    cut_power_and_restart()

    is_changed = try_login("city", "a brand new password").status() == 200
    if reply.end is :status(200) { expect is_changed }
    expect try_login("city", "city password").status() == if is_changed { 401 } else { 200 }
    expect thief.get("/docks").status() == if is_changed { 401 } else { 200 }
  })
}
