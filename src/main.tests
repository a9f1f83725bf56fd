// These tests run the real server on a simulated network, disk and clock.
import json
import tasks
import server/access_test { Customer }
import server/request_search
import server/scenarios { Reply, TestClient, anonymous, day, wait }
import server/two_worlds
import ./access { Assignment }
import ./scenes {
  Directory, add_pharmacy, assign, fact, log_in, send_assignment, sign_up, translation, with_server,
}

with scenarios

test "an admin lists and renames pharmacies, and anyone pages through them" {
  with_server(() => {
    admin = log_in("chief")
    ids = [add_pharmacy(admin, "Steinbock"), add_pharmacy(admin, "Capricorn")]
    renamed = `{"name":"Apoteca Capricorn","address":"Via Maistra 2, 7500 San Murezzan"}`
    expect admin.put("/pharmacies/{ids[1]}", renamed).status() == 200
    expect admin.put("/pharmacies/unknown", renamed).status() == 404
    expect admin.post("/pharmacies", `{"name":" ","address":"Chur"}`).status() == 400
    expect sign_up("ann").post("/pharmacies", renamed).status() == 403
    expect anonymous().post("/pharmacies", renamed).status() == 401

    first = anonymous().get("/pharmacies?limit=1")
    second = anonymous().get("/pharmacies?limit=1&from={first.text_at("next")}")
    expect first.text_at("items.0.name") == "Steinbock"
    expect second.text_at("items.0.name") == "Apoteca Capricorn"
    expect second.json_at("next") == "null"
  })
}

test "a page has 50 items, unless the caller asks for 1 to 200" {
  with_server(() => {
    admin = log_in("chief")
    for number in 0..51 { _ = add_pharmacy(admin, "Pharmacy {number}") }

    first = anonymous().get("/pharmacies")
    second = anonymous().get("/pharmacies?from={first.text_at("next")}")
    expect first.int_at("items.size") == 50
    expect second.int_at("items.size") == 1 and second.json_at("next") == "null"
    expect anonymous().get("/pharmacies?limit=200").int_at("items.size") == 51
    for limit in [0, 201] {
      expect anonymous().get("/pharmacies?limit={limit}").status() == 400
    }
  })
}

test "an old session needs the password to delete the account" {
  with_server(() => {
    ann = sign_up("ann")
    wait(day)
    expect ann.delete("/me").status() == 403
    expect ann.call("DELETE", "/me", `{"password":"ann password"}`).status() == 204
  })
}

test "only an admin assigns pharmacies and languages" {
  with_server(() => {
    (admin, ann) = (log_in("chief"), sign_up("ann"))
    translator = `{"reads":["rm","de"],"writes":["it"]}`
    expect send_assignment(ann, ann, translator).status() == 403
    expect ann.get("/members").status() == 403
    expect ann.get("/me").json_at("writes") == "[]"

    expect send_assignment(admin, ann, translator).status() == 200
    expect send_assignment(admin, ann, `{"reads":["en"]}`).status() == 400
    expect send_assignment(admin, ann, `{"writes":["de","de"]}`).status() == 400
    expect send_assignment(admin, ann, `{"pharmacies":["nowhere"]}`).text_at("error")
      == "unknown_pharmacy"
    expect admin.put("/members/nobody/assignment", translator).status() == 404
    expect ann.get("/me").json_at("reads") == `["rm","de"]`
    expect admin.get("/members").json_at("items.1.writes") == `["it"]`
  })
}

test "the longest list of pharmacies fits in a request" {
  with_server(() => {
    admin = log_in("chief")
    pharmacies = List.filled(2_000, add_pharmacy(admin, "Steinbock"))
    expect send_assignment(admin, admin, json.object().put("pharmacies", pharmacies).finish())
        .status()
      == 200
  })
}

fn send_news(chur: Directory, language: Str) -> Reply {
  chur.staff.with_header("idempotency-key", language)
    .post(chur.edits(), fact(language, 0, "news in {language}"))
}

test "whatever fails, an accepted edit is kept, and a retry doesn't make a second fact" {
  set_time_limit(5m)
  scenes.with_directory(chur => {
    languages = ["de", "fr", "rm"]
    replies = simulate(() => tasks.map(languages, language => send_news(chur, language)))

    saved = anonymous().get(chur.section())
    for at, language in languages {
      if replies[at].end is :status(201) {
        expect saved.text_at("versions.{language}.text") == "news in {language}"
      }
    }

    for language in languages { expect send_news(chur, language).status() == 201 }
    expect anonymous().get(chur.section()).json_at("versions.it.lacks") == "[1,2,3]"
    expect chur.staff.get(chur.edits()).int_at("items.size") == 3
  })
}

// A customer is one pharmacy's staff. The generated requests of the next tests start from these.
fn set_up_pharmacy(name: Str) -> Customer {
  (admin, staff) = (log_in("chief"), sign_up(name))
  pharmacy = add_pharmacy(admin, name)
  assign(admin, staff, Assignment { pharmacies: [pharmacy] })

  section = "/pharmacies/{pharmacy}/sections/access"
  for form in [
    fact("de", 0, name),
    fact("fr", 0, name),
    fact("it", 0, name),
    translation("rm", 0, 1, [1]),
  ] {
    expect staff.post("{section}/edits", form).status() == 201
  }

  expect staff.post("{section}/reconciliations", `{"facts":[1,2]}`).status() == 204
  expect staff.post("{section}/withdrawals", scenes.withdrawal("rm", 4, [1])).status() == 201
  for form in [
    scenes.wording("de", 1),
    fact("fr", 2, name, replaces: [1, 2]),
    translation("rm", 4, 3, [3]),
  ] {
    expect staff.post("{section}/edits", form).status() == 201
  }

  assign(admin, sign_up("{name}-translator"), Assignment { reads: [:de, :fr], writes: [:it, :rm] })
  Customer {
    people: [staff],
    staff: [admin],
    staff_only: ["/members/*", "POST /pharmacies", "PUT /pharmacies/:pharmacy"],
  }
}

test "one pharmacy's staff can't change another's entry, or read its history" {
  set_time_limit(5m)
  access_test.run(with_server, set_up_pharmacy, [
    :shared("GET /work"),
    :shared("GET /pharmacies"),
    :shared("GET /pharmacies/:pharmacy/versions/:language"),
    :shared("GET /pharmacies/:pharmacy/sections/:section"),
  ])
}

test "no sequence of requests breaks a rule" (seed: request_search.Seed) {
  request_search.run(with_server, seed, set_up_pharmacy)
}

// Returns the staff of another pharmacy, a member with no assignment, and the public.
fn outsiders(chur: Directory) -> List<TestClient> {
  [chur.add_neighbor(), sign_up("stranger"), anonymous()]
}

// two_worlds makes up a request for every other route.
fn try_to_write(chur: Directory, callers: [TestClient]) {
  for caller in callers {
    _ = caller.post(chur.reconciliations(), `{"facts":[1,2]}`)
    _ = caller.post(chur.withdrawals(), scenes.withdrawal("fr", 1, [1]))
  }
}

test "only those who may edit a section can tell who made an edit" {
  set_time_limit(5m)
  two_worlds.run(with_server, worlds => {
    chur = scenes.set_up_directory()
    chur.make([fact("fr", 0, "Escalier")])
    (others, news) = (outsiders(chur), fact("de", 0, "Rampe"))
    _ = worlds.secretly_either(
      owner: chur.staff,
      outsiders: others,
      () => chur.staff.post(chur.edits(), news),
      () => chur.admin.post(chur.edits(), news),
    )
    try_to_write(chur, others)
  })
}

test "only those who may edit a section can tell who reconciled it" {
  set_time_limit(5m)
  two_worlds.run(with_server, worlds => {
    chur = scenes.set_up_directory()
    chur.make([fact("fr", 0, "Escalier"), fact("de", 0, "Rampe")])
    others = outsiders(chur)
    _ = worlds.secretly_either(
      owner: chur.staff,
      outsiders: others,
      () => chur.staff.post(chur.reconciliations(), `{"facts":[1,2]}`),
      () => chur.admin.post(chur.reconciliations(), `{"facts":[1,2]}`),
    )
    try_to_write(chur, others)
  })
}

test "only those who may edit a section can tell who withdrew a translation, or why" {
  set_time_limit(5m)
  two_worlds.run(with_server, worlds => {
    chur = scenes.set_up_directory()
    chur.make([fact("fr", 0, "Escalier"), fact("de", 0, "Rampe"), translation("it", 0, 1, [1])])

    // They read the language but write none, so they aren't a translator.
    reader = chur.add_member("reader", Assignment { reads: [:it] })
    others = outsiders(chur) + [reader]
    _ = worlds.secretly_either(
      owner: chur.staff,
      outsiders: others,
      () => chur.staff.post(chur.withdrawals(), scenes.withdrawal("it", 3, [1], "Scala")),
      () => chur.admin.post(chur.withdrawals(), scenes.withdrawal("it", 3, [1], "Rampa")),
    )
    try_to_write(chur, others)
  })
}

test "only a member and the admins can tell what they're assigned" {
  set_time_limit(5m)
  two_worlds.run(with_server, worlds => {
    chur = scenes.set_up_directory()
    chur.make([fact("fr", 0, "Escalier"), fact("de", 0, "Rampe")])
    others = outsiders(chur) + [chur.staff]
    _ = worlds.secretly(
      owner: chur.translator,
      outsiders: others,
      () => send_assignment(chur.admin, chur.translator, `{"reads":["it"],"writes":["rm"]}`),
    )
    try_to_write(chur, others)
  })
}
