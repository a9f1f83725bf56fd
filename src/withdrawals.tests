// Withdrawing a translation, redoing it, and a section's list of withdrawals.
import json { Json }
import tasks
import server/scenarios { Reply, TestClient, anonymous, kill, start, wait }
import ./access { Assignment }
import ./scenes {
  Directory, fact, id_of, of_versions, refusal, translation, with_directory, withdrawal, wording,
}

with scenarios

// German states fact 1, and French, Italian and Romansh each translate it from the one before.
fn chain(chur: Directory, name: Str = "access") {
  chur.make([fact("de", 0, "19:00"), translation("fr", 0, 1, [1])], name)
  chur.make([translation("it", 0, 2, [1]), translation("rm", 0, 3, [1])], name)
}

data Reopened is Json { language: Text, facts: List<Int> }

// "it [1]" means that Italian lost fact 1.
fn reopened(reply: Reply) -> List<Text> {
  expect reply.status() == 201
  json.decode_strict<List<Reopened>>(reply.json_at("reopened"))
    .map(version => "{version.language} {version.facts}")
}

fn withdraw(chur: Directory, form: Str) -> List<Text> {
  reopened(chur.staff.post(chur.withdrawals(), form))
}

test "a withdrawal reopens every copy, though the source was mended, and changes no text" {
  with_directory(chur => {
    chain(chur)
    chur.make([wording("fr", 2)])
    texts = of_versions(chur, "text")

    reply = chur.staff.post(chur.withdrawals(), withdrawal("fr", 5, [1]))
    expect reply.status() == 201
    expect reply.body
      == `{"reopened":[{"language":"fr","facts":[1]},{"language":"it","facts":[1]},`
        + `{"language":"rm","facts":[1]}]}`

    expect of_versions(chur, "text") == texts
    expect of_versions(chur, "revision") == ["1", "5", "3", "4"]
    expect of_versions(chur, "current") == ["true", "false", "false", "false"]
    expect of_versions(chur, "lacks") == ["[]", "[1]", "[1]", "[1]"]
    expect chur.staff.get(chur.edits()).int_at("items.size") == 5
  })
}

test "readers are told which texts are wrong, and translators why" {
  with_directory(chur => {
    chain(chur)
    chur.make([wording("fr", 2)])
    _ = withdraw(chur, withdrawal("fr", 5, [1]))
    expect of_versions(chur, "withdrawn") == ["[]", "[1]", "[1]", "[1]"]
    for language in ["de", "fr", "it", "rm"] {
      entry = anonymous().get("/pharmacies/{chur.pharmacy}/versions/{language}")
      expect entry.json_at("current") == "{language == "de"}"
      expect entry.json_at("sections.0.withdrawn") == if language == "de" { "[]" } else { "[1]" }
      expect entry.json_at("sections.0.current_in") == `["de"]`
    }

    work = chur.translator.get("/work")
    expect work.json_at("items.0.tasks.0.lacks")
      == `[{"fact":1,"origin":"de","summary":"19:00","outdated":[],"included_in":["de"],`
        + `"withdrawal":{"language":"fr","reason":"19 h, pas 9 h"}}]`
    expect work.json_at("items.0.tasks.0.source")
      == `{"language":"de","revision":1,"text":"19:00","facts":[1],"outdated":[],"withdrawn":[]}`
    expect chur.work_between(:fr, :it).json_at("items.0.tasks.0.source") == "null"
  })
}

test "a withdrawn fact is lacking for conflicts, and still stated for corrections" {
  with_directory(chur => {
    chur.make([fact("de", 0, "18:00"), translation("fr", 0, 1, [1])])
    chur.make([fact("de", 1, "19:00", replaces: [1]), translation("fr", 2, 3, [3])])
    _ = withdraw(chur, withdrawal("fr", 4, [3]))
    expect chur.work() == ["fr: 3 []", "it: 3 []", "rm: 3 []"]
    expect anonymous().get(chur.section()).json_at("disputed") == "false"

    expect chur.staff.post(chur.edits(), fact("fr", 4, "Rampe")).json_at("conflicts_with") == "[3]"
    expect chur.work_between(:fr, :it).json_at("items.0.tasks.0.source")
      == `{"language":"fr","revision":5,"text":"Rampe","facts":[5],"outdated":[],"withdrawn":[3]}`

    chur.make([fact("de", 3, "20:00", replaces: [3])])
    expect chur.work_between(:fr, :it).json_at("items.0.tasks.0.source")
      == `{"language":"fr","revision":5,"text":"Rampe","facts":[5],"outdated":[3],"withdrawn":[]}`
    expect chur.work_between(:de, :fr).json_at("items.0.tasks.0.lacks")
      == `[{"fact":6,"origin":"de","summary":"20:00","outdated":[3],"included_in":["de"],`
        + `"withdrawal":null}]`
  })
}

test "only a new translation brings a fact back, and never from a revision that lost it" {
  with_directory(chur => {
    chain(chur)
    chur.make([wording("fr", 2)])
    _ = withdraw(chur, withdrawal("fr", 5, [1]))
    for source in [2, 4, 5] {
      expect refusal(chur.translator.post(chur.edits(), translation("it", 3, source, [1])))
        == "not_in_source"
    }

    expect chur.translator.post(chur.edits(), wording("it", 3)).json_at("lacks") == "[1]"
    unchanged = translation("fr", 5, 1, [1], "reworded")
    expect chur.staff.post(chur.edits(), unchanged).body
      == `{"revision":7,"current":true,"lacks":[],"conflicts_with":[],"dropped":[],"unseen":[],"copies":[]}`
    expect of_versions(chur, "lacks") == ["[]", "[]", "[1]", "[1]"]
    expect of_versions(chur, "withdrawn") == ["[]", "[]", "[1]", "[1]"]

    expect refusal(chur.translator.post(chur.edits(), translation("it", 6, 5, [1])))
      == "not_in_source"
    expect chur.translator.post(chur.edits(), translation("it", 6, 7, [1])).status() == 201
  })
}

test "a withdrawal reopens neither its own source, nor a version that didn't copy it" {
  with_directory(chur => {
    chain(chur)
    expect withdraw(chur, withdrawal("it", 3, [1])) == ["it [1]", "rm [1]"]
    expect of_versions(chur, "current") == ["true", "true", "false", "false"]
  })

  with_directory(chur => {
    chur.make([fact("de", 0, "19:00"), translation("fr", 0, 1, [1])])
    chur.make([translation("it", 0, 2, [1]), translation("rm", 0, 1, [1])])
    expect withdraw(chur, withdrawal("fr", 2, [1])) == ["fr [1]", "it [1]"]
  })
}

// After the chain is withdrawn, French takes fact 1 from Italian, and the others from German.
fn reverse_chain(chur: Directory) {
  chain(chur)
  _ = withdraw(chur, withdrawal("fr", 2, [1]))
  chur.make([
    translation("it", 3, 1, [1]),
    translation("fr", 2, 5, [1]),
    translation("rm", 4, 1, [1]),
  ])
}

test "a withdrawal goes by where each version last took the fact from" {
  with_directory(chur => {
    reverse_chain(chur)
    expect withdraw(chur, withdrawal("fr", 6, [1])) == ["fr [1]"]
  })

  with_directory(chur => {
    reverse_chain(chur)
    expect withdraw(chur, withdrawal("it", 5, [1], "19, non 9")) == ["fr [1]", "it [1]"]
    expect chur.work_between(:de, :fr).json_at("items.0.tasks.0.lacks.0.withdrawal")
      == `{"language":"it","reason":"19, non 9"}`
  })
}

test "a withdrawal goes fact by fact" {
  with_directory(chur => {
    chur.make([fact("de", 0, "19:00"), fact("de", 1, "Rampe"), translation("fr", 0, 2, [1, 2])])
    chur.make([translation("it", 0, 3, [1]), translation("it", 4, 2, [2])])
    chur.make([translation("rm", 0, 3, [2])])
    expect withdraw(chur, withdrawal("fr", 3, [2, 1])) == ["fr [1, 2]", "it [1]", "rm [2]"]
    expect of_versions(chur, "lacks") == ["[]", "[1,2]", "[1]", "[1,2]"]
    expect of_versions(chur, "withdrawn") == ["[]", "[1,2]", "[1]", "[2]"]

    romansh = chur.work_between(:de, :rm)
    expect romansh.json_at("items.0.tasks.0.lacks.0.withdrawal") == "null"
    expect romansh.text_at("items.0.tasks.0.lacks.1.withdrawal.language") == "fr"
  })
}

test "a withdrawal that doesn't fit or isn't allowed is refused, and changes nothing" {
  with_directory(chur => {
    chain(chur)
    chur.make([fact("de", 1, "Rampe")])
    (path, before) = (chur.withdrawals(), anonymous().get(chur.section()).body)
    refused = [
      (withdrawal("fr", 1, [1]), "stale_base"),
      (withdrawal("fr", 1, []), "stale_base"),
      (withdrawal("fr", 2, []), "no_facts"),
      (withdrawal("fr", 2, [1, 99]), "not_standing"),
      (withdrawal("fr", 2, [5, 99]), "not_standing"),
      (withdrawal("fr", 2, [1, 5]), "not_translated"),
      (withdrawal("de", 5, [1]), "not_translated"),
    ]
    for (form, code) in refused { expect refusal(chur.staff.post(path, form)) == code }

    outsiders = [
      chur.add_neighbor(),
      chur.add_member("german", Assignment { reads: [:de], writes: [:it] }),
      chur.add_member("reader", Assignment { reads: [:fr] }),
    ]
    unknown = [chur.withdrawals("unwritten"), "/pharmacies/nowhere/sections/access/withdrawals"]
    for caller in outsiders {
      for base in [1, 2] {
        expect caller.post(path, withdrawal("fr", base, [1])).status() == 403
      }

      for other in unknown {
        expect caller.post(other, withdrawal("fr", 2, [1])).status() == 404
      }
    }

    malformed = [
      withdrawal("en", 2, [1]),
      withdrawal("fr", 2, [1, 1]),
      withdrawal("fr", 2, List.filled_by(201, at => at + 1)),
      withdrawal("fr", 2, [1], " "),
      withdrawal("fr", 2, [1], "\u{200b}"),
      withdrawal("fr", 2, [1], "é".repeat(501)),
      `{"language":"fr","base":2,"facts":[1]}`,
    ]
    for form in malformed {
      expect chur.staff.post(path, form).status() == 400
      expect outsiders[0].post(unknown[0], form).status() == 400
    }

    expect anonymous().post(path, withdrawal("fr", 2, [1])).status() == 401
    expect anonymous().get(chur.section()).body == before
    expect chur.staff.get(path).body == `{"items":[],"next":null}`
  })
}

test "staff, admins, and translators who read or write the language may withdraw from it" {
  with_directory(chur => {
    callers = [
      chur.staff,
      chur.admin,
      chur.add_member("reader", Assignment { reads: [:fr], writes: [:de] }),
      chur.add_member("writer", Assignment { writes: [:fr] }),
    ]

    for at, caller in callers {
      chain(chur, "s{at}")
      reply = caller.post(chur.withdrawals("s{at}"), withdrawal("fr", 2, [1], "é".repeat(500)))
      expect reopened(reply) == ["fr [1]", "it [1]", "rm [1]"]
    }
  })
}

data Item is Json {
  language: Text,
  facts: List<Int>,
  reason: Text,
  reopened: List<Reopened>,
  after: Int,
  author: Text,
  at: Moment,
}

fn items(page: Reply) -> List<Item> { json.decode_strict<List<Item>>(page.json_at("items")) }

fn listed(chur: Directory, name: Str = "access") -> List<Item> {
  items(chur.admin.get(chur.withdrawals(name)))
}

test "a withdrawal is listed once, and for good" {
  with_directory(chur => {
    chain(chur)
    (path, form, tina) = (chur.withdrawals(), withdrawal("fr", 2, [1]), id_of(chur.translator))
    began = Clock.now()
    with_key = chur.translator.with_header("idempotency-key", "first")
    for _ in 0..2 {
      expect reopened(with_key.post(path, form)) == ["fr [1]", "it [1]", "rm [1]"]
    }

    expect refusal(chur.translator.post(path, form)) == "not_translated"

    [item] = listed(chur) else panic("there should be one")
    expect began - 1s < item.at <= Clock.now()
    expect item == Item {
      language: "fr",
      facts: [1],
      reason: "19 h, pas 9 h",
      reopened: ["fr", "it", "rm"].map(language => Reopened { language, facts: [1] }),
      after: 4,
      author: tina,
      at: item.at,
    }

    chur.make([fact("de", 1, "20:00", replaces: [1])])
    expect chur.translator.delete("/me").status() == 204
    wait(1m)  // A member's rows are removed in the background.
    kill()
    start([])
    expect listed(chur) == [item]
    expect chur.add_neighbor().get(path).status() == 403 and anonymous().get(path).status() == 401
  })
}

test "each section lists its own withdrawals in pages, oldest first, even with no edit between" {
  with_directory(chur => {
    chain(chur, "access-2")
    chur.make([fact("de", 0, "19:00"), fact("de", 1, "Rampe")])
    chur.make([translation("fr", 0, 2, [1, 2]), translation("it", 0, 3, [1, 2])])
    _ = withdraw(chur, withdrawal("it", 4, [2, 1]))
    _ = reopened(chur.staff.post(chur.withdrawals("access-2"), withdrawal("rm", 4, [1])))
    _ = withdraw(chur, withdrawal("fr", 3, [2]))

    both = listed(chur)
    expect both.map(item => "{item.language} {item.facts} {item.after}")
      == ["it [1, 2] 4", "fr [2] 4"]
    expect listed(chur, "access-2").map(item => item.language) == ["rm"]

    first = chur.translator.get("{chur.withdrawals()}?limit=1")
    second = chur.translator.get("{chur.withdrawals()}?limit=1&from={first.text_at("next")}")
    expect items(first) == both[..1] and items(second) == both[1..]
    expect second.json_at("next") == "null"
  })
}

test "of withdrawals and a copy at the same time, no copy escapes and no loss is listed twice" {
  with_directory(chur => {
    chur.make([fact("de", 0, "19:00"), translation("fr", 0, 1, [1])])
    tries = [
      (chur.staff, chur.withdrawals(), withdrawal("fr", 2, [1])),
      (chur.admin, chur.withdrawals(), withdrawal("fr", 2, [1])),
      (chur.translator, chur.edits(), translation("it", 0, 2, [1])),
    ]
    replies = simulate(only: [], () => {
      tasks.map(tries, ((caller, path, form)) => caller.post(path, form))
    })

    expect of_versions(chur, "lacks") == ["[]", "[1]", "[1]", "[1]"]
    winner = if replies[0].status() == 201 { 0 } else { 1 }
    expect refusal(replies[1 - winner]) == "not_translated"
    expect listed(chur).map(item => item.author) == [id_of(tries[winner].0)]
    if replies[2].status() == 201 {
      expect reopened(replies[winner]) == ["fr [1]", "it [1]"]
    } else {
      expect refusal(replies[2]) == "not_in_source" and reopened(replies[winner]) == ["fr [1]"]
    }
  })
}

fn withdraw_with_key(chur: Directory, name: Str) -> Reply {
  chur.staff.with_header("idempotency-key", name)
    .post(chur.withdrawals(name), withdrawal("fr", 2, [1]))
}

test "whatever fails, a fact is lost just if that's listed, and a retry isn't listed again" {
  set_time_limit(5m)
  with_directory(chur => {
    names = ["access", "services"]
    for name in names { chain(chur, name) }
    replies = simulate(() => tasks.map(names, name => withdraw_with_key(chur, name)))

    for at, name in names {
      is_listed = not listed(chur, name).is_empty()
      lost = if is_listed { "[1]" } else { "[]" }
      expect of_versions(chur, "withdrawn", name) == ["[]", lost, lost, lost]
      if replies[at].end is :status(201) { expect is_listed }

      expect reopened(withdraw_with_key(chur, name)) == ["fr [1]", "it [1]", "rm [1]"]
      expect listed(chur, name).size == 1
    }
  })
}
