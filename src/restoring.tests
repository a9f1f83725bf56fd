// Putting an earlier text back.
import json
import tasks
import server/scenarios { anonymous, wait }
import ./access { Assignment }
import ./scenes {
  Directory, assign, fact, id_of, of_versions, refusal, restore, translation, with_directory,
  withdrawal, wording,
}

with scenarios

const ramp = "Entrée avec rampe."

// German states fact 1, French translates it (2), and a French wording fix spoils that (3).
fn with_slip(scene: fn(Directory)) {
  with_directory(chur => {
    translated = translation("fr", 0, 1, [1], ramp)
    chur.make([fact("de", 0, "Eingang mit Rampe."), translated, wording("fr", 2, "asdf")])
    scene(chur)
  })
}

// Returns what the public sees of a version, as in "3: asdf".
fn reads(chur: Directory, language: Str) -> Text {
  shown = anonymous().get(chur.section())
  "{shown.int_at("versions.{language}.revision")}: {shown.text_at("versions.{language}.text")}"
}

test "a restore brings a text back as the next revision, and the slip stays listed" {
  with_slip(chur => {
    (before, earlier) = (anonymous().get(chur.section()), chur.staff.get(chur.edits()))
    wait(1m)
    began = Clock.now()
    reply = chur.staff.post(chur.edits(), restore("fr", 3, 2))
    expect reply.status() == 201
    expect reply.body
      == `{"revision":4,"current":true,"lacks":[],"conflicts_with":[],"dropped":[],"unseen":[],"copies":[]}`

    expect reads(chur, "fr") == "4: {ramp}" and reads(chur, "de") == "1: Eingang mit Rampe."
    expect of_versions(chur, "current") == ["true", "true", "false", "false"]
    entry = anonymous().get("/pharmacies/{chur.pharmacy}/versions/fr")
    expect entry.text_at("sections.0.text") == ramp and entry.int_at("sections.0.revision") == 4
    for part in ["versions.de", "versions.it", "versions.rm", "facts"] {
      expect anonymous().get(chur.section()).json_at(part) == before.json_at(part)
    }

    listed = chur.staff.get(chur.edits())
    expect listed.int_at("items.size") == 4 and listed.text_at("items.2.text") == "asdf"
    for at in 0..3 {
      expect listed.json_at("items.{at}") == earlier.json_at("items.{at}")
    }

    expect listed.int_at("items.3.base") == 3 and listed.text_at("items.3.text") == ramp
    expect listed.json_at("items.3.change") == `{"kind":"restore","from_revision":2}`
    expect began - 1s < json.decode<Moment>(listed.json_at("items.3.at")) <= Clock.now()
  })
}

test "a restore can be undone, restored and translated from" {
  with_slip(chur => {
    for (base, from, expected) in [(3, 2, ramp), (4, 3, "asdf"), (5, 4, ramp), (6, 6, ramp)] {
      chur.make([restore("fr", base, from)])
      expect reads(chur, "fr") == "{base + 1}: {expected}"
    }

    reply = chur.translator.post(chur.edits(), translation("it", 0, 7, [1]))
    expect reply.int_at("revision") == 8 and reply.json_at("current") == "true"
  })
}

test "restoring a fact's own revision makes no new fact, and no work" {
  with_slip(chur => {
    chur.make([wording("de", 1, "Rampe."), restore("de", 4, 1)])
    expect reads(chur, "de") == "5: Eingang mit Rampe." and reads(chur, "fr") == "3: asdf"
    expect of_versions(chur, "current") == ["true", "true", "false", "false"]
    expect of_versions(chur, "lacks") == ["[]", "[]", "[1]", "[1]"]
  })
}

test "a stale version can be restored, and lacks what it did" {
  with_slip(chur => {
    chur.make([fact("de", 1, "Lift")])
    expect chur.staff.post(chur.edits(), restore("fr", 3, 2)).body
      == `{"revision":5,"current":false,"lacks":[4],"conflicts_with":[],"dropped":[],"unseen":[],"copies":[]}`

    work = chur.work_between(:de, :fr)
    expect work.int_at("items.0.tasks.0.base") == 5 and work.text_at("items.0.tasks.0.text") == ramp
    expect work.int_at("items.0.tasks.0.lacks.size") == 1
    expect work.int_at("items.0.tasks.0.lacks.0.fact") == 4
  })
}

test "a restore that doesn't fit is refused with its reason, and changes nothing" {
  with_slip(chur => {
    before = anonymous().get(chur.section()).body
    for from in [2, 99] {
      expect refusal(chur.staff.post(chur.edits(), restore("fr", 2, from))) == "stale_base"
    }

    for from in [0, 1, 99, 4, -1, Int.min_value(), Int.max_value()] {
      expect refusal(chur.staff.post(chur.edits(), restore("fr", 3, from))) == "unknown_revision"
    }

    for path in [chur.edits(), chur.edits("unwritten")] {
      expect refusal(chur.staff.post(path, restore("it", 0, 2))) == "unknown_revision"
    }

    nowhere = "/pharmacies/nowhere/sections/access/edits"
    expect chur.translator.post(nowhere, restore("fr", 3, 2)).status() == 404
    for form in [
      `{"kind":"restore","language":"fr","base":3,"from_revision":2,"text":"Rampe"}`,
      `{"kind":"restore","language":"fr","base":3}`,
    ] {
      expect chur.staff.post(chur.edits(), form).status() == 400
      expect chur.translator.post(nowhere, form).status() == 400
    }

    expect anonymous().get(chur.section()).body == before
    expect anonymous().get(chur.section("unwritten")).status() == 404
    expect chur.staff.get(chur.edits()).int_at("items.size") == 3
  })
}

test "only those who may reword a version restore it, and the list names them" {
  with_slip(chur => {
    neighbor = chur.add_neighbor()
    assign(chur.admin, chur.translator, Assignment { reads: [:fr], writes: [:it] })
    for caller in [chur.translator, neighbor] {
      for from in [2, 99] {
        expect caller.post(chur.edits(), restore("fr", 3, from)).status() == 403
      }
    }

    assign(chur.admin, chur.translator, Assignment { reads: [:de], writes: [:fr] })
    expect chur.translator.post(chur.edits(), restore("fr", 3, 2)).int_at("revision") == 4
    expect chur.staff.get(chur.edits()).text_at("items.3.author") == id_of(chur.translator)
  })
}

test "a text comes back character for character" {
  text = " e\u{301} é\r\n\t\"\\ \u{200b}\u{0}💊 \n"
  with_slip(chur => {
    chur.make([wording("fr", 3, text), wording("fr", 4), restore("fr", 5, 4)])
    expect reads(chur, "fr") == "6: {text}"
  })
}

test "a text that lacks a fact which its version includes doesn't come back" {
  replaces: List<Int> = if each(true, false) { [1] } else { [] }
  with_slip(chur => {
    chur.make([fact("de", 1, "Lift", replaces), translation("fr", 3, 4, [4]), wording("fr", 5)])
    before = anonymous().get(chur.section()).body
    for form in [restore("fr", 6, 2), restore("fr", 6, 3), restore("de", 4, 1)] {
      expect refusal(chur.staff.post(chur.edits(), form)) == "facts_changed"
    }

    expect refusal(chur.staff.post(chur.edits(), restore("fr", 5, 2))) == "stale_base"
    expect anonymous().get(chur.section()).body == before
    expect chur.staff.post(chur.edits(), restore("fr", 6, 5)).int_at("revision") == 7
  })
}

fn withdraw_french(chur: Directory, base: Int, fact: Int) {
  expect chur.staff.post(chur.withdrawals(), withdrawal("fr", base, [fact])).status() == 201
}

// French includes nothing in these, so it's only the warnings that would be wrong.
test "a text that states a fact which its version has dropped doesn't come back" {
  with_slip(chur => {
    chur.make([fact("de", 1, "Lift", replaces: [1]), translation("fr", 3, 4, [4])])
    if each(true, false) {
      chur.make([fact("de", 4, "Treppe", replaces: [4])])
    } else {
      withdraw_french(chur, 5, 4)
    }

    expect refusal(chur.staff.post(chur.edits(), restore("fr", 5, 2))) == "facts_changed"
    expect chur.staff.post(chur.edits(), restore("fr", 5, 5)).status() == 201
  })
}

test "a restore may go back past a fact that was since replaced or withdrawn" {
  is_replaced = each(true, false)
  with_slip(chur => {
    chur.make([fact("de", 1, "Lift"), translation("fr", 3, 4, [4])])
    if is_replaced {
      chur.make([fact("de", 4, "Treppe", replaces: [4])])
    } else {
      withdraw_french(chur, 5, 4)
    }

    work = chur.work()
    reply = chur.staff.post(chur.edits(), restore("fr", 5, 2))
    expect reply.json_at("lacks") == if is_replaced { "[6]" } else { "[4]" }
    expect reply.json_at("dropped") == "[]"
    expect reads(chur, "fr").ends_with(ramp) and chur.work() == work
  })
}

test "a restore doesn't undo a withdrawal, or pass a withdrawn text off as the new translation" {
  with_slip(chur => {
    withdraw_french(chur, 3, 1)
    expect chur.staff.post(chur.edits(), restore("fr", 3, 2)).json_at("lacks") == "[1]"
    expect of_versions(chur, "withdrawn") == ["[]", "[1]", "[]", "[]"]
    expect refusal(chur.staff.post(chur.edits(), translation("it", 0, 4, [1]))) == "not_in_source"

    chur.make([translation("fr", 4, 1, [1])])
    expect refusal(chur.staff.post(chur.edits(), restore("fr", 5, each(2, 4)))) == "facts_changed"
  })
}

test "of restores and a translation at the same time, one wins, and its text is the one shown" {
  with_slip(chur => {
    chur.make([fact("de", 1, "Lift")])
    tries = [
      (chur.staff, restore("fr", 3, 2)),
      (chur.admin, restore("fr", 3, 3)),
      (chur.admin, translation("fr", 3, 4, [4])),
    ]
    replies = simulate(only: [], () => {
      tasks.map(tries, ((caller, form)) => caller.post(chur.edits(), form))
    })

    winner = replies.find_where(reply => reply.status() == 201) else panic("one should win")
    for at, reply in replies {
      if at != winner { expect refusal(reply) == "stale_base" }
    }

    expect reads(chur, "fr") == "5: {[ramp, "asdf", "in fr"][winner]}"
    expect of_versions(chur, "current")[1] == "{winner == 2}"
  })
}
