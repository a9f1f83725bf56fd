import tasks
import server/scenarios { anonymous }
import ./scenes { fact, refusal, restore, send_assignment, translation, with_directory, wording }

with scenarios

test "staff state a fact, and a translator carries it on" {
  with_directory(chur => {
    expect chur.staff.post(chur.edits(), fact("rm", 0, "Rampa")).body
      == `{"revision":1,"current":true,"lacks":[],"conflicts_with":[],"dropped":[],"unseen":[],"copies":[]}`
    expect chur.translator.post(chur.edits(), translation("it", 0, 1, [1])).int_at("revision") == 2
    expect chur.translator.post(chur.edits(), wording("it", 2)).json_at("current") == "true"
    expect chur.staff.post(chur.edits(), fact("fr", 0, "Escalier")).body
      == `{"revision":4,"current":false,"lacks":[1],"conflicts_with":[1],"dropped":[],"unseen":[],"copies":[]}`
  })
}

test "a translator changes no facts and no other language, and a stranger changes nothing" {
  with_directory(chur => {
    chur.make([fact("de", 0, "Rampe"), fact("fr", 0, "Escalier")])
    (reconciliations, both) = (chur.reconciliations(), `{"facts":[1,2]}`)
    neighbor = chur.add_neighbor()

    for (caller, status) in [(chur.translator, 403), (neighbor, 403), (anonymous(), 401)] {
      for form in [fact("it", 0, "Scala"), wording("de", 1), translation("rm", 0, 1, [1])] {
        expect caller.post(chur.edits(), form).status() == status
      }

      expect caller.post(reconciliations, both).status() == status
    }

    expect chur.staff.post(reconciliations, both).status() == 204
    expect chur.staff.post(reconciliations, both).text_at("error") == "no_conflict"
    expect send_assignment(chur.admin, chur.staff, `{}`).status() == 200
    expect chur.staff.post(chur.edits(), wording("de", 1)).status() == 403
  })
}

test "each caller may make just their own kinds of edit, in their own languages" {
  (language, source) = each(("de", "fr"), ("fr", "it"), ("it", "rm"), ("rm", "de"))
  with_directory(chur => {
    neighbor = chur.add_neighbor(writes: [:rm])

    // Whether they may state a fact, and whether they may reword, translate and restore.
    callers = [
      (chur.admin, true, true),
      (chur.staff, true, true),
      (chur.translator, false, language == "it"),
      (neighbor, false, language == "rm"),
      (scenes.sign_up("stranger"), false, false),
    ]

    for who, (caller, may_state, may_write) in callers {
      forms = [
        (fact(language, 1, "Lift"), may_state),
        (wording(language, 1), may_write),
        (translation(language, 1, 2, [2]), may_write),
        (restore(language, 1, 1), may_write),
      ]

      for kind, (form, is_allowed) in forms {
        name = "s{who}-{kind}"
        chur.make([fact(language, 0, "Rampe"), fact(source, 0, "Escalier")], name)
        before = anonymous().get(chur.section(name)).body
        expect caller.post(chur.edits(name), form).status() == if is_allowed { 201 } else { 403 }
        expect (anonymous().get(chur.section(name)).body != before) == is_allowed
      }
    }
  })
}

test "a translation that isn't allowed gets 403, even if its source doesn't exist" {
  with_directory(chur => {
    chur.make([fact("de", 0, "Rampe")])
    expect chur.translator.post(chur.edits(), translation("fr", 0, 99, [1])).status() == 403

    allowed = chur.translator.post(chur.edits(), translation("it", 0, 99, [1]))
    expect refusal(allowed) == "unknown_source"
  })
}

// The section below has revisions 1 to 3, so these may or may not fit it.
type Number = Int where -1 <= it <= 5
type Numbers = List<Number> where it.size <= 2

test "an edit gets 403 just if its caller may not make it, however it fits the section" (
  language: Language,
  base: Number,
  source_revision: Number,
  named: Numbers,
) {
  facts = Set.of(named).keys().map(number => Int(number))
  with_directory(chur => {
    chur.make([
      fact("de", 0, "18:00"),
      fact("fr", 0, "19:00", replaces: [1]),
      fact("it", 0, "Scala"),
    ])
    stranger = scenes.sign_up("stranger")

    // Each has whether the translator may send it.
    forms = [
      (fact(language.name, base, "Lift", facts), false),
      (wording(language.name, base), language == :it),
      (translation(language.name, base, source_revision, facts), language == :it),
      (restore(language.name, base, source_revision), language == :it),
    ]

    for path in [chur.edits(), chur.edits("unwritten")] {
      for (form, is_allowed) in forms {
        expect stranger.post(path, form).status() == 403
        expect (chur.translator.post(path, form).status() != 403) == is_allowed
      }
    }
  })
}

test "an edit that doesn't fit is refused with its reason, and uses up no revision" {
  with_directory(chur => {
    chur.make([fact("de", 0, "Rampe"), fact("de", 1, "Lift")])
    refused = [
      (wording("de", 1), "stale_base"),
      (wording("fr", 0), "no_text"),
      (translation("fr", 0, 2, []), "no_facts"),
      (translation("fr", 0, 2, [3]), "not_standing"),
      (translation("fr", 0, 1, [2]), "not_in_source"),
      (translation("fr", 0, 3, [2]), "unknown_source"),
      (translation("de", 2, 2, [2]), "already_included"),
    ]
    for (form, code) in refused {
      reply = chur.staff.post(chur.edits(), form)
      expect refusal(reply) == code
    }

    malformed = [
      fact("en", 0, "Ramp"),
      fact("fr", 0, " "),
      translation("fr", 0, 2, [1, 1]),
      `{"kind":"wording","language":"de","text":"Rampe"}`,
      `{"kind":"wording","language":"de","base":2,"text":"Rampe","replaces":[1]}`,
    ]
    for form in malformed { expect chur.staff.post(chur.edits(), form).status() == 400 }

    for path in ["/pharmacies/nowhere/sections/access/edits", chur.edits("Access")] {
      expect chur.admin.post(path, fact("de", 0, "Rampe")).status() == 404
    }

    expect chur.staff.post(chur.edits(), wording("de", 2)).int_at("revision") == 3
  })
}

test "of edits at the same time, one wins in a language, and those in two are in conflict" {
  with_directory(chur => {
    callers = [(chur.staff, "de"), (chur.admin, "de"), (chur.staff, "fr")]
    replies = simulate(only: [], () => {
      tasks.map(
        callers,
        ((caller, language)) => caller.post(chur.edits(), fact(language, 0, "News")),
      )
    })

    saved =
      replies.filter(reply => reply.status() == 201).sorted_by(reply => reply.int_at("revision"))
    expect saved.map(reply => reply.json_at("conflicts_with")) == ["[]", "[1]"]
    expect replies[..2].count(reply => reply.status() == 409) == 1
  })
}

test "a pharmacy has at most 50 sections" {
  with_directory(chur => {
    statuses =
      List.filled_by(51, n => chur.staff.post(chur.edits("s{n}"), fact("de", 0, "Neu")).status())
    expect statuses[..50].all(status => status == 201) and statuses[50] == 409
  })
}

test "an entry with no sections is current, and a refused edit doesn't give it one" {
  with_directory(chur => {
    entry = "/pharmacies/{chur.pharmacy}/versions/fr"
    expect anonymous().get(entry).json_at("current") == "true"
    expect anonymous().get(entry).json_at("sections") == "[]"

    for (form, code) in [(wording("fr", 0), "no_text"), (restore("fr", 0, 1), "unknown_revision")] {
      reply = chur.staff.post(chur.edits(), form)
      expect refusal(reply) == code
    }

    expect anonymous().get(entry).json_at("sections") == "[]"
  })
}

test "naming no facts is refused in the words of a translation, or of a withdrawal" {
  with_directory(chur => {
    chur.make([fact("de", 0, "Rampe"), translation("fr", 0, 1, [1])])
    translated = chur.staff.post(chur.edits(), translation("it", 0, 1, []))
    expect translated.status() == 409
    expect translated.body
      == `{"error":"no_facts","message":"A translation has to name at least one fact."}`

    withdrawn = chur.staff.post(chur.withdrawals(), scenes.withdrawal("fr", 2, []))
    expect withdrawn.status() == 409
    expect withdrawn.body
      == `{"error":"no_facts","message":"A withdrawal has to name at least one fact."}`
  })
}

test "a full section takes a fact only if that replaces one that stands" {
  with_directory(chur => {
    chur.make([fact("de", 0, "18:00"), translation("fr", 0, 1, [1])])
    chur.make([fact("de", 1, "19:00", replaces: [1])])
    chur.make(List.filled_by(199, at => fact("de", at + 3, "News")))
    for form in [fact("de", 202, "News"), fact("fr", 2, "20:00", replaces: [1])] {
      reply = chur.staff.post(chur.edits(), form)
      expect refusal(reply) == "too_many_facts"
    }

    accepted = chur.staff.post(chur.edits(), fact("fr", 2, "20:00", replaces: [1, 3]))
    expect accepted.int_at("revision") == 203 and accepted.json_at("dropped") == "[1]"
    expect accepted.json_at("unseen") == `[{"fact":3,"origin":"de","summary":"19:00"}]`
  })
}
