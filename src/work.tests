import server/scenarios
import ./scenes { assign, fact, translation, with_directory, wording }

with scenarios

test "a translator sees work at once, and a source as soon as they can read one" {
  with_directory(chur => {
    chur.make([fact("rm", 0, "Rampa")])
    waiting = chur.translator.get("/work")
    expect waiting.json_at("items.0.tasks.0.lacks")
      == `[{"fact":1,"origin":"rm","summary":"Rampa","outdated":[],"included_in":["rm"],"withdrawal":null}]`
    expect waiting.json_at("items.0.tasks.0.source") == "null"

    chur.make([translation("de", 0, 1, [1]), wording("de", 2)])
    expect chur.translator.get("/work").json_at("items.0.tasks.0.source")
      == `{"language":"de","revision":3,"text":"reworded","facts":[1],"outdated":[],"withdrawn":[]}`

    expect chur.translator.post(chur.edits(), translation("it", 0, 3, [1])).status() == 201
    chur.make([wording("rm", 1)])
    expect chur.translator.get("/work").json_at("items") == "[]"
    expect chur.staff.get("/work").json_at("items") == "[]"

    // Nothing has come back to Romansh.
    assign(chur.admin, chur.translator, Assignment { reads: [:it], writes: [:rm, :de, :fr] })
    left = chur.translator.get("/work")
    expect left.int_at("items.0.tasks.size") == 1
      and left.text_at("items.0.tasks.0.language") == "fr"
  })
}

test "work names the text to start from, and what it has to stop saying" {
  with_directory(chur => {
    chur.make([fact("it", 0, "Scala"), translation("de", 0, 1, [1])])
    chur.make([fact("de", 2, "Rampe", replaces: [1]), fact("de", 3, "Lift", replaces: [3])])

    work = chur.translator.get("/work")
    expect work.int_at("items.0.tasks.0.base") == 1
      and work.text_at("items.0.tasks.0.text") == "Scala"
    expect work.json_at("items.0.tasks.0.lacks")
      == `[{"fact":4,"origin":"de","summary":"Lift","outdated":[1],"included_in":["de"],"withdrawal":null}]`
  })
}

test "pages of work skip the sections that have none" {
  with_directory(chur => {
    for (name, language) in [("a", "it"), ("b", "de"), ("c", "it"), ("d", "fr"), ("e", "it")] {
      chur.make([fact(language, 0, "News")], name)
    }

    first = chur.translator.get("/work?limit=1")
    second = chur.translator.get("/work?limit=1&from={first.text_at("next")}")
    expect first.text_at("items.0.section") == "b" and second.text_at("items.0.section") == "d"
    expect second.json_at("next") == "null"
  })
}

test "a conflict is listed for those who can settle it, until they do" {
  with_directory(chur => {
    chur.make([fact("de", 0, "Rampe"), fact("fr", 0, "Ascenseur")])
    chur.make([fact("de", 0, "Impfen")], "services")
    for caller in [chur.staff, chur.admin] {
      listed = caller.get("/conflicts")
      expect listed.int_at("items.size") == 1
        and listed.json_at("items.0.facts.1.conflicts_with") == "[1]"
    }

    expect chur.translator.get("/conflicts").json_at("items") == "[]"
    expect chur.translator.get("/work").json_at("items.0.disputed") == "true"
    expect chur.staff.post(chur.reconciliations(), `{"facts":[2,1]}`).status() == 204
    expect chur.staff.get("/conflicts").json_at("items") == "[]"
  })
}

test "a source that still states a replaced fact says so, until it takes in the correction" {
  with_directory(chur => {
    chur.make([fact("de", 0, "18:00"), translation("it", 0, 1, [1])])
    chur.make([fact("it", 2, "19:00", replaces: [1]), fact("de", 1, "Rampe")])
    work = chur.translator.get("/work")
    expect work.json_at("items.0.tasks.0.lacks")
      == `[{"fact":4,"origin":"de","summary":"Rampe","outdated":[],"included_in":["de"],"withdrawal":null}]`
    expect work.json_at("items.0.tasks.0.source")
      == `{"language":"de","revision":4,"text":"Rampe","facts":[4],"outdated":[1],"withdrawn":[]}`

    chur.make([wording("de", 4)])
    expect chur.translator.get("/work").json_at("items.0.tasks.0.source")
      == `{"language":"de","revision":5,"text":"reworded","facts":[4],"outdated":[1],"withdrawn":[]}`

    chur.make([translation("de", 5, 3, [3])])
    expect chur.translator.get("/work").json_at("items.0.tasks.0.source")
      == `{"language":"de","revision":6,"text":"in de","facts":[4],"outdated":[],"withdrawn":[]}`
  })
}
