// What readers and authors are warned of.
import tasks
import server/scenarios { Reply, anonymous }
import ./scenes {
  Directory, fact, of_versions, restore, translation, with_directory, withdrawal, wording,
}

with scenarios

// Returns one field of the first section of the public's French entry.
fn in_french_entry(chur: Directory, field: Str) -> Text {
  anonymous().get("/pharmacies/{chur.pharmacy}/versions/fr").json_at("sections.0.{field}")
}

// German has stated fact 1, French has translated it (2), and German has replaced it with fact 3.
pub fn expect_wrong_hours_shown(chur: Directory) {
  expect in_french_entry(chur, "lacks") == "[3]" and in_french_entry(chur, "outdated") == "[1]"
  expect of_versions(chur, "outdated") == ["[]", "[1]", "[]", "[]"]

  chur.make([fact("de", 3, "20:00", replaces: [3])])
  expect in_french_entry(chur, "outdated") == "[1]"
  expect of_versions(chur, "outdated") == ["[]", "[1]", "[]", "[]"]

  chur.make([translation("fr", 2, 4, [4])])
  expect in_french_entry(chur, "outdated") == "[]"
  expect of_versions(chur, "outdated") == ["[]", "[]", "[]", "[]"]
}

test "readers are shown a replaced fact for as long as a version states it" {
  with_directory(chur => {
    chur.make([fact("de", 0, "18:00"), translation("fr", 0, 1, [1])])
    chur.make([fact("de", 1, "19:00", replaces: [1])])
    expect_wrong_hours_shown(chur)
  })
}

test "a text that's only incomplete has nothing outdated" {
  with_directory(chur => {
    chur.make([fact("de", 0, "18:00"), translation("fr", 0, 1, [1]), fact("de", 1, "Rampe")])
    expect in_french_entry(chur, "lacks") == "[3]" and in_french_entry(chur, "outdated") == "[]"
    expect of_versions(chur, "outdated") == ["[]", "[]", "[]", "[]"]
  })
}

test "a withdrawn text that's restored once its fact is replaced shows as outdated" {
  with_directory(chur => {
    chur.make([fact("de", 0, "19:00"), translation("fr", 0, 1, [1], "9h")])
    expect chur.staff.post(chur.withdrawals(), withdrawal("fr", 2, [1])).status() == 201
    expect in_french_entry(chur, "withdrawn") == "[1]" and in_french_entry(chur, "outdated") == "[]"

    chur.make([translation("fr", 2, 1, [1]), fact("de", 1, "20:00", replaces: [1])])
    chur.make([restore("fr", 3, 2)])
    expect in_french_entry(chur, "text") == `"9h"`
    expect in_french_entry(chur, "withdrawn") == "[]" and in_french_entry(chur, "outdated") == "[1]"
  })
}

const closed_ramp = `[{"fact":3,"origin":"fr","summary":"Rampe fermée"}]`

// German states fact 1, French translates it (2), and French adds fact 3. Returns the reply to a
// German fact that replaces these.
fn correct_hours(chur: Directory, replaces: List<Int>) -> Reply {
  chur.make([fact("de", 0, "18:00"), translation("fr", 0, 1, [1]), fact("fr", 2, "Rampe fermée")])
  chur.staff.post(chur.edits(), fact("de", 1, "19:00", replaces))
}

test "staff who end a fact that their version lacked are told which" {
  with_directory(chur => {
    expect correct_hours(chur, [3]).body
      == `{"revision":4,"current":true,"lacks":[],"conflicts_with":[],"dropped":[],"unseen":`
        + closed_ramp
        + `,"copies":[]}`
  })
}

test "a replaced fact that the version included isn't unseen" {
  with_directory(chur => {
    reply = correct_hours(chur, [1])
    expect reply.json_at("unseen") == "[]" and reply.json_at("dropped") == "[1]"
    expect reply.json_at("conflicts_with") == "[3]"
  })

  with_directory(chur => {
    reply = correct_hours(chur, [3, 1])
    expect reply.json_at("unseen") == closed_ramp and reply.json_at("dropped") == "[1]"
  })
}

test "a withdrawn fact is unseen, in ascending order, and one that no longer stood isn't" {
  with_directory(chur => {
    chur.make([fact("de", 0, "18:00"), fact("de", 1, "Rampe"), translation("fr", 0, 2, [1, 2])])
    chur.make([fact("it", 0, "19:00", replaces: [1])])
    expect chur.staff.post(chur.withdrawals(), withdrawal("fr", 3, [2])).status() == 201

    reply = chur.staff.post(chur.edits(), fact("fr", 3, "Fermé", replaces: [4, 1, 2]))
    expect reply.json_at("unseen")
      == `[{"fact":2,"origin":"de","summary":"Rampe"},{"fact":4,"origin":"it","summary":"19:00"}]`
  })
}

// German has stated fact 1, French has replaced it with fact 2, and German has replaced that with
// fact 3, which dropped fact 1. Revision 4 is a German wording fix.
pub fn expect_dropped_repeated(chur: Directory, name: Str = "access") {
  for (base, from, dropped) in [(4, 3, "[1]"), (5, 4, "[]"), (6, 5, "[1]")] {
    reply = chur.staff.post(chur.edits(name), restore("de", base, from))
    expect reply.json_at("dropped") == dropped and reply.json_at("current") == "true"
  }
}

test "a restore repeats what was dropped by the edit whose text it brings back" {
  with_directory(chur => {
    chur.make([fact("de", 0, "18:00"), fact("fr", 0, "19:00", replaces: [1])])
    reply = chur.staff.post(chur.edits(), fact("de", 1, "18:00, 20:00", replaces: [2]))
    expect reply.json_at("dropped") == "[1]"

    chur.make([wording("de", 3, "20:00")])
    expect_dropped_repeated(chur)
  })
}

test "a restored translation repeats what it dropped, and not what had gone before" {
  with_directory(chur => {
    chur.make([fact("de", 0, "18:00"), fact("de", 1, "Rampe"), fact("de", 2, "Lift")])
    chur.make([translation("fr", 0, 3, [1, 2, 3]), fact("fr", 4, "Escalier", replaces: [2])])
    chur.make([fact("de", 3, "Fermé", replaces: [3, 2]), fact("de", 6, "19:00", replaces: [1])])
    expect chur.staff.post(chur.edits(), translation("fr", 5, 7, [6, 7])).json_at("dropped")
      == "[1,3]"

    chur.make([wording("fr", 8)])
    expect chur.staff.post(chur.edits(), restore("fr", 9, 8)).json_at("dropped") == "[1,3]"
  })
}

// German has stated fact 1, French has translated it (2), and a wording fix has made that "asdf"
// (3). Italian has translated the fact from revision 3 (4), and Romansh from revision 4 (5).
pub fn expect_copies_named(chur: Directory, name: Str = "access") {
  first = chur.staff.post(chur.edits(name), restore("fr", 3, 2))
  expect first.json_at("copies") == `[{"language":"it","facts":[1]}]`
  expect of_versions(chur, "current", name) == ["true", "true", "true", "true"]

  expect chur.staff.post(chur.withdrawals(name), withdrawal("it", 4, [1])).json_at("reopened")
    == `[{"language":"it","facts":[1]},{"language":"rm","facts":[1]}]`
  expect chur.staff.post(chur.edits(name), restore("fr", 6, 2)).json_at("copies") == "[]"

  chur.make([translation("it", 4, 7, [1])], name)
  expect chur.staff.post(chur.edits(name), restore("fr", 7, 2)).json_at("copies") == "[]"
}

test "a restore names the versions that were translated straight from a text that it undoes" {
  with_directory(chur => {
    chur.make([fact("de", 0, "Rampe"), translation("fr", 0, 1, [1]), wording("fr", 2, "asdf")])
    chur.make([translation("it", 0, 3, [1]), translation("rm", 0, 4, [1])])
    expect_copies_named(chur)
  })
}

test "a copy goes by the revision that was read, and has just the facts that stand" {
  with_directory(chur => {
    chur.make([fact("fr", 0, "Rampe"), fact("fr", 1, "18:00"), fact("fr", 2, "Ascenseur")])
    chur.make([wording("fr", 3, "asdf"), translation("rm", 0, 4, [3, 2, 1])])
    chur.make([translation("it", 0, 2, [1]), translation("it", 6, 4, [3])])
    chur.make([translation("de", 0, 3, [1, 2, 3]), fact("de", 8, "19:00", replaces: [2])])
    chur.make([wording("rm", 5), wording("fr", 4, "Ascenseur")])

    // The slip is undone, though it was mended by hand before this.
    expect chur.staff.post(chur.edits(), restore("fr", 11, 3)).json_at("copies")
      == `[{"language":"it","facts":[3]},{"language":"rm","facts":[1,3]}]`
  })
}

test "a restore has both of its warnings, and rewording a copy doesn't end that one" {
  with_directory(chur => {
    chur.make([fact("de", 0, "18:00"), translation("fr", 0, 1, [1])])
    chur.make([fact("de", 1, "19:00", replaces: [1]), translation("fr", 2, 3, [3])])
    chur.make([wording("fr", 4, "asdf"), translation("it", 0, 5, [3])])
    italian = `[{"language":"it","facts":[3]}]`
    expect chur.staff.post(chur.edits(), restore("fr", 5, 4)).body
      == `{"revision":7,"current":true,"lacks":[],"conflicts_with":[],"dropped":[1],"unseen":[],`
        + `"copies":[{"language":"it","facts":[3]}]}`

    chur.make([wording("it", 6)])
    for (base, from, revision, copies) in [(7, 4, 9, italian), (9, 7, 10, "[]")] {
      reply = chur.staff.post(chur.edits(), restore("fr", base, from))
      expect reply.int_at("revision") == revision
      expect reply.json_at("dropped") == "[1]" and reply.json_at("copies") == copies
    }
  })
}

test "a restore that races the edit which it names has that edit's warning, if it's accepted" {
  with_directory(chur => {
    chur.make([fact("de", 0, "18:00")])
    forms = [fact("de", 1, "19:00", replaces: [1]), restore("de", 2, 2)]
    replies =
      simulate(only: [], () => tasks.map(forms, form => chur.staff.post(chur.edits(), form)))

    expect replies[0].json_at("dropped") == "[1]"
    if replies[1].status() == 201 {
      expect replies[1].json_at("dropped") == "[1]"
    } else {
      expect replies[1].text_at("error") == "stale_base"
    }
  })
}
