// What translators and staff are told to drop when a fact has been corrected.
import server/scenarios
import ./scenes { Directory, fact, refusal, translation, with_directory, wording }

with scenarios

// Three versions state fact 1, and then two correct it independently, with facts 4 and 5.
fn correct_twice(chur: Directory, is_german_first: Bool = true) {
  chur.make([fact("de", 0, "18:00"), translation("fr", 0, 1, [1]), translation("it", 0, 1, [1])])
  (german, french) = (fact("de", 1, "19:00", replaces: [1]), fact("fr", 2, "20:00", replaces: [1]))
  chur.make(if is_german_first { [german, french] } else { [french, german] })
}

test "each of two corrections drops the old fact, from just the versions that still state it" {
  with_directory(chur => {
    correct_twice(chur)
    expected: List<Text> = ["de: 5 []", "fr: 4 []", "it: 4 [1], 5 [1]", "rm: 4 [], 5 []"]
    expect chur.work() == expected

    chur.make([wording("it", 3)])
    expect chur.work() == expected
    expect chur.staff.post(chur.reconciliations(), `{"facts":[4,5]}`).status() == 204
    expect chur.work() == expected
  })
}

test "once either correction is translated, the other has nothing left to drop" {
  (carried, other) = each((5, 4), (4, 5))
  with_directory(chur => {
    correct_twice(chur)
    chur.make([translation("it", 3, carried, [carried])])
    expect chur.work() == ["de: 5 []", "fr: 4 []", "it: {other} []", "rm: 4 [], 5 []"]
  })
}

test "it doesn't matter which language corrects first" {
  with_directory(chur => {
    correct_twice(chur, is_german_first: false)
    expect chur.work() == ["de: 4 []", "fr: 5 []", "it: 4 [1], 5 [1]", "rm: 4 [], 5 []"]
  })
}

test "a version that has corrected a fact can't replace it again" {
  (language, base) = each(("fr", 5), ("de", 4))
  with_directory(chur => {
    correct_twice(chur)
    reply = chur.staff.post(chur.edits(), fact(language, base, "21:00", replaces: [1]))
    expect refusal(reply) == "not_standing"
  })
}

test "a version that still states a replaced fact may correct it too" {
  with_directory(chur => {
    correct_twice(chur)
    reply = chur.staff.post(chur.edits(), fact("it", 3, "21:00", replaces: [1]))
    expect reply.status() == 201 and reply.int_at("revision") == 6
    expect reply.json_at("conflicts_with") == "[4,5]"
    expect chur.work()
      == ["de: 5 [], 6 []", "fr: 4 [], 6 []", "it: 4 [], 5 []", "rm: 4 [], 5 [], 6 []"]
  })
}

test "a fact that settles two corrections drops what each version states, once" {
  with_directory(chur => {
    correct_twice(chur)
    settled = chur.staff.post(chur.edits(), fact("de", 4, "19:30", replaces: [4, 5]))
    expect settled.json_at("current") == "true"
    expect chur.work() == ["fr: 6 [5]", "it: 6 [1]", "rm: 6 []"]
  })
}

test "both corrections of a fact that a version never had drop what that fact replaced" {
  with_directory(chur => {
    chur.make([fact("de", 0, "18:00"), translation("it", 0, 1, [1])])
    chur.make([fact("de", 1, "19:00", replaces: [1]), translation("fr", 0, 3, [3])])
    chur.make([fact("de", 3, "20:00", replaces: [3]), fact("fr", 4, "21:00", replaces: [3])])
    expect chur.work() == ["de: 6 []", "fr: 5 []", "it: 5 [1], 6 [1]", "rm: 5 [], 6 []"]
  })
}

// Has the staff make these edits, and returns what each reply says was dropped.
fn dropped_by(chur: Directory, forms: [Text]) -> List<Text> {
  forms.map(form => chur.staff.post(chur.edits(), form).json_at("dropped"))
}

test "each kind of edit says what it dropped" {
  with_directory(chur => {
    forms = [
      fact("de", 0, "18:00"),
      translation("it", 0, 1, [1]),
      fact("it", 2, "19:00", replaces: [1]),
      fact("de", 1, "Rampe"),
      wording("de", 4),
      translation("de", 5, 3, [3]),
    ]
    expect dropped_by(chur, forms) == ["[]", "[]", "[1]", "[]", "[]", "[1]"]
  })
}

test "staff who replace a fact that their version lacks are told what it had replaced there" {
  (language, base, dropped) = each(("de", 1, "[1]"), ("rm", 0, "[]"))
  with_directory(chur => {
    chur.make([fact("de", 0, "18:00"), translation("fr", 0, 1, [1])])
    chur.make([fact("fr", 2, "19:00", replaces: [1])])
    expect chur.staff.post(chur.edits(), fact(language, base, "20:00", replaces: [3])).body
      == `{"revision":4,"current":true,"lacks":[],"conflicts_with":[],"dropped":`
        + dropped
        + `,"unseen":[{"fact":3,"origin":"fr","summary":"19:00"}],"copies":[]}`
  })
}

test "dropped facts are in ascending order, and only those that the version stated" {
  with_directory(chur => {
    chur.make([fact("de", 0, "18:00"), fact("de", 1, "Rampe"), translation("fr", 0, 2, [1, 2])])
    forms = [
      fact("fr", 3, "Ascenseur", replaces: [2]),
      fact("fr", 4, "Fermé", replaces: [4, 1]),
      translation("de", 2, 5, [5]),
    ]
    expect dropped_by(chur, forms) == ["[2]", "[1,4]", "[1,2]"]
  })
}
