// What readers and authors are warned of.
import server/scenarios { anonymous }
import ./scenes { Directory, fact, of_versions, restore, translation, with_directory, withdrawal }

with scenarios

// Returns one field of the first section of the public's French entry.
fn in_french_entry(chur: Directory, field: Str) -> Text {
  anonymous().get("/pharmacies/{chur.pharmacy}/versions/fr").json_at("sections.0.{field}")
}

// German has stated fact 1, French has translated it (2), and German has replaced it with fact 3.
pub fn expect_wrong_hours_shown(chur: Directory) {
  expect in_french_entry(chur, "lacks") == "[3]" and in_french_entry(chur, "outdated") == "[1]"
  expect of_versions(chur, "outdated") == ["[]", "[1]", "[]", "[]"]

  chur.make([fact("de", 3, "20:00", replaces: [3])])
  expect in_french_entry(chur, "outdated") == "[1]"
  expect of_versions(chur, "outdated") == ["[]", "[1]", "[]", "[]"]

  chur.make([translation("fr", 2, 4, [4])])
  expect in_french_entry(chur, "outdated") == "[]"
  expect of_versions(chur, "outdated") == ["[]", "[]", "[]", "[]"]
}

test "readers are shown a replaced fact for as long as a version states it" {
  with_directory(chur => {
    chur.make([fact("de", 0, "18:00"), translation("fr", 0, 1, [1])])
    chur.make([fact("de", 1, "19:00", replaces: [1])])
    expect_wrong_hours_shown(chur)
  })
}

test "a text that's only incomplete has nothing outdated" {
  with_directory(chur => {
    chur.make([fact("de", 0, "18:00"), translation("fr", 0, 1, [1]), fact("de", 1, "Rampe")])
    expect in_french_entry(chur, "lacks") == "[3]" and in_french_entry(chur, "outdated") == "[]"
    expect of_versions(chur, "outdated") == ["[]", "[]", "[]", "[]"]
  })
}

test "a withdrawn text that's restored once its fact is replaced shows as outdated" {
  with_directory(chur => {
    chur.make([fact("de", 0, "19:00"), translation("fr", 0, 1, [1]).replace("in fr", "9h")])
    expect chur.staff.post(chur.withdrawals(), withdrawal("fr", 2, [1])).status() == 201
    expect in_french_entry(chur, "withdrawn") == "[1]" and in_french_entry(chur, "outdated") == "[]"

    chur.make([translation("fr", 2, 1, [1]), fact("de", 1, "20:00", replaces: [1])])
    chur.make([restore("fr", 3, 2)])
    expect in_french_entry(chur, "text") == `"9h"`
    expect in_french_entry(chur, "withdrawn") == "[]" and in_french_entry(chur, "outdated") == "[1]"
  })
}
