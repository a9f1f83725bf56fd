import server/scenarios { anonymous }
import ./scenes { fact, id_of, translation, with_directory, wording }

with scenarios

test "anyone sees which facts each version includes and lacks" {
  with_directory(chur => {
    expect anonymous().get(chur.section()).status() == 404
    chur.make([fact("rm", 0, "Rampa"), translation("de", 0, 1, [1]), translation("fr", 0, 2, [1])])
    chur.make([fact("fr", 3, "Ascenseur"), wording("de", 2)])

    shown = anonymous().get(chur.section())
    expect shown.json_at("versions.de")
      == `{"revision":5,"text":"reworded","current":false,"includes":[1],"lacks":[4],"withdrawn":[],"outdated":[]}`
    expect shown.json_at("versions.fr")
      == `{"revision":4,"text":"Ascenseur","current":true,"includes":[1,4],"lacks":[],"withdrawn":[],"outdated":[]}`
    expect shown.json_at("versions.it")
      == `{"revision":0,"text":null,"current":false,"includes":[],"lacks":[1,4],"withdrawn":[],"outdated":[]}`
    expect shown.json_at("facts.0")
      == `{"fact":1,"origin":"rm","summary":"Rampa","conflicts_with":[]}`
    expect shown.json_at("disputed") == "false"
  })
}

test "a pharmacy's entry is current in a language only if all of its sections are" {
  with_directory(chur => {
    chur.make([fact("de", 0, "Rampe"), translation("fr", 0, 1, [1])])
    chur.make(
      [fact("fr", 0, "Vaccins"), fact("it", 0, "Test"), translation("fr", 1, 2, [2])],
      "services",
    )

    versions = "/pharmacies/{chur.pharmacy}/versions"
    german = anonymous().get("{versions}/de")
    expect german.json_at("current") == "false" and german.json_at("sections.0.current") == "true"
    expect german.text_at("sections.0.text") == "Rampe"
    expect german.json_at("sections.1.lacks") == "[1,2]"
    expect german.json_at("sections.1.current_in") == `["fr"]`

    french = anonymous().get("{versions}/fr")
    expect french.json_at("current") == "true" and french.json_at("sections.1.disputed") == "true"
    expect anonymous().get("{versions}/en").status() == 404
    expect anonymous().get("/pharmacies/nowhere/versions/de").status() == 404
  })
}

test "those who may edit a section see its history" {
  with_directory(chur => {
    chur.make([fact("de", 0, "Rampe"), wording("de", 1)])
    expect chur.translator.post(chur.edits(), translation("it", 0, 2, [1])).status() == 201

    history = chur.translator.get(chur.edits())
    expect history.json_at("items.0.change") == `{"kind":"fact","summary":"Rampe","replaces":[]}`
    expect history.json_at("items.1.change") == `{"kind":"wording"}`
    expect history.json_at("items.2.change")
      == `{"kind":"translation","source":"de","source_revision":2,"facts":[1]}`
    expect history.text_at("items.0.text") == "Rampe"
    expect history.text_at("items.2.author") == id_of(chur.translator)
    expect chur.staff.get(chur.edits()).body == history.body
    expect scenes.sign_up("stranger").get(chur.edits()).status() == 403
  })
}
