import server/scenarios { anonymous }
import ./scenes { fact, with_directory }

test "a text can't be replaced by a zero-width space" with scenarios {
  with_directory(chur => {
    chur.make([fact("it", 0, "Rampa")])
    emptied = `{"kind":"wording","language":"it","base":1,"text":"\u200b"}`
    expect chur.translator.post(chur.edits(), emptied).status() == 400
    expect anonymous().get(chur.section()).text_at("versions.it.text") == "Rampa"
  })
}
