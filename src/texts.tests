import json
import server/scenarios { Reply, anonymous }
import ./scenes { Directory, fact, with_directory }

with scenarios

test "a text can't be replaced by a zero-width space" {
  with_directory(chur => {
    chur.make([fact("it", 0, "Rampa")])
    emptied = `{"kind":"wording","language":"it","base":1,"text":"\u200b"}`
    expect chur.translator.post(chur.edits(), emptied).status() == 400
    expect anonymous().get(chur.section()).text_at("versions.it.text") == "Rampa"
  })
}

test "a text, a summary and a section's name are taken up to their limits, and no further" {
  (text_size, summary_size, name_size, status) = each(
    (10_001, 500, 64, 400),
    (10_000, 501, 64, 400),
    (10_000, 500, 65, 404),
    (10_000, 500, 64, 201),
  )

  form = json.object()
    .put("kind", "fact")
    .put("language", "fr")
    .put("base", 0)
    .put("text", "é".repeat(text_size))
    .put("summary", "é".repeat(summary_size))
    .finish()
  with_directory(chur => {
    expect chur.staff.post(chur.edits("a".repeat(name_size)), form).status() == status
  })
}

// White space, control characters, and characters that only steer how others are shown.
const unseen: List<Char> = (
  " \t\n\u{a0}\u{2028}\u{202f}\u{3000}"
    + "\u{0}\u{1b}\u{7f}\u{9f}"
    + "\u{ad}\u{34f}\u{200b}\u{200d}\u{200e}\u{202e}\u{2060}\u{3164}\u{fe0f}\u{feff}\u{fff9}\u{e0020}"
).char_list()

type Padding = List<u8> where it.size <= 3

fn blank(padding: Padding) -> Text {
  padding.map(pick => "{unseen[Int(pick) % unseen.size]}").join("")
}

// Sends a text in each field that people write, and returns the statuses.
fn send_in_each_field(chur: Directory, text: Str) -> List<Int> {
  var replies = List<Reply>()
  for (field, other) in [("name", "address"), ("address", "name")] {
    form = json.object().put(field, text).put(other, "Chur").finish()
    replies.push(chur.admin.post("/pharmacies", form))
    replies.push(chur.admin.put("/pharmacies/{chur.pharmacy}", form))
  }

  changes = [
    json.object().put("kind", "fact").put("summary", text).put("text", "Lift"),
    json.object().put("kind", "fact").put("summary", "Lift").put("text", text),
    json.object().put("kind", "wording").put("text", text),
    json.object()
      .put("kind", "translation")
      .put("source_revision", 2)
      .put("facts", [2])
      .put("text", text),
  ]

  for at, change in changes {
    chur.make([fact("de", 0, "Rampe"), fact("fr", 0, "Escalier")], "s{at}")
    form = change.put("language", "de").put("base", 1).finish()
    replies.push(chur.staff.post(chur.edits("s{at}"), form))
  }

  replies.map(reply => reply.status())
}

test "each field takes a text just if it has something to see" (
  before: Padding,
  after: Padding,
  pick: u8,
) {
  seen = ["a", "ü", "7", "–", "💊"][Int(pick) % 5]
  with_directory(chur => {
    expect send_in_each_field(chur, blank(before) + blank(after)) == List.filled(8, 400)
  })

  with_directory(chur => {
    expect send_in_each_field(chur, blank(before) + seen + blank(after))
      == [201, 200, 201, 200, 201, 201, 201, 201]
  })
}
