// Runs the built server, for what a simulation can't show: real sockets, files and sizes.
import error
import exec
import json { Json }
import settings
import web

data Joined is Json { token: Text }
data Row is Json { id: Text }

data Outcome is Json {
  revision: Int,
  dropped: List<Int>,
  unseen: List<Unseen>,
  copies: List<Reopened>,
}

data Unseen { fact: Int, summary: Text }
data Withdrawn is Json { reopened: List<Reopened> }
data Reopened is Json { language: Text, facts: List<Int> }

const most_facts = 200
const languages: List<Text> = ["de", "fr", "it", "rm"]

// Starts the server, and waits until it says that it's ready.
fn start() -> exec.Child {
  program = settings.program("PROGRAM") else panic("PROGRAM isn't set")
  options = exec.Start {
    output: :pipe,
    error: :inherit,
    env: [
      exec.Variable { name: "ADMIN_NAME", value: "chief" },
      exec.Variable { name: "ADMIN_PASSWORD", value: "a long password" },
    ],
    overrides: exec.any_environment(),
  }

  :started(server) = exec.start(program, options) else panic("the server didn't start")
  if Exec.stream(server, :output)?.next() is none { panic("the server didn't start") }
  server
}

fn check(holds: Bool, what: LogLine) {
  if not holds { fail error.other(what) }
}

// Fills a section with the longest facts and texts, in each language by turns, so that it also has
// the most conflicts.
fn fill_section(api: web.Client, pharmacy: Str) {
  for at in 0..most_facts {
    form = json.object()
      .put("kind", "fact")
      .put("language", languages[at % 4])
      .put("base", if at < 4 { 0 } else { at - 3 })
      .put("text", "💊".repeat(10_000))
      .put("summary", "💊".repeat(500))
      .finish()
    outcome = api.post_json<Outcome>("/pharmacies/{pharmacy}/sections/services/edits", form)
    check(outcome.revision == at + 1, "an edit has the wrong revision")
  }
}

// Makes an edit to the section "times", and returns its revision.
fn send(api: web.Client, pharmacy: Str, language: Str, base: Int, take change: json.Writer) -> Int {
  form = change.put("language", language).put("base", base).put("text", "text").finish()
  api.post_json<Outcome>("/pharmacies/{pharmacy}/sections/times/edits", form).revision
}

fn fact(replaces: List<Int>) -> json.Writer {
  json.object().put("kind", "fact").put("summary", "news").put("replaces", replaces)
}

// Italian states a full section, and German replaces it all. German and French then correct that
// independently, again and again, until each of 200 standing facts replaces each of Italian's.
fn fork_section(api: web.Client, pharmacy: Str) {
  for base in 0..most_facts { _ = send(api, pharmacy, "it", base, fact([])) }

  var german = send(api, pharmacy, "de", 0, fact(List.filled_by(most_facts, at => at + 1)))
  var french = 0
  for _ in 1..most_facts {
    carried =
      json.object().put("kind", "translation").put("source_revision", german).put("facts", [german])
    french = send(api, pharmacy, "fr", french, carried)
    french = send(api, pharmacy, "fr", french, fact([german]))
    german = send(api, pharmacy, "de", german, fact([german]))
  }
}

// Settles all of the full section's conflicts at once.
fn check_largest_reconciliation(api: web.Client, pharmacy: Str) {
  form = json.object().put("facts", List.filled_by(most_facts, at => most_facts - at)).finish()
  _ = api.request("/pharmacies/{pharmacy}/sections/services/reconciliations", web.Request {
    method: "POST",
    body: :json(form),
  })

  listed = json.parse(api.get("/pharmacies/{pharmacy}/sections/services/reconciliations").body)
  facts = listed.at("items").item(0).at("facts").decode<List<Int>>()
  check(facts == List.filled_by(most_facts, at => at + 1), "every fact should be on record")
}

// German replaces all of the forks with one fact. Italian adds one of its own, which makes it a
// source, and then takes in the correction.
fn check_longest_warnings(api: web.Client, pharmacy: Str, cursor: Str) {
  shown = json.parse(api.get("/pharmacies/{pharmacy}/sections/times").body)
  forks = shown.at("versions").at("it").at("lacks").decode<List<Int>>()
  german =
    send(api, pharmacy, "de", shown.at("versions").at("de").at("revision").int(), fact(forks))
  italian = send(api, pharmacy, "it", most_facts, fact([]))

  work = json.parse(api.get("/work?from={cursor}").body)
  outdated = work.at("items").item(0).at("tasks").item(0).at("source").at("outdated")
  stated = List.filled_by(most_facts, at => at + 1)
  check(outdated.decode<List<Int>>() == stated, "Italian's old facts should all be outdated")

  entry = json.parse(api.get("/pharmacies/{pharmacy}/versions/it").body)
  public = entry.at("sections").item(1).at("outdated")
  check(public.decode<List<Int>>() == stated, "readers should be shown them all")

  form = fact([german]).put("language", "it").put("base", italian).put("text", "text").finish()
  outcome = api.post_json<Outcome>("/pharmacies/{pharmacy}/sections/times/edits", form)
  check(outcome.dropped == stated, "one edit should drop them all")

  again = restore("it", outcome.revision, outcome.revision)
  repeated = api.post_json<Outcome>("/pharmacies/{pharmacy}/sections/times/edits", again)
  check(repeated.dropped == stated, "its restore should repeat them all")
}

// German fills a section, and each fact goes through the other three languages by a translation of
// its own, with the longest text. One withdrawal then takes them all.
fn check_largest_withdrawal(api: web.Client, pharmacy: Str) {
  for revision in 1..=4 * most_facts {
    // The edits go round the languages, so each translates the one before it.
    step = (revision - 1) % 4
    change = if step == 0 {
      fact([])
    } else {
      json.object()
        .put("kind", "translation")
        .put("source_revision", revision - 1)
        .put("facts", [revision - step])
    }

    form = change
      .put("language", languages[step])
      .put("base", max(revision - 4, 0))
      .put("text", "💊".repeat(10_000))
    _ = api.post_json<Outcome>("/pharmacies/{pharmacy}/sections/access/edits", form.finish())
  }

  facts = List.filled_by(most_facts, at => 4 * at + 1)
  reason = "💊".repeat(500)
  form = json.object()
    .put("language", "fr")
    .put("base", 4 * most_facts - 2)
    .put("facts", facts.reversed())
    .put("reason", reason)
  expected = languages[1..].map(language => Reopened { language, facts })
  outcome =
    api.post_json<Withdrawn>("/pharmacies/{pharmacy}/sections/access/withdrawals", form.finish())
  check(outcome.reopened == expected, "every translation should be reopened")

  listed = json.parse(api.get("/pharmacies/{pharmacy}/sections/access/withdrawals").body)
    .at("items")
    .item(0)
  check(listed.at("reopened").decode<List<Reopened>>() == expected, "they should all be on record")

  work = json.parse(api.get("/work").body)
  lacks = work.at("items").item(0).at("tasks").item(2).at("lacks")
  check(lacks.items().count() == most_facts, "Romansh should lack every fact")
  for lacked in lacks.items() {
    check(lacked.at("withdrawal").at("reason").text() == reason, "each should have the reason")
  }
}

// That section has the most facts, and 800 of the longest texts. French has lost every fact, so it
// may go back past its translations, which takes a pass over the history.
fn check_largest_restore(api: web.Client, pharmacy: Str) {
  edits: Url = "/pharmacies/{pharmacy}/sections/access/edits"
  last = 4 * most_facts
  reworded = json.object().put("kind", "wording").put("language", "fr").put("base", last - 2)
  _ = api.post_json<Outcome>(edits, reworded.put("text", "asdf").finish())

  for (base, from) in [(last + 1, last - 6), (last + 2, 2)] {
    outcome = api.post_json<Outcome>(edits, restore("fr", base, from))
    check(outcome.revision == base + 1, "a restore has the wrong revision")
    shown = json.parse(api.get("/pharmacies/{pharmacy}/sections/access").body)
    text = shown.at("versions").at("fr").at("text").text()
    check(text == "💊".repeat(10_000), "the whole text should be back")
  }
}

// German fills a section with the summaries that are longest in JSON, and then spoils its text. The
// other three translate every fact from that, and a restore names them all. French then has its
// translation withdrawn, and replaces every fact unseen.
fn check_largest_replies(api: web.Client, pharmacy: Str) {
  edits: Url = "/pharmacies/{pharmacy}/sections/warnings/edits"
  (summary, facts) = ("!" + "\u{1}".repeat(499), List.filled_by(most_facts, at => at + 1))
  for base in 0..most_facts {
    change = json.object().put("kind", "fact").put("summary", summary)
    _ = api.post_json<Outcome>(edits, longest("de", base, "a", change))
  }

  slip = most_facts + 1
  _ = api.post_json<Outcome>(
    edits,
    longest("de", most_facts, "b", json.object().put("kind", "wording")),
  )
  for language in languages[1..] {
    change =
      json.object().put("kind", "translation").put("source_revision", slip).put("facts", facts)
    _ = api.post_json<Outcome>(edits, longest(language, 0, "b", change))
  }

  copies = api.post_json<Outcome>(edits, restore("de", slip, most_facts)).copies
  check(
    copies == languages[1..].map(language => Reopened { language, facts }),
    "each copy should be named",
  )

  form =
    json.object().put("language", "fr").put("base", slip + 1).put("facts", facts).put("reason", "b")
  _ = api.post_json<Withdrawn>(
    "/pharmacies/{pharmacy}/sections/warnings/withdrawals",
    form.finish(),
  )
  unseen = api.post_json<Outcome>(edits, longest("fr", slip + 1, "c", fact(facts))).unseen
  check(
    unseen == facts.map(number => Unseen { fact: number, summary }),
    "each fact should be unseen",
  )
}

// Returns an edit with the longest text, which differs from the others only in its last character.
fn longest(language: Str, base: Int, last: Str, take change: json.Writer) -> Text {
  change.put("language", language).put("base", base).put("text", "💊".repeat(9_999) + last).finish()
}

fn restore(language: Str, base: Int, from_revision: Int) -> Text {
  json.object()
    .put("kind", "restore")
    .put("language", language)
    .put("base", base)
    .put("from_revision", from_revision)
    .finish()
}

fn main() {
  url = settings.url("URL") else panic("URL isn't set")
  var api = web.Client { site: web.site(url) }, server = start()
  login = json.object().put("name", "chief").put("password", "a long password").finish()
  token = api.post_json<Joined>("/login", login).token
  api.auth = web.bearer_from_secret(copy token, url)
  form = json.object().put("name", "ü".repeat(500)).put("address", "ü".repeat(500)).finish()
  pharmacy = api.post_json<Row>("/pharmacies", form).id
  member = api.get_json<Row>("/me").id
  assignment = json.object().put("reads", languages).put("writes", languages).finish()
  _ = api.request("/members/{member}/assignment", web.Request {
    method: "PUT",
    body: :json(assignment),
  })

  fill_section(api, pharmacy)
  fork_section(api, pharmacy)

  _ = exec.stop(server, :kill, 0s)
  server = start()

  work = json.parse(api.get("/work").body)
  task = work.at("items").item(0).at("tasks").item(3)
  check(task.at("lacks").items().count() == 150, "Romansh should lack the other languages' facts")
  check(task.at("source").at("facts").items().count() == 50, "its source should supply 50 of them")

  // A page is cut short when its rows are large, so the second section has one of its own.
  rest = json.parse(api.get("/work?from={work.at("next").text()}").body)
  italian = rest.at("items").item(0).at("tasks").item(2).at("lacks")
  check(italian.items().count() == most_facts, "Italian should lack every correction")
  for lacked in italian.items() {
    check(lacked.at("outdated").items().count() == most_facts, "each should drop all of its facts")
  }

  conflicts = json.parse(api.get("/conflicts").body)
  last = conflicts.at("items").item(0).at("facts").item(most_facts - 1)
  check(last.at("conflicts_with").items().count() == 150, "the last fact should have 150 conflicts")

  check_largest_reconciliation(api, pharmacy)
  check_longest_warnings(api, pharmacy, work.at("next").text())
  check_largest_withdrawal(api, pharmacy)
  check_largest_restore(api, pharmacy)
  check_largest_replies(api, pharmacy)

  check(exec.stop(server, :term, 10s) is :exited(0), "the server didn't stop cleanly")
}
