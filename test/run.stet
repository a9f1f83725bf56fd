// Runs the largest requests and replies through the built server, for what a simulation can't show:
// real sockets, files and sizes. Each check has a server and a data folder of its own.
import error
import exec
import json { Json }
import settings
import web

const most_facts = 200
const languages: List<Text> = ["de", "fr", "it", "rm"]

fn main() {
  with_server("work", check_largest_work)
  with_server("conflicts", check_most_conflicts)
  with_server("outdated", check_most_outdated)
  with_server("withdrawal", check_largest_withdrawal)
  with_server("restore", check_largest_restore)
  with_server("copies", check_most_copies)
  with_server("unseen", check_most_unseen)
}

fn check_largest_work(edit server: Server) {
  (full, forked) = (fill_section(server, "services"), fork_section(server, "times"))
  server.kill_and_restart()

  romansh = server.task(full, "rm")
  check(romansh.lacks.size == 150, "Romansh should lack the other languages' facts")
  check(romansh.source?.facts.size == 50, "its source should supply 50 of them")

  italian = server.task(forked, "it").lacks
  check(italian.size == most_facts, "Italian should lack every correction")
  check(italian.all(lacked => lacked.outdated.size == most_facts), "each should drop all its facts")

  check(server.get<Page<Work>>("/work").items.size == 1, "a page of large rows should be cut short")
}

fn check_most_conflicts(edit server: Server) {
  section = fill_section(server, "full")
  server.kill_and_restart()

  [dispute] = server.get<Page<Dispute>>("/conflicts").items else fail error.other("no dispute")
  last = dispute.facts[most_facts - 1]
  check(last.conflicts_with.size == 150, "the last fact should have 150 conflicts")

  form = json.object().put("facts", first_facts().reversed()).finish()
  _ = server.api.request(section.url("reconciliations"), web.Request {
    method: "POST",
    body: :json(form),
  })

  listed = server.get<Page<Reconciliation>>(section.url("reconciliations")).items
  check(listed == [Reconciliation { facts: first_facts() }], "every fact should be on record")
}

// German replaces all of the forks with one fact. Italian adds one of its own, which makes it a
// source, and then takes in the correction.
fn check_most_outdated(edit server: Server) {
  var section = fork_section(server, "forked")
  server.kill_and_restart()

  forks = server.version(section, "it").lacks
  german = section.send(server, "de", fact(replaces: forks)).revision
  _ = section.send(server, "it", fact())

  stated = first_facts()
  check(server.task(section, "de").source?.outdated == stated, "translators should be shown them")
  [shown] = server.get<Entry>("/pharmacies/{server.pharmacy}/versions/it").sections
    else fail error.other("the entry should have one section")
  check(shown.outdated == stated, "readers should be shown them all")

  corrected = section.send(server, "it", fact(replaces: [german]))
  check(corrected.dropped == stated, "one edit should drop them all")
  restored = section.send(server, "it", restore(corrected.revision))
  check(restored.dropped == stated, "its restore should repeat them all")
}

fn check_largest_withdrawal(edit server: Server) {
  section = relay_section(server, "relayed")
  facts = server.version(section, "fr").includes
  check(facts == List.filled_by(most_facts, at => 4 * at + 1), "French should have every fact")

  expected = in_each_translation(facts)
  reopened = section.withdraw(server, "fr", facts.reversed())
  check(reopened == expected, "every translation should be reopened")
  listed = server.get<Page<Withdrawal>>(section.url("withdrawals")).items
  check(listed == [Withdrawal { reopened: expected }], "they should all be on record")

  lacks = server.task(section, "it").lacks + server.task(section, "rm").lacks
  check(lacks.size == 2 * most_facts, "Italian and Romansh should lack every fact")
  check(lacks.all(lacked => lacked.withdrawal?.reason == longest_line()), "each needs the reason")
}

// Once French has lost every fact, it may go back past its translations, which takes a pass over
// the history.
fn check_largest_restore(edit server: Server) {
  var section = relay_section(server, "relayed")
  _ = section.withdraw(server, "fr", server.version(section, "fr").includes)
  (first, next_to_last) = (2, section.revision("fr") - 4)
  _ = section.send(server, "fr", wording("asdf"))

  for revision in [next_to_last, first] {
    _ = section.send(server, "fr", restore(revision))
    check(server.version(section, "fr").text == longest_text(), "the whole text should be back")
  }
}

fn check_most_copies(edit server: Server) {
  var section = spoil_section(server, "spoiled")
  copies = section.send(server, "de", restore(most_facts)).copies
  check(copies == in_each_translation(first_facts()), "each copy should be named")
}

// French has its translation withdrawn, and then replaces every fact.
fn check_most_unseen(edit server: Server) {
  var section = spoil_section(server, "spoiled")
  _ = section.withdraw(server, "fr", first_facts())
  unseen = section.send(server, "fr", fact(longest_text(), replaces: first_facts())).unseen
  expected = first_facts().map(number => Unseen { fact: number, summary: longest_in_json() })
  check(unseen == expected, "each fact should be unseen")
}

fn check(holds: Bool, what: LogLine) {
  if not holds { fail error.other(what) }
}

// The sections that the checks start from.

// It has the longest facts and texts, in each language by turns, so it also has the most conflicts.
fn fill_section(server: Server, name: Str) -> Section {
  var section = server.new_section(name)
  for at in 0..most_facts {
    _ = section.send(server, languages[at % 4], fact(longest_text(), longest_line()))
  }

  section
}

// Italian states a full section, and German replaces it all. German and French then correct that
// independently, again and again, until each of 200 standing facts replaces each of Italian's.
fn fork_section(server: Server, name: Str) -> Section {
  var section = server.new_section(name)
  for _ in 0..most_facts { _ = section.send(server, "it", fact()) }

  var german = section.send(server, "de", fact(replaces: first_facts())).revision
  for _ in 1..most_facts {
    _ = section.send(server, "fr", translation("text", german, [german]))
    _ = section.send(server, "fr", fact(replaces: [german]))
    german = section.send(server, "de", fact(replaces: [german])).revision
  }

  section
}

// German fills a section, and each fact goes from one language to the next by a translation of its
// own. That makes 800 of the longest texts.
fn relay_section(server: Server, name: Str) -> Section {
  var section = server.new_section(name)
  for _ in 0..most_facts {
    number = section.send(server, "de", fact(longest_text())).revision
    for language in languages[1..] {
      _ = section.send(server, language, translation(longest_text(), section.last_edit, [number]))
    }
  }

  section
}

// German fills a section, and then spoils just the last character of its text. The other three
// translate every fact from that.
fn spoil_section(server: Server, name: Str) -> Section {
  var section = server.new_section(name)
  for _ in 0..most_facts {
    _ = section.send(server, "de", fact(longest_text(), longest_in_json()))
  }

  spoiled = "💊".repeat(9_999) + "!"
  slip = section.send(server, "de", wording(spoiled)).revision
  for language in languages[1..] {
    _ = section.send(server, language, translation(spoiled, slip, first_facts()))
  }

  section
}

fn longest_text() -> Text { "💊".repeat(10_000) }

fn longest_line() -> Text { "💊".repeat(500) }

// JSON takes six bytes for each of these control characters.
fn longest_in_json() -> Text { "!" + "\u{1}".repeat(499) }

// The numbers of the facts in a section that began with 200 of them.
fn first_facts() -> List<Int> { List.filled_by(most_facts, at => at + 1) }

fn in_each_translation(facts: List<Int>) -> List<VersionFacts> {
  languages[1..].map(language => VersionFacts { language, facts })
}

// Edits. `Section.send` adds their language and base.

fn fact(text: Str = "text", summary: Str = "news", replaces: List<Int> = []) -> json.Writer {
  json.object()
    .put("kind", "fact")
    .put("text", text)
    .put("summary", summary)
    .put("replaces", replaces)
}

fn wording(text: Str) -> json.Writer { json.object().put("kind", "wording").put("text", text) }

fn translation(text: Str, source_revision: Int, facts: List<Int>) -> json.Writer {
  json.object()
    .put("kind", "translation")
    .put("text", text)
    .put("source_revision", source_revision)
    .put("facts", facts)
}

fn restore(from_revision: Int) -> json.Writer {
  json.object().put("kind", "restore").put("from_revision", from_revision)
}

// `revisions` has the latest of each language that has a text.
type Section { pharmacy: Text, name: Text, last_edit: Int = 0, revisions: Map<Text, Int> = Map() }

fn Section.url(self, list: Str) -> Url { "/pharmacies/{@pharmacy}/sections/{@name}/{list}" }

fn Section.revision(self, language: Str) -> Int { @revisions.get(language) else 0 }

fn Section.send(edit self, server: Server, language: Str, take change: json.Writer) -> Outcome {
  form = change.put("language", language).put("base", @revision(language)).finish()
  outcome = server.api.post_json<Outcome>(@url("edits"), form)
  @last_edit += 1
  check(outcome.revision == @last_edit, "an edit has the wrong revision")
  @revisions[language] = outcome.revision
  outcome
}

// Returns what was reopened.
fn Section.withdraw(self, server: Server, language: Str, facts: List<Int>) -> List<VersionFacts> {
  form = json.object()
    .put("language", language)
    .put("base", @revision(language))
    .put("facts", facts)
    .put("reason", longest_line())
  server.api.post_json<Withdrawal>(@url("withdrawals"), form.finish()).reopened
}

// The server has one pharmacy, and `api` is an admin who translates between all four languages.
type Server { process: exec.Child, folder: Text, api: web.Client, pharmacy: Text }

fn with_server<E>(folder: Str, run_check: fn(edit Server) fails E) {
  url = settings.url("URL") else panic("URL isn't set")
  process = start(folder)
  var api = web.Client { site: web.site(url) }
  login = json.object().put("name", "chief").put("password", "a long password").finish()
  token = api.post_json<Session>("/login", login).token
  api.auth = web.bearer_from_secret(copy token, url)

  admin = api.get_json<Row>("/me").id
  assignment = json.object().put("reads", languages).put("writes", languages).finish()
  _ = api.request("/members/{admin}/assignment", web.Request {
    method: "PUT",
    body: :json(assignment),
  })

  form = json.object().put("name", "ü".repeat(500)).put("address", "ü".repeat(500)).finish()
  pharmacy = api.post_json<Row>("/pharmacies", form).id

  var server = Server { process, folder, api, pharmacy }
  run_check(edit server)
  check(exec.stop(server.process, :term, 10s) is :exited(0), "the server didn't stop cleanly")
}

// Starts the server, and waits until it says that it's ready.
fn start(folder: Str) -> exec.Child {
  program = settings.program("PROGRAM") else panic("PROGRAM isn't set")
  options = exec.Start {
    output: :pipe,
    error: :inherit,
    env: [
      exec.Variable { name: "DATA", value: folder },
      exec.Variable { name: "ADMIN_NAME", value: "chief" },
      exec.Variable { name: "ADMIN_PASSWORD", value: "a long password" },
    ],
    overrides: exec.any_environment(),
  }

  :started(process) = exec.start(program, options) else panic("the server didn't start")
  if Exec.stream(process, :output)?.next() is none { panic("the server didn't start") }
  process
}

fn Server.kill_and_restart(edit self) {
  _ = exec.stop(@process, :kill, 0s)
  @process = start(@folder)
}

fn Server.new_section(self, name: Str) -> Section { Section { pharmacy: @pharmacy, name } }

fn Server.get<T: Json + Owned>(self, url: Url) -> T { json.decode<T>(@api.get(url).body) }

fn Server.version(self, section: Section, language: Str) -> Version {
  shown = json.parse(@api.get("/pharmacies/{@pharmacy}/sections/{section.name}").body)
  shown.at("versions").at(language).decode<Version>()
}

// Finds a version's task, on whichever page it is.
fn Server.task(self, section: Section, language: Str) -> Task {
  var from = ""
  loop {
    page = @get<Page<Work>>("/work?from={from}")
    for work in page.items.filter(work => work.section == section.name) {
      if work.tasks.first_where(task => task.language == language) is some(task) { return task }
    }

    from = page.next else fail error.other("a task is missing")
  }
}

// The parts of the replies that the checks read.

data Session is Json { token: Text }
data Row is Json { id: Text }
data Page<T> { items: List<T>, next: Text? }
Page<T: Json> is Json

data Outcome is Json {
  revision: Int,
  dropped: List<Int>,
  unseen: List<Unseen>,
  copies: List<VersionFacts>,
}

data Unseen { fact: Int, summary: Text }
data VersionFacts { language: Text, facts: List<Int> }
data Withdrawal is Json { reopened: List<VersionFacts> }
data Reconciliation is Json { facts: List<Int> }

data Entry is Json { sections: List<EntrySection> }
data EntrySection { outdated: List<Int> }
data Version is Json { text: Text, includes: List<Int>, lacks: List<Int> }

data Work is Json { section: Text, tasks: List<Task> }
data Task { language: Text, lacks: List<Lacked>, source: Source? }
data Lacked { outdated: List<Int>, withdrawal: Complaint? }
data Complaint { reason: Text }
data Source { facts: List<Int>, outdated: List<Int> }
data Dispute is Json { facts: List<Contested> }
data Contested { conflicts_with: List<Int> }
