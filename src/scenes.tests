// Steps that the tests of the routes share.
import json { Json }
import server/scenarios { Reply, TestClient, anonymous, as_user }
import ./access { Assignment }
import ./languages { Language }
import ./main

pub fn with_server(scene: fn()) {
  scenarios.run(main.main, settings: ["ADMIN_NAME=chief", "ADMIN_PASSWORD=chief password"], scene)
}

pub fn sign_up(name: Str) -> TestClient { enter("/join", name) }

pub fn log_in(name: Str) -> TestClient { enter("/login", name) }

fn enter(path: Str, name: Str) -> TestClient {
  as_user(name).with_login(anonymous().post(path, "name={name}&password={name}+password", :form))
}

// Returns the new pharmacy's id.
pub fn add_pharmacy(admin: TestClient, name: Str) -> Text {
  form = json.object().put("name", name).put("address", "Poststrasse 1, 7000 Chur").finish()
  admin.post("/pharmacies", form).text_at("id")
}

pub fn id_of(member: TestClient) -> Text { member.get("/me").text_at("id") }

// Returns the code of a reply that has to be a 409.
pub fn refusal(reply: Reply) -> Text {
  expect reply.status() == 409
  reply.text_at("error")
}

pub fn assign(admin: TestClient, member: TestClient, assignment: Assignment) {
  form = json.object()
    .put("pharmacies", assignment.pharmacies)
    .put("reads", assignment.reads)
    .put("writes", assignment.writes)
  expect send_assignment(admin, member, form.finish()).status() == 200
}

// This is for a test of the route itself, whose caller or form may be wrong.
pub fn send_assignment(caller: TestClient, member: TestClient, form: Str) -> Reply {
  caller.put("/members/{id_of(member)}/assignment", form)
}

// One pharmacy, one of its staff, and a translator from German and French into Italian.
pub data Directory { admin: TestClient, staff: TestClient, translator: TestClient, pharmacy: Text }

pub fn set_up_directory() -> Directory {
  (admin, staff, translator) = (log_in("chief"), sign_up("ann"), sign_up("tina"))
  pharmacy = add_pharmacy(admin, "Steinbock")
  assign(admin, staff, Assignment { pharmacies: [pharmacy] })
  assign(admin, translator, Assignment { reads: [:de, :fr], writes: [:it] })
  Directory { admin, staff, translator, pharmacy }
}

pub fn with_directory(scene: fn(Directory)) { with_server(() => scene(set_up_directory())) }

pub fn Directory.add_member(self, name: Str, assignment: Assignment) -> TestClient {
  member = sign_up(name)
  assign(@admin, member, assignment)
  member
}

// Adds another pharmacy, and returns one of its staff.
pub fn Directory.add_neighbor(self, take writes: List<Language> = []) -> TestClient {
  @add_member("neighbor", Assignment { pharmacies: [add_pharmacy(@admin, "Capricorn")], writes })
}

pub fn Directory.section(self, name: Str = "access") -> Text {
  "/pharmacies/{@pharmacy}/sections/{name}"
}

pub fn Directory.edits(self, name: Str = "access") -> Text { "{@section(name)}/edits" }

pub fn Directory.reconciliations(self, name: Str = "access") -> Text {
  "{@section(name)}/reconciliations"
}

pub fn Directory.withdrawals(self, name: Str = "access") -> Text { "{@section(name)}/withdrawals" }

// Has the staff make these edits.
pub fn Directory.make(self, forms: [Text], name: Str = "access") {
  for form in forms { expect @staff.post(@edits(name), form).status() == 201 }
}

// Returns one field of each version, from German to Romansh.
pub fn of_versions(chur: Directory, field: Str, name: Str = "access") -> List<Text> {
  shown = anonymous().get(chur.section(name))
  ["de", "fr", "it", "rm"].map(language => shown.json_at("versions.{language}.{field}"))
}

// Gives the translator just these two languages, and returns their work.
pub fn Directory.work_between(self, source: Language, target: Language) -> Reply {
  assign(@admin, @translator, Assignment { reads: [source], writes: [target] })
  @translator.get("/work")
}

data Task is Json { language: Text, lacks: List<Lacked> }
data Lacked { fact: Int, outdated: List<Int> }

// Returns the work in all four languages. "it: 4 [1]" means that Italian lacks fact 4, and has to
// drop fact 1 for it.
pub fn Directory.work(self) -> List<Text> {
  assign(@admin, @translator, Assignment { writes: [:de, :fr, :it, :rm] })
  tasks = json.decode<List<Task>>(@translator.get("/work").json_at("items.0.tasks"))
  tasks.map(task => {
    "{task.language}: {task.lacks.map(lacked => "{lacked.fact} {lacked.outdated}").join(", ")}"
  })
}

pub fn fact(language: Str, base: Int, text: Str, replaces: List<Int> = []) -> Text {
  form("fact", language, base, text).put("summary", text).put("replaces", replaces).finish()
}

pub fn wording(language: Str, base: Int, text: Str = "reworded") -> Text {
  form("wording", language, base, text).finish()
}

pub fn translation(
  language: Str,
  base: Int,
  source_revision: Int,
  facts: List<Int>,
  text: Text? = none,
) -> Text {
  form("translation", language, base, text else "in {language}")
    .put("source_revision", source_revision)
    .put("facts", facts)
    .finish()
}

pub fn restore(language: Str, base: Int, from_revision: Int) -> Text {
  json.object()
    .put("kind", "restore")
    .put("language", language)
    .put("base", base)
    .put("from_revision", from_revision)
    .finish()
}

pub fn withdrawal(
  language: Str,
  base: Int,
  facts: List<Int>,
  reason: Str = "19 h, pas 9 h",
) -> Text {
  json.object()
    .put("language", language)
    .put("base", base)
    .put("facts", facts)
    .put("reason", reason)
    .finish()
}

fn form(kind: Str, language: Str, base: Int, text: Str) -> json.Writer {
  json.object().put("kind", kind).put("language", language).put("base", base).put("text", text)
}
