// Every page of /work and /conflicts, for each kind of caller, the warnings of readers and authors,
// and what each withdrawal reopened, against a model of each section.
import json { Json }
import server/scenarios { TestClient, anonymous, kill, start }
import ./access { Assignment }
import ./languages { Language }
import ./model { Model }
import ./paging { Page }
import ./scenes { add_pharmacy, assign, fact, log_in, sign_up, translation, with_server }
import ./state { Copied }

with scenarios

data Work is Json { pharmacy: Text, section: Text, disputed: Bool, tasks: List<Task> }
data Task { language: Language, base: Int, lacks: List<Lacked>, source: Source? }

data Lacked {
  fact: Int,
  origin: Language,
  outdated: List<Int>,
  included_in: List<Language>,
  withdrawal: Complaint?,
}

data Complaint { language: Language, reason: Text }

data Source {
  language: Language,
  revision: Int,
  facts: List<Int>,
  outdated: List<Int>,
  withdrawn: List<Int>,
}

data Dispute is Json { pharmacy: Text, section: Text, facts: List<Contested> }
data Contested { fact: Int, conflicts_with: List<Int> }
data Outcome is Json { dropped: List<Int>, unseen: List<Unseen>, copies: List<Copied> }
data Unseen { fact: Int, origin: Language, summary: Text }

// One section of one pharmacy. `replies` has the reply to each revision.
data Place { pharmacy: Text, section: Text, model: Model = Model {}, replies: List<Outcome> = [] }

fn Place.path(self) -> Text { "/pharmacies/{@pharmacy}/sections/{@section}" }

fn Place.dispute(self) -> Dispute? {
  facts = @model.standing()
    .map(number => Contested { fact: number, conflicts_with: @model.conflicts_of(number) })
  if facts.all(contested => contested.conflicts_with.is_empty()) { return none }
  Dispute { pharmacy: @pharmacy, section: @section, facts }
}

fn Place.task(self, language: Language, reads: [Language]) -> Task? {
  lacking = @model.lacking(language)
  if lacking.is_empty() { return none }

  lacks = lacking.map(number => Lacked {
    fact: number,
    origin: @model.revisions[number - 1].language,
    outdated: @model.outdated(language, number),
    included_in: Language.all.filter(other => @model.includes(other, number)),
    withdrawal: @model.withdrawal(language, number)
      .map(withdrawn => Complaint { language: withdrawn.language, reason: withdrawn.reason }),
  })

  source = @model.best_source(language, reads).map(best => Source {
    language: best,
    revision: @model.revision(best),
    facts: lacking.filter(number => @model.includes(best, number)),
    outdated: @model.outdated_in(best),
    withdrawn: @model.withdrawn_from(best),
  })

  Task { language, base: @model.revision(language), lacks, source }
}

fn Place.work(self, assignment: Assignment) -> Work? {
  tasks = assignment.writes.filter_map(language => @task(language, assignment.reads))
  if tasks.is_empty() { return none }
  Work { pharmacy: @pharmacy, section: @section, disputed: @dispute() is not none, tasks }
}

// `correct` replaces a fact that the version states, and `overrule` ones that it may never have
// had. `restore` counts back among the version's own revisions.
type Action =
  | add(Language)
  | correct(Language)
  | overrule(Language)
  | carry(Language, source: Language)
  | catch_up
  | settle
  | withdraw(Language)
  | reword(Language)
  | restore(Language, Back)

type Back = Int where 0 <= it <= 3

fn Place.act(edit self, staff: TestClient, action: Action) {
  match action {
    :add(language) => @state(staff, language, [])
    :correct(language) => @state(staff, language, copy @model.still_stated(language).first_items(1))
    :overrule(language) => @state(staff, language, @model.standing().last_items(2).reversed())
    :carry(language, source) => @translate(staff, language, source)
    :catch_up => for language in Language.all {
      for source in Language.all { @translate(staff, language, source) }
    }
    :settle => if @dispute() is not none {
      form = json.object().put("facts", @model.standing()).finish()
      expect staff.post("{@path()}/reconciliations", form).status() == 204
      @model.compatible.push(@model.standing())
    }
    :withdraw(language) => @withdraw(staff, language)
    :reword(language) => if @model.revision(language) > 0 {
      form = scenes.wording(language.name, @model.revision(language))
      @send(staff, language, form, model => model.add_text(language, "reworded"))
    }
    :restore(language, back) => @restore(staff, language, back)
  }
}

// A text comes back with the warning that it came with, however often it has been restored.
fn Place.restore(edit self, caller: TestClient, language: Language, back: Back) {
  own = List
    .filled_by(@replies.size, at => at + 1)
    .filter(revision => @model.revisions[revision - 1].language == language)
  from = own.last_items(back + 1).first() else return
  reply =
    caller.post("{@path()}/edits", scenes.restore(language.name, @model.revision(language), from))
  if not @model.can_restore(from) {
    expect reply.text_at("error") == "facts_changed"
    return
  }

  outcome = json.decode<Outcome>(reply.body)
  expect outcome
    == Outcome { dropped: @replies[from - 1].dropped, unseen: [], copies: @model.copies(from) }
  @model.add_text(language, @model.revisions[from - 1].text)
  @replies.push(outcome)
}

// Withdraws the latest two facts that a version has translated, with a reason that's used nowhere
// else.
fn Place.withdraw(edit self, caller: TestClient, language: Language) {
  facts = @model.translated(language).last_items(2).reversed()
  if facts.is_empty() { return }

  reason = "{@path()} {@model.withdrawn.size}"
  form = scenes.withdrawal(language.name, @model.revision(language), facts, reason)
  expect caller.post("{@path()}/withdrawals", form).json_at("reopened")
    == json.encode(@model.withdraw(language, facts, reason))
}

fn Place.state(edit self, staff: TestClient, language: Language, replaces: List<Int>) {
  summary = "News {@model.revisions.size + 1}"
  form = fact(language.name, @model.revision(language), summary, replaces)
  @send(staff, language, form, model => model.add_fact(language, replaces))
}

fn Place.translate(edit self, translator: TestClient, language: Language, from: Language) {
  task = @task(language, [from]) else return
  source = task.source else return
  form = translation(language.name, task.base, source.revision, source.facts)
  @send(translator, language, form, model => {
    model.add_translation(language, source.revision, source.facts)
  })
}

// Makes an edit on the server and in the model, and compares its warnings.
fn Place.send(
  edit self,
  caller: TestClient,
  language: Language,
  form: Str,
  follow: fn(edit Model),
) {
  reply = caller.post("{@path()}/edits", form)
  expect reply.status() == 201

  (stated, lacked) = (@model.still_stated(language), @model.lacking(language))
  follow(edit @model)
  outcome = json.decode<Outcome>(reply.body)
  expect outcome.dropped == stated.filter(number => not @model.still_stated(language).has(number))

  ended = lacked.filter(number => not @model.standing().has(number))
  expect outcome.unseen == ended.map(number => Unseen {
    fact: number,
    origin: @model.revisions[number - 1].language,
    summary: "News {number}",
  })

  expect outcome.copies.is_empty()
  @replies.push(outcome)
}

// Returns two sections in each of three new pharmacies, in the order that they're listed in.
fn add_places(admin: TestClient) -> List<Place> {
  pharmacies = ["Steinbock", "Capricorn", "Stambecco"].map(name => add_pharmacy(admin, name))
  var places = List<Place>()
  for pharmacy in pharmacies.sorted() {
    for section in ["access", "services"] { places.push(Place { pharmacy, section }) }
  }

  places
}

fn page<T: Json + Owned>(caller: TestClient, path: Str, limit: Int, from: Str) -> Page<T> {
  found = json.decode<Page<T>>(caller.get("{path}?limit={limit}&from={from}").body)
  expect found.items.size <= limit
  found
}

fn all_pages<T: Json + Owned>(caller: TestClient, path: Str, limit: Int) -> List<T> {
  var found = List<T>(), from = ""
  loop {
    Page { items, next } = page<T>(caller, path, limit, from)
    found.append(items)
    from = next else return found
  }
}

type PlaceIndex = Int where 0 <= it < 6
type Actions = List<(PlaceIndex, Action)> where it.size <= 24

test "the lists have all of each caller's work and conflicts, and nothing else" (actions: Actions) {
  set_time_limit(5m)
  with_server(() => {
    admin = log_in("chief")
    var places = add_places(admin)

    // Of each three sections, one starts with a conflict, one with no work, and one doesn't exist.
    for at in [0, 3] {
      for action in [Action.add(:de), :add(:rm)] { places[at].act(admin, action) }
      for action in [Action.add(:fr), :catch_up] { places[at + 1].act(admin, action) }
    }

    for (at, action) in actions { places[at].act(admin, action) }

    (first, middle, last) = (places[0].pharmacy, places[2].pharmacy, places[4].pharmacy)
    member = sign_up("tina")
    assignments = [
      Assignment { reads: [:de, :fr], writes: [:it] },
      Assignment { pharmacies: [first, last], reads: [:de] },
      Assignment { pharmacies: [middle], reads: [:rm, :it, :fr], writes: [:rm, :de, :it, :fr] },
      Assignment {},
    ]

    disputes = places.filter_map(place => place.dispute())
    for limit in [1, 2, 200] {
      expect all_pages<Dispute>(admin, "/conflicts", limit) == disputes
      for assignment in assignments {
        assign(admin, member, assignment)
        expect all_pages<Work>(member, "/work", limit)
          == places.filter_map(place => place.work(assignment))
        expect all_pages<Dispute>(member, "/conflicts", limit)
          == disputes.filter(dispute => assignment.pharmacies.has(dispute.pharmacy))
      }
    }
  })
}

// Those actions are spread too thinly for corrections to pile up, so these all go to one section.
type History = List<Action> where it.size <= 16

// Returns a section in which every version states the same two facts.
fn add_shared_place(admin: TestClient) -> Place {
  var place = Place { pharmacy: add_pharmacy(admin, "Steinbock"), section: "access" }
  for action in [Action.add(:de), :add(:de), :catch_up] { place.act(admin, action) }
  place
}

test "any edit has just the right warnings, and any source just the replaced facts that it states" (
  actions: History,
) {
  set_time_limit(5m)
  with_server(() => {
    admin = log_in("chief")
    var place = add_shared_place(admin)
    for action in actions { place.act(admin, action) }

    for source in Language.all {
      assignment = Assignment { reads: [source], writes: [:de, :fr, :it, :rm] }
      assign(admin, admin, assignment)
      expect all_pages<Work>(admin, "/work", 1).first() == place.work(assignment)
    }
  })
}

// Few of those actions restore a correction, or undo a text that was translated. These start from a
// correction that has gone through a French slip, and end by taking each version back through its
// texts.
test "whatever came before, a restore has just the right warnings" (actions: History) {
  set_time_limit(5m)
  with_server(() => {
    admin = log_in("chief")
    var place = add_shared_place(admin)
    slip: List<Action> = [:correct(:de), :carry(:fr, :de), :reword(:fr), :carry(:it, :fr)]
    for action in slip + actions { place.act(admin, action) }

    for language in Language.all {
      for back in [0, 2, 3, 1] { place.restore(admin, language, back) }
    }
  })
}

data Shown is Json { current: Bool, lacks: List<Int>, withdrawn: List<Int>, outdated: List<Int> }

fn Place.shown(self, language: Language) -> Shown {
  Shown {
    current: @model.lacking(language).is_empty(),
    lacks: @model.lacking(language),
    withdrawn: @model.withdrawn_from(language),
    outdated: @model.outdated_in(language),
  }
}

test "wherever the public reads a text, it's shown all that the text lacks or has wrong" (
  actions: History,
) {
  set_time_limit(5m)
  with_server(() => {
    admin = log_in("chief")
    var place = add_shared_place(admin)
    for action in actions { place.act(admin, action) }

    section = anonymous().get(place.path())
    for language in Language.all {
      entry = anonymous().get("/pharmacies/{place.pharmacy}/versions/{language}")
      for shown in [entry.json_at("sections.0"), section.json_at("versions.{language}")] {
        expect json.decode<Shown>(shown) == place.shown(language)
      }
    }
  })
}

test "someone who clears each page before asking for the next misses nothing, even across restarts" {
  limit = each(1, 4)
  with_server(() => {
    admin = log_in("chief")
    assign(admin, admin, Assignment { writes: [:it] })
    var places = add_places(admin)
    for edit place in places {
      for language in [Language.de, :it] { place.state(admin, language, []) }
    }

    var work_from = "", disputes_from = ""
    for done in 0..places.size by limit {
      edit due = places[done..min(done + limit, places.size)]
      work = page<Work>(admin, "/work", limit, work_from)
      disputes = page<Dispute>(admin, "/conflicts", limit, disputes_from)
      expect work.items.size == due.size and disputes.items.size == due.size
      expect work.items == due.filter_map(place => place.work(Assignment { writes: [:it] }))
      expect disputes.items == due.filter_map(place => place.dispute())

      for edit place in due {
        for action in [Action.catch_up, :settle] { place.act(admin, action) }
      }

      work_from = work.next else ""
      disputes_from = disputes.next else ""
      kill()
      start([])
    }

    expect all_pages<Work>(admin, "/work", limit).is_empty()
    expect all_pages<Dispute>(admin, "/conflicts", limit).is_empty()
  })
}
