// Helpers that change a section both on the server and in the model. They compare each reply with
// the model as they go, and say what the lists should have.
import json { Json }
import server/scenarios { TestClient }
import ./access { Assignment }
import ./languages { Language }
import ./model { Model }
import ./paging { Page }
import ./scenes { fact, translation }
import ./state { Copied }

pub data Work is Json { pharmacy: Text, section: Text, disputed: Bool, tasks: List<Task> }
pub data Task { language: Language, base: Int, lacks: List<Lacked>, source: Source? }

pub data Lacked {
  fact: Int,
  origin: Language,
  outdated: List<Int>,
  included_in: List<Language>,
  withdrawal: Complaint?,
}

pub data Complaint { language: Language, reason: Text }

pub data Source {
  language: Language,
  revision: Int,
  facts: List<Int>,
  outdated: List<Int>,
  withdrawn: List<Int>,
}

pub data Dispute is Json { pharmacy: Text, section: Text, facts: List<Contested> }
pub data Contested { fact: Int, conflicts_with: List<Int> }
pub data Outcome is Json { dropped: List<Int>, unseen: List<Unseen>, copies: List<Copied> }
pub data Unseen { fact: Int, origin: Language, summary: Text }

// One section of one pharmacy. `replies` has the reply to each revision.
pub data Place {
  pharmacy: Text,
  section: Text,
  model: Model = Model {},
  replies: List<Outcome> = [],
}

pub fn Place.path(self) -> Text { "/pharmacies/{@pharmacy}/sections/{@section}" }

pub fn Place.dispute(self) -> Dispute? {
  facts = @model.standing()
    .map(number => Contested { fact: number, conflicts_with: @model.conflicts_of(number) })
  if facts.all(contested => contested.conflicts_with.is_empty()) { return none }
  Dispute { pharmacy: @pharmacy, section: @section, facts }
}

fn Place.task(self, language: Language, reads: [Language]) -> Task? {
  lacking = @model.lacking(language)
  if lacking.is_empty() { return none }

  lacks = lacking.map(number => Lacked {
    fact: number,
    origin: @model.revisions[number - 1].language,
    outdated: @model.outdated(language, number),
    included_in: Language.all.filter(other => @model.includes(other, number)),
    withdrawal: @model.withdrawal(language, number)
      .map(withdrawn => Complaint { language: withdrawn.language, reason: withdrawn.reason }),
  })

  source = @model.best_source(language, reads).map(best => Source {
    language: best,
    revision: @model.revision(best),
    facts: lacking.filter(number => @model.includes(best, number)),
    outdated: @model.outdated_in(best),
    withdrawn: @model.withdrawn_from(best),
  })

  Task { language, base: @model.revision(language), lacks, source }
}

pub fn Place.work(self, assignment: Assignment) -> Work? {
  tasks = assignment.writes.filter_map(language => @task(language, assignment.reads))
  if tasks.is_empty() { return none }
  Work { pharmacy: @pharmacy, section: @section, disputed: @dispute() is not none, tasks }
}

// `correct` replaces a fact that the version states, and `overrule` ones that it may never have
// had. `restore` counts back among the version's own revisions.
pub type Action =
  | add(Language)
  | correct(Language)
  | overrule(Language)
  | carry(Language, source: Language)
  | catch_up
  | settle
  | withdraw(Language)
  | reword(Language)
  | restore(Language, Back)

pub type Back = Int where 0 <= it <= 3

pub fn Place.act(edit self, staff: TestClient, action: Action) {
  match action {
    :add(language) => @state(staff, language, [])
    :correct(language) => @state(staff, language, copy @model.still_stated(language).first_items(1))
    :overrule(language) => @state(staff, language, @model.standing().last_items(2).reversed())
    :carry(language, source) => @translate(staff, language, source)
    :catch_up => for language in Language.all {
      for source in Language.all { @translate(staff, language, source) }
    }
    :settle => if @dispute() is not none {
      form = json.object().put("facts", @model.standing()).finish()
      expect staff.post("{@path()}/reconciliations", form).status() == 204
      @model.compatible.push(@model.standing())
    }
    :withdraw(language) => @withdraw(staff, language)
    :reword(language) => if @model.revision(language) > 0 {
      form = scenes.wording(language.name, @model.revision(language))
      @send(staff, language, form, model => model.add_text(language, "reworded"))
    }
    :restore(language, back) => @restore(staff, language, back)
  }
}

// A text comes back with the warning that it came with, however often it has been restored.
pub fn Place.restore(edit self, caller: TestClient, language: Language, back: Back) {
  own = List
    .filled_by(@replies.size, at => at + 1)
    .filter(revision => @model.revisions[revision - 1].language == language)
  from = own.last_items(back + 1).first() else return
  reply =
    caller.post("{@path()}/edits", scenes.restore(language.name, @model.revision(language), from))
  if not @model.can_restore(from) {
    expect reply.text_at("error") == "facts_changed"
    return
  }

  outcome = json.decode<Outcome>(reply.body)
  expect outcome
    == Outcome { dropped: @replies[from - 1].dropped, unseen: [], copies: @model.copies(from) }
  @model.add_text(language, @model.revisions[from - 1].text)
  @replies.push(outcome)
}

// Withdraws the latest two facts that a version has translated, with a reason that's used nowhere
// else.
fn Place.withdraw(edit self, caller: TestClient, language: Language) {
  facts = @model.translated(language).last_items(2).reversed()
  if facts.is_empty() { return }

  reason = "{@path()} {@model.withdrawn.size}"
  form = scenes.withdrawal(language.name, @model.revision(language), facts, reason)
  expect caller.post("{@path()}/withdrawals", form).json_at("reopened")
    == json.encode(@model.withdraw(language, facts, reason))
}

pub fn Place.state(edit self, staff: TestClient, language: Language, replaces: List<Int>) {
  summary = "News {@model.revisions.size + 1}"
  form = fact(language.name, @model.revision(language), summary, replaces)
  @send(staff, language, form, model => model.add_fact(language, replaces))
}

fn Place.translate(edit self, translator: TestClient, language: Language, from: Language) {
  task = @task(language, [from]) else return
  source = task.source else return
  form = translation(language.name, task.base, source.revision, source.facts)
  @send(translator, language, form, model => {
    model.add_translation(language, source.revision, source.facts)
  })
}

// Makes an edit on the server and in the model, and compares its warnings.
fn Place.send(
  edit self,
  caller: TestClient,
  language: Language,
  form: Str,
  follow: fn(edit Model),
) {
  reply = caller.post("{@path()}/edits", form)
  expect reply.status() == 201

  (stated, lacked) = (@model.still_stated(language), @model.lacking(language))
  follow(edit @model)
  outcome = json.decode<Outcome>(reply.body)
  expect outcome.dropped == stated.filter(number => not @model.still_stated(language).has(number))

  ended = lacked.filter(number => not @model.standing().has(number))
  expect outcome.unseen == ended.map(number => Unseen {
    fact: number,
    origin: @model.revisions[number - 1].language,
    summary: "News {number}",
  })

  expect outcome.copies.is_empty()
  @replies.push(outcome)
}

pub fn page<T: Json + Owned>(caller: TestClient, path: Str, limit: Int, from: Str) -> Page<T> {
  found = json.decode<Page<T>>(caller.get("{path}?limit={limit}&from={from}").body)
  expect found.items.size <= limit
  found
}

pub fn all_pages<T: Json + Owned>(caller: TestClient, path: Str, limit: Int) -> List<T> {
  var found = List<T>(), from = ""
  loop {
    Page { items, next } = page<T>(caller, path, limit, from)
    found.append(items)
    from = next else return found
  }
}
