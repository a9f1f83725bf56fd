// Data that earlier releases saved. test/README.md says which commit each release is, and how to
// make another such folder.
import json
import server/saved_state
import server/scenarios { anonymous, becomes_true, kill, start }
import server/store
import ./languages { Language }
import ./main
import ./model { Model }
import ./scenes { Directory, fact, log_in, restore, translation, withdrawal }
import ./sections { Change, Edit, NewFact, Reopened, Translation }
import ./state { SavedEdit }
import ./warnings

with scenarios

// The first release wrote this folder. It has one section, in which:
//   1. German states a fact, and 2. Italian translates it.
//   3. German replaces fact 1, and 4. French translates that.
//   5. German replaces fact 3, and 6. so does French.
//   7. French replaces fact 3 again, which would be refused today.
// Facts 5 and 6 were then reconciled. That release had French drop fact 3 for fact 5, and Italian
// drop nothing for 6 or 7.
const first_release_corrections = embed "../test/first-release-corrections/"

// Runs the scene with such a folder, before any server has started on it.
fn with_data(files: [(Str, [u8])], scene: fn()) {
  // A real password hash doesn't match in a scene, so this adds another admin.
  settings: List<Str> = ["DATA=.", "ADMIN_NAME=deputy", "ADMIN_PASSWORD=deputy password"]
  scenarios.run(main.main, autostart: false, settings: settings, files: files, scene)
}

fn old_directory() -> Directory {
  admin = log_in("deputy")
  pharmacy = admin.get("/pharmacies").text_at("items.0.id")
  Directory { admin, staff: admin, translator: admin, pharmacy }
}

test "whatever fails at the first start, an old section's work is right" {
  with_data(first_release_corrections, () => {
    simulate(() => start([]))
    expect becomes_true(1m, () => anonymous().get("/healthz").end is :status(200))
    start([])  // A fault may have kept the admin from being added, which only logs a warning.
    expect old_directory().work()
      == ["de: 6 [], 7 []", "fr: 5 []", "it: 5 [1], 6 [1], 7 [1]", "rm: 5 [], 6 [], 7 []"]
  })
}

test "an old section keeps its conflicts and its history, and takes new edits" {
  with_data(first_release_corrections, () => {
    start([])
    chur = old_directory()
    shown = chur.staff.get(chur.section())
    expect shown.json_at("facts.1.conflicts_with") == "[]"
    expect shown.json_at("facts.2.conflicts_with") == "[5]"
    expect chur.staff.get(chur.edits()).int_at("items.size") == 7
    expect chur.staff.get(chur.reconciliations()).json_at("items") == "[]"

    again = chur.staff.post(chur.edits(), fact("fr", 7, "22:00", replaces: [3]))
    expect again.text_at("error") == "not_standing"
    too_early = chur.staff.post(chur.edits(), translation("it", 2, 6, [7]))
    expect too_early.text_at("error") == "not_in_source"

    chur.make([translation("it", 2, 7, [7])])
    kill()
    start([])
    expect chur.work() == ["de: 6 [], 7 []", "fr: 5 []", "it: 5 [], 6 []", "rm: 5 [], 6 [], 7 []"]
  })
}

// The second release wrote this folder. It has one section, in which:
//   1. German states a fact, 2. Italian translates it, and 3. Italian replaces it.
//   4. German adds a fact, and 5. so does French.
// Facts 3 and 4 were then reconciled.
const second_release_reconciled = embed "../test/second-release-reconciled/"

test "a conflict that was reconciled off the record stays settled, and isn't listed" {
  with_data(second_release_reconciled, () => {
    start([])
    chur = old_directory()
    shown = anonymous().get(chur.section())
    expect shown.json_at("facts.1.conflicts_with") == "[]"
    expect shown.json_at("facts.2.conflicts_with") == "[3,4]"
    expect chur.staff.get(chur.reconciliations()).json_at("items") == "[]"

    expect chur.staff.post(chur.edits(), translation("de", 4, 3, [3])).json_at("dropped") == "[1]"
    again = chur.staff.post(chur.reconciliations(), `{"facts":[3,4]}`)
    expect again.text_at("error") == "no_conflict"
    expect chur.staff.post(chur.reconciliations(), `{"facts":[3,5]}`).status() == 204

    kill()
    start([])
    listed = chur.staff.get(chur.reconciliations())
    expect listed.int_at("items.size") == 1 and listed.json_at("items.0.facts") == "[3,5]"
  })
}

// The first and third releases wrote these folders. In both of their sections, German states a
// fact, French translates it, and Italian translates that. Romansh then translates from Italian in
// "chain", and from German in "fork".
const first_release_copies = embed "../test/first-release-copies/"
const third_release_copies = embed "../test/third-release-copies/"

test "a translation that an earlier release saved is withdrawn with just its copies" {
  files = if each(true, false) { first_release_copies } else { third_release_copies }
  cases: List<(Str, Str, Int, List<Language>)> = [
    ("chain", "it", 3, [:it, :rm]),
    ("chain", "fr", 2, [:fr, :it, :rm]),
    ("fork", "fr", 2, [:fr, :it]),
  ]
  (name, language, base, reopened) = each(cases)

  with_data(files, () => {
    start([])
    chur = old_directory()
    expect chur.staff.get(chur.withdrawals(name)).json_at("items") == "[]"
    reply = chur.staff.post(chur.withdrawals(name), withdrawal(language, base, [1]))
    expect reply.json_at("reopened")
      == json.encode(reopened.map(version => Reopened { language: version, facts: [1] }))

    kill()
    start([])
    shown = anonymous().get(chur.section(name))
    for version in Language.all {
      expect shown.json_at("versions.{version}.withdrawn")
        == if reopened.has(version) { "[1]" } else { "[]" }
    }
  })
}

// Each release wrote one of these folders. In "access", German states a fact, French translates it,
// and a French wording fix makes that "asdf". The first also has "blank", whose first German text
// is a zero-width space, and its second a wording fix.
const first_release_slip = embed "../test/first-release-slip/"
const second_release_slip = embed "../test/second-release-slip/"
const third_release_slip = embed "../test/third-release-slip/"
const fourth_release_slip = embed "../test/fourth-release-slip/"

test "a text that an earlier release saved is restored once, though it's retried after a restart" {
  files = match each(1..=4) {
    1 => first_release_slip
    2 => second_release_slip
    3 => third_release_slip
    else => fourth_release_slip
  }

  with_data(files, () => {
    start([])
    chur = old_directory()
    with_key = chur.staff.with_header("idempotency-key", "undo")
    for _ in 0..2 {
      reply = with_key.post(chur.edits(), restore("fr", 3, 2))
      expect reply.status() == 201 and reply.int_at("revision") == 4
      kill()
      start([])
    }

    expect anonymous().get(chur.section()).text_at("versions.fr.text") == "Entrée avec rampe."
    listed = chur.staff.get(chur.edits())
    expect listed.int_at("items.size") == 4 and listed.text_at("items.2.text") == "asdf"
    expect listed.json_at("items.3.change") == `{"kind":"restore","from_revision":2}`
  })
}

test "an old text is restored as it was, though it would be refused as blank today" {
  with_data(first_release_slip, () => {
    start([])
    chur = old_directory()
    chur.make([restore("de", 2, 1)], "blank")
    expect anonymous().get(chur.section("blank")).text_at("versions.de.text") == "\u{200b}"
  })
}

test "an old text isn't restored if it states a fact that its version has dropped" {
  with_data(first_release_corrections, () => {
    start([])
    chur = old_directory()
    chur.make([fact("rm", 0, "22:00", replaces: [5, 6, 7])])
    for form in [restore("de", 5, 1), restore("de", 5, 3), restore("fr", 7, 4)] {
      expect chur.staff.post(chur.edits(), form).text_at("error") == "facts_changed"
    }

    chur.make([restore("fr", 7, 6)])
  })
}

// Each release wrote one of these folders. It has two admins, and the sections that these checks in
// warnings.tests start from.
const first_release_warnings = embed "../test/first-release-warnings/"
const second_release_warnings = embed "../test/second-release-warnings/"
const third_release_warnings = embed "../test/third-release-warnings/"
const fourth_release_warnings = embed "../test/fourth-release-warnings/"
const fifth_release_warnings = embed "../test/fifth-release-warnings/"

test "an earlier release's edits give the same warnings, and a new admin outranks its admins" {
  files = match each(1..=5) {
    1 => first_release_warnings
    2 => second_release_warnings
    3 => third_release_warnings
    4 => fourth_release_warnings
    else => fifth_release_warnings
  }

  with_data(files, () => {
    start([])
    chur = old_directory()
    warnings.expect_wrong_hours_shown(chur)
    warnings.expect_dropped_repeated(chur, "hours")
    warnings.expect_copies_named(chur, "slip")

    listed = chur.admin.get("/members")
    for at in 0..2 {
      expect listed.json_at("items.{at}.is_admin") == "true"
      expect chur.admin.delete("/members/{listed.text_at("items.{at}.id")}").status() == 204
    }
  })
}

// The first release wrote this folder. It has two pharmacies with 30 sections each, of up to
// 2 KB. In each, Italian states one to five facts, and German then replaces them all.
const first_release_many_sections = embed "../test/first-release-many-sections/"

// A small limit on a change stands in for large sections.
fn expect_upgrade_within(max_change_bytes: store.ChangeSize) {
  scenarios.run(main.main, autostart: false, files: first_release_many_sections, () => {
    with saved_state.Store = database.open_in(".", saved_state.Options { max_change_bytes }) {
      fill_in_statements()

      upgraded = database.state().sections.all().values()
      expect upgraded.size == 60
      for section in upgraded {
        correction = section.last_edit
        expect section.statements.outdated(:it, correction)
          == List.filled_by(correction - 1, at => at + 1)
      }
    }
  })
}

test "the upgrade finishes though fifty sections don't fit in one change" {
  expect_upgrade_within(16 << 10)
}

// From room for just the largest section, to room for all of them.
type Room = Int where 2_048 <= it <= 65_536

test "the upgrade completes every section, as long as each fits in a change by itself" (
  room: Room,
) {
  expect_upgrade_within(room)
}

// A pick counts round all the facts that there have been, or those that the version lacks.
type Picks = List<u8> where it.size <= 2
type OldStep = add(Language, replaces: Picks) | carry(Language, u8)
type OldSteps = List<OldStep> where it.size <= 30

// Takes a step in the model alone, since a section would refuse some of them today.
fn take_old_step(edit model: Model, step: OldStep) -> (Language, Change)? {
  match step {
    :add(language, picks) => {
      facts = List
        .filled_by(model.revisions.size, at => at + 1)
        .filter(number => model.revisions[number - 1].is_fact)
      replaces = picks.filter_map(pick => facts.get(Int(pick) % max(facts.size, 1)))
      model.add_fact(language, replaces)
      (language, :fact(NewFact { summary: "news", replaces }))
    }
    :carry(language, pick) => {
      lacking = model.lacking(language)
      number = try lacking.get(Int(pick) % max(lacking.size, 1))
      source = model.revisions[number - 1].language
      model.add_translation(language, number, [number])
      (language, :translation(Translation { source, source_revision: number, facts: [number] }))
    }
  }
}

test "what's replayed from any old history agrees with the model" (steps: OldSteps) {
  var old_state = State {}, model = Model {}
  for step in steps {
    (language, change) = take_old_step(edit model, step) else continue
    content = Edit { language, base: 0, text: "text", change }
    saved = SavedEdit { content, author: "ann", at: Moment.epoch() }
    old_state.history.insert(("chur", "access", model.revisions.size), saved)
  }

  model.expect_same_dropped(old_state)

  replayed = replay(old_state, ("chur", "access"))
  numbers = List.filled_by(model.revisions.size, at => at + 1)
  for language in Language.all {
    expect numbers.filter(number => replayed.states(language, number))
      == model.still_stated(language)
    for number in model.standing() {
      expect replayed.outdated(language, number) == model.outdated(language, number)
    }
  }
}
