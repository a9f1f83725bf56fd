// The warnings of authors, translators and readers after drawn histories, against the model.
import json { Json }
import server/scenarios { TestClient, anonymous }
import ./access { Assignment }
import ./languages { Language }
import ./model { Model }
import ./places { Action, Place, Work, all_pages }
import ./scenes { add_pharmacy, assign, log_in, with_server }

with scenarios

// These all go to one section, so that corrections pile up.
type History = List<Action> where it.size <= 16

// Returns a section in which every version states the same two facts.
fn add_shared_place(admin: TestClient) -> Place {
  var place = Place { pharmacy: add_pharmacy(admin, "Steinbock"), section: "access" }
  for action in [Action.add(:de), :add(:de), :catch_up] { place.act(admin, action) }
  place
}

test "any edit has just the right warnings, and any source just the replaced facts that it states" (
  actions: History,
) {
  set_time_limit(5m)
  with_server(() => {
    admin = log_in("chief")
    var place = add_shared_place(admin)
    for action in actions { place.act(admin, action) }

    for source in Language.all {
      assignment = Assignment { reads: [source], writes: [:de, :fr, :it, :rm] }
      assign(admin, admin, assignment)
      expect all_pages<Work>(admin, "/work", 1).first() == place.work(assignment)
    }
  })
}

// Few of those actions restore a correction, or undo a text that was translated. These start from a
// correction that has gone through a French slip, and end by taking each version back through its
// texts.
test "whatever came before, a restore has just the right warnings" (actions: History) {
  set_time_limit(5m)
  with_server(() => {
    admin = log_in("chief")
    var place = add_shared_place(admin)
    slip: List<Action> = [:correct(:de), :carry(:fr, :de), :reword(:fr), :carry(:it, :fr)]
    for action in slip + actions { place.act(admin, action) }

    for language in Language.all {
      for back in [0, 2, 3, 1] { place.restore(admin, language, back) }
    }
  })
}

data Shown is Json { current: Bool, lacks: List<Int>, withdrawn: List<Int>, outdated: List<Int> }

fn expected_in(model: Model, language: Language) -> Shown {
  Shown {
    current: model.lacking(language).is_empty(),
    lacks: model.lacking(language),
    withdrawn: model.withdrawn_from(language),
    outdated: model.outdated_in(language),
  }
}

test "wherever the public reads a text, it's shown all that the text lacks or has wrong" (
  actions: History,
) {
  set_time_limit(5m)
  with_server(() => {
    admin = log_in("chief")
    var place = add_shared_place(admin)
    for action in actions { place.act(admin, action) }

    section = anonymous().get(place.path())
    for language in Language.all {
      entry = anonymous().get("/pharmacies/{place.pharmacy}/versions/{language}")
      for shown in [entry.json_at("sections.0"), section.json_at("versions.{language}")] {
        expect json.decode<Shown>(shown) == expected_in(place.model, language)
      }
    }
  })
}
