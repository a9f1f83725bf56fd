// Every page of /work and /conflicts, for each kind of caller, against a model of each section.
import server/scenarios { TestClient, kill, start }
import ./access { Assignment }
import ./languages { Language }
import ./places { Action, Dispute, Place, Work, all_pages, page }
import ./scenes { add_pharmacy, assign, log_in, sign_up, with_server }

with scenarios

// Returns two sections in each of three new pharmacies, in the order that they're listed in.
fn add_places(admin: TestClient) -> List<Place> {
  pharmacies = ["Steinbock", "Capricorn", "Stambecco"].map(name => add_pharmacy(admin, name))
  var places = List<Place>()
  for pharmacy in pharmacies.sorted() {
    for section in ["access", "services"] { places.push(Place { pharmacy, section }) }
  }

  places
}

type PlaceIndex = Int where 0 <= it < 6
type Actions = List<(PlaceIndex, Action)> where it.size <= 24

test "the lists have all of each caller's work and conflicts, and nothing else" (actions: Actions) {
  set_time_limit(5m)
  with_server(() => {
    admin = log_in("chief")
    var places = add_places(admin)

    // Of each three sections, one starts with a conflict, one with no work, and one doesn't exist.
    for at in [0, 3] {
      for action in [Action.add(:de), :add(:rm)] { places[at].act(admin, action) }
      for action in [Action.add(:fr), :catch_up] { places[at + 1].act(admin, action) }
    }

    for (at, action) in actions { places[at].act(admin, action) }

    (first, middle, last) = (places[0].pharmacy, places[2].pharmacy, places[4].pharmacy)
    member = sign_up("tina")
    assignments = [
      Assignment { reads: [:de, :fr], writes: [:it] },
      Assignment { pharmacies: [first, last], reads: [:de] },
      Assignment { pharmacies: [middle], reads: [:rm, :it, :fr], writes: [:rm, :de, :it, :fr] },
      Assignment {},
    ]

    disputes = places.filter_map(place => place.dispute())
    for limit in [1, 2, 200] {
      expect all_pages<Dispute>(admin, "/conflicts", limit) == disputes
      for assignment in assignments {
        assign(admin, member, assignment)
        expect all_pages<Work>(member, "/work", limit)
          == places.filter_map(place => place.work(assignment))
        expect all_pages<Dispute>(member, "/conflicts", limit)
          == disputes.filter(dispute => assignment.pharmacies.has(dispute.pharmacy))
      }
    }
  })
}

test "someone who clears each page before asking for the next misses nothing, even across restarts" {
  limit = each(1, 4)
  with_server(() => {
    admin = log_in("chief")
    assign(admin, admin, Assignment { writes: [:it] })
    var places = add_places(admin)
    for edit place in places {
      for language in [Language.de, :it] { place.state(admin, language, []) }
    }

    var work_from = "", disputes_from = ""
    for done in 0..places.size by limit {
      edit due = places[done..min(done + limit, places.size)]
      work = page<Work>(admin, "/work", limit, work_from)
      disputes = page<Dispute>(admin, "/conflicts", limit, disputes_from)
      expect work.items.size == due.size and disputes.items.size == due.size
      expect work.items == due.filter_map(place => place.work(Assignment { writes: [:it] }))
      expect disputes.items == due.filter_map(place => place.dispute())

      for edit place in due {
        for action in [Action.catch_up, :settle] { place.act(admin, action) }
      }

      work_from = work.next else ""
      disputes_from = disputes.next else ""
      kill()
      start([])
    }

    expect all_pages<Work>(admin, "/work", limit).is_empty()
    expect all_pages<Dispute>(admin, "/conflicts", limit).is_empty()
  })
}
