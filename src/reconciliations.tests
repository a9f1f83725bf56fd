// A section's list of reconciliations.
import json { Json }
import tasks
import server/scenarios { Reply, TestClient, anonymous, kill, start, wait }
import ./scenes { Directory, fact, id_of, refusal, with_directory, wording }

with scenarios

data Item is Json { facts: List<Int>, after: Int, author: Text, at: Moment }

fn items(page: Reply) -> List<Item> { json.decode_strict<List<Item>>(page.json_at("items")) }

fn listed(chur: Directory, name: Str = "access") -> List<Item> {
  items(chur.admin.get(chur.reconciliations(name)))
}

// Facts 1, 2 and 3 are each in conflict with the others.
fn dispute(chur: Directory, name: Str = "access") {
  chur.make([fact("de", 0, "Rampe"), fact("fr", 0, "Ascenseur"), fact("it", 0, "Scala")], name)
}

fn naming(facts: [Int]) -> Text { json.object().put("facts", facts).finish() }

test "each accepted reconciliation is listed once, and for good" {
  with_directory(chur => {
    dispute(chur)
    (path, ann) = (chur.reconciliations(), id_of(chur.staff))
    expect chur.staff.get(path).body == `{"items":[],"next":null}`

    began = Clock.now()
    with_key = chur.staff.with_header("idempotency-key", "first")
    for _ in 0..2 { expect with_key.post(path, naming([2, 1])).status() == 204 }
    again = chur.staff.post(path, naming([2, 1]))
    expect refusal(again) == "no_conflict"
    expect chur.staff.post(path, naming([1, 3, 99])).text_at("error") == "not_standing"
    expect chur.translator.post(path, naming([1, 3])).status() == 403
    expect anonymous().get(chur.section()).json_at("disputed") == "true"

    chur.make([wording("de", 1)])
    wait(2m)
    expect chur.staff.post(path, naming([1, 2, 3])).status() == 204
    both = listed(chur)
    expect both.map(item => (item.facts, item.after)) == [([1, 2], 3), ([1, 2, 3], 4)]
    expect both.all(item => item.author == ann)
    expect began - 1s < both[0].at < began + 1m and began + 2m <= both[1].at <= Clock.now()

    first = chur.staff.get("{path}?limit=1")
    second = chur.staff.get("{path}?limit=1&from={first.text_at("next")}")
    expect items(first) == both[..1] and items(second) == both[1..]
    expect second.json_at("next") == "null"

    chur.make([fact("de", 4, "Lift", replaces: [1])])
    expect chur.staff.delete("/me").status() == 204
    wait(1m)  // A member's rows are removed in the background.
    kill()
    start([])
    expect listed(chur) == both
  })
}

test "the list has the same readers and refusals as those of edits and withdrawals" {
  with_directory(chur => {
    dispute(chur)
    expect chur.staff.post(chur.reconciliations(), naming([1, 2])).status() == 204
    expect items(chur.translator.get(chur.reconciliations())) == listed(chur)

    neighbor = chur.add_neighbor()
    cases = [
      (chur.staff, "access", 200),
      (chur.translator, "access", 200),
      (neighbor, "access", 403),
      (scenes.sign_up("stranger"), "access", 403),
      (anonymous(), "access", 401),
      (chur.admin, "unwritten", 404),
      (neighbor, "unwritten", 404),
    ]

    for (caller, name, status) in cases {
      expect caller.get(chur.reconciliations(name)).status() == status
      expect caller.get(chur.edits(name)).status() == status
      expect caller.get(chur.withdrawals(name)).status() == status
    }
  })
}

test "each section lists its own, in order, even with no edit between them" {
  with_directory(chur => {
    for name in ["access", "access-2"] { dispute(chur, name) }
    for (name, facts) in [("access", [2, 3]), ("access-2", [1, 3]), ("access", [1, 2])] {
      expect chur.staff.post(chur.reconciliations(name), naming(facts)).status() == 204
    }

    expect listed(chur).map(item => item.facts) == [[2, 3], [1, 2]]
    expect listed(chur, "access-2").map(item => item.facts) == [[1, 3]]
  })
}

test "of reconciliations at the same time, just the accepted ones are listed, under their authors" {
  with_directory(chur => {
    dispute(chur)
    tries = [(chur.staff, [1, 2]), (chur.admin, [1, 2]), (chur.admin, [2, 3])]
    replies = simulate(only: [], () => {
      tasks.map(tries, ((caller, facts)) => caller.post(chur.reconciliations(), naming(facts)))
    })

    recorded = listed(chur)
    expect recorded.size == 2
    for at, (caller, facts) in tries {
      is_listed = recorded.any(item => item.facts == facts and item.author == id_of(caller))
      expect replies[at].status() == if is_listed { 204 } else { 409 }
    }
  })
}

fn reconcile_with_key(chur: Directory, facts: [Int]) -> Reply {
  chur.staff.with_header("idempotency-key", "{facts[0]}")
    .post(chur.reconciliations(), naming(facts))
}

test "whatever fails, a conflict ends just if that's listed, and a retry isn't listed again" {
  set_time_limit(5m)
  with_directory(chur => {
    dispute(chur)
    pairs: List<List<Int>> = [[1, 2], [2, 3]]
    replies = simulate(() => tasks.map(pairs, pair => reconcile_with_key(chur, pair)))

    shown = anonymous().get(chur.section())
    for at, pair in pairs {
      is_listed = listed(chur).any(item => item.facts == pair)
      conflicts = json.decode<List<Int>>(shown.json_at("facts.{pair[1] - 1}.conflicts_with"))
      expect conflicts.has(pair[0]) == not is_listed
      if replies[at].end is :status(204) { expect is_listed }
    }

    for pair in pairs { expect reconcile_with_key(chur, pair).status() == 204 }
    expect listed(chur).map(item => item.facts).sorted() == pairs
  })
}
