import tasks
import server/saved_state
import server/scenarios { Reply, TestClient, anonymous, day, kill, start, wait }
import ./access { Assignment }
import ./main
import ./scenes { add_pharmacy, assign, fact, id_of, refusal, sign_up, with_directory, with_server }

with scenarios

fn start_with_admin(name: Str) {
  start(["ADMIN_NAME={name}", "ADMIN_PASSWORD={name} password"])
}

test "logging out ends just that session, and for good" {
  with_server(() => {
    (first, second) = (sign_up("anna"), scenes.log_in("anna"))
    expect first.post("/logout", "").status() == 204
    for _ in 0..2 {
      expect first.get("/me").status() == 401 and second.get("/me").status() == 200
      kill()
      start([])
    }
  })
}

test "a start that names an ordinary member as the admin changes neither her role nor her password" {
  with_server(() => {
    anna = sign_up("anna")
    start(["ADMIN_NAME=anna", "ADMIN_PASSWORD=another password"])
    expect anna.get("/me").json_at("is_admin") == "false"
    expect anonymous().post("/login", "name=anna&password=another+password", :form).status() == 401
  })
}

test "the only admin can't leave, and keeps their account, session and assignment" {
  with_server(() => {
    (chief, ann) = (scenes.log_in("chief"), sign_up("ann"))
    assign(chief, chief, Assignment { writes: [:it] })
    before = chief.get("/me").body

    refused = chief.delete("/me")
    expect refusal(refused) == "last_admin"
    _ = add_pharmacy(chief, "Steinbock")
    wait(1m)  // An assignment would be removed in the background.
    kill()
    start([])
    expect chief.get("/me").body == before

    start_with_admin("deputy")
    expect chief.delete("/me").status() == 204
    expect chief.get("/me").status() == 401
    last = scenes.log_in("deputy").delete("/me")
    expect refusal(last) == "last_admin"
    expect ann.delete("/me").status() == 204
  })
}

// Returns the first admin, and these others.
fn add_admins(names: [Str]) -> List<TestClient> {
  var admins: List<TestClient> = [scenes.log_in("chief")]
  for name in names {
    start_with_admin(name)
    admins.push(scenes.log_in(name))
  }

  admins
}

fn is_member(caller: TestClient) -> Bool { caller.get("/me").status() == 200 }

// In each round, some of three admins and two ordinary members try to leave at once.
type Rounds = List<[Bool; 5]> where it.size <= 3

test "whoever leaves, together or in turn, all get to go but the last admin" (rounds: Rounds) {
  set_time_limit(5m)
  with_server(() => {
    admins = add_admins(["deputy", "third"])
    everyone = admins + [sign_up("ann"), sign_up("tina")]
    for tries in rounds + [[true; 5]] {
      present = [0, 1, 2, 3, 4].filter(at => is_member(everyone[at]))
      leavers = present.filter(at => tries[at])
      replies = simulate(only: [], () => tasks.map(leavers, at => everyone[at].delete("/me")))

      for turn, at in leavers {
        if is_member(everyone[at]) {
          expect at < admins.size
          expect refusal(replies[turn]) == "last_admin"
        } else {
          expect replies[turn].status() == 204
        }
      }

      staying = present.count(at => at < admins.size and not tries[at])
      expect admins.count(is_member) == max(staying, 1)
    }
  })
}

test "whatever fails while the last two admins leave, one stays" {
  set_time_limit(5m)
  with_server(() => {
    admins = add_admins(["deputy"])
    _ = simulate(() => tasks.map(admins, admin => admin.delete("/me")))
    expect admins.any(is_member)

    for admin in admins { _ = admin.delete("/me") }
    expect admins.count(is_member) == 1
  })
}

fn remove(caller: TestClient, id: Str) -> Reply { caller.delete("/members/{id}") }

fn is_outranked(reply: Reply) -> Bool {
  reply.status() == 403 and reply.text_at("error") == "outranked"
}

test "a later admin shuts an earlier one out for good, and their edits stay" {
  with_directory(chur => {
    chief = id_of(chur.admin)
    expect chur.admin.post(chur.edits(), fact("de", 0, "Rampe")).status() == 201
    start_with_admin("second")
    second = scenes.log_in("second")
    for caller in [chur.admin, second] { expect is_outranked(remove(caller, id_of(second))) }

    expect remove(second, chief).status() == 204
    for _ in 0..2 {
      expect chur.admin.get("/me").status() == 401
      expect chur.admin.post(chur.edits(), fact("de", 1, "Fermé")).status() == 401
      expect anonymous().post("/login", "name=chief&password=chief+password", :form).status() == 401
      kill()
      start_with_admin("chief")
    }

    expect second.get(chur.edits()).text_at("items.0.author") == chief
    last = second.delete("/me")
    expect refusal(last) == "last_admin"
  })
}

// A real password hash doesn't match in a scene, so this adds the admins "chief" and "deputy" by
// the call that every earlier release made, and then runs the server.
fn main_with_earlier_admins() -> u8 {
  {
    with saved_state.Store = database.open() {
      members.add_admin_from_env("A", "A_KEY", database)
      members.add_admin_from_env("B", "B_KEY", database)
    }

    main.main()
  } catch _ {
    1
  }
}

fn with_earlier_admins(scene: fn()) {
  settings: List<Str> = ["A=chief", "A_KEY=chief password", "B=deputy", "B_KEY=deputy password"]
  scenarios.run(main_with_earlier_admins, settings: settings, scene)
}

test "an earlier release's admins rank equally, above members and below a new admin" {
  with_earlier_admins(() => {
    (chief, deputy) = (scenes.log_in("chief"), scenes.log_in("deputy"))
    expect is_outranked(remove(chief, id_of(deputy))) and is_outranked(remove(deputy, id_of(chief)))

    (ann, tina) = (id_of(sign_up("ann")), sign_up("tina"))
    expect remove(chief, ann).status() == 204
    expect remove(chief, ann).status() == 404
    expect remove(tina, ann).status() == 403 and not is_outranked(remove(tina, ann))
    expect remove(anonymous(), ann).status() == 401

    start_with_admin("third")
    third = scenes.log_in("third")
    for admin in [chief, deputy] { expect remove(third, id_of(admin)).status() == 204 }
  })
}

test "a removal needs no password, ends every session, and leaves nothing to the name's next owner" {
  with_directory(chur => {
    (ann, spare) = (id_of(chur.staff), scenes.log_in("ann"))
    with_key = chur.staff.with_header("idempotency-key", "news")
    expect with_key.post(chur.edits(), fact("de", 0, "Rampe")).status() == 201

    wait(day)
    expect remove(chur.admin, ann).status() == 204
    expect with_key.post(chur.edits(), fact("de", 0, "Rampe")).status() == 401
    expect not is_member(spare) and not chur.admin.get("/members").contains(ann)
    expect sign_up("ann").post(chur.edits(), fact("de", 1, "Lift")).status() == 403
  })
}

// An ordinary member's rank is 0.
data Person { client: TestClient, id: Text, rank: Int, is_gone: Bool = false }

fn person(take client: TestClient, rank: Int) -> Person {
  Person { id: id_of(client), client, rank }
}

// Adds an admin by a start, above all who have ever been there.
fn appoint(edit people: List<Person>) {
  name = "admin{people.size}"
  start_with_admin(name)
  people.push(person(scenes.log_in(name), people.size))
}

// Returns two ordinary members, the earlier release's two admins, and a later admin.
fn add_people() -> List<Person> {
  var people = ["ann", "tina"].map(name => person(sign_up(name), 0))
    + ["chief", "deputy"].map(name => person(scenes.log_in(name), 1))
  appoint(edit people)
  people
}

// A pick counts round all who have ever been there, from the latest.
type Pick = Int where 0 <= it < 8
type Exit = leave(Pick) | remove(Pick, whom: Pick)

// Returns the places of the caller, and of the one who's to go.
fn Exit.parties(self, people: [Person]) -> (Int, Int) {
  (caller, target) = match self {
    :leave(caller) => (caller, caller)
    :remove(caller, whom) => (caller, whom)
  }

  (people.size - 1 - caller % people.size, people.size - 1 - target % people.size)
}

fn Exit.send(self, people: [Person]) -> Reply {
  (caller, target) = @parties(people)
  if self is :leave(_) { return people[caller].client.delete("/me") }
  remove(people[caller].client, people[target].id)
}

fn Exit.expected_status(self, people: [Person]) -> Int {
  (from, to) = @parties(people)
  (caller, target) = (people[from], people[to])
  if caller.is_gone { return 401 }
  if self is :leave(_) {
    admins = people.count(other => other.rank > 0 and not other.is_gone)
    return if caller.rank > 0 and admins == 1 { 409 } else { 204 }
  }

  if caller.rank == 0 { return 403 }
  if target.is_gone { return 404 }
  if caller.rank > target.rank { 204 } else { 403 }
}

type Turn = appoint | exit(Exit)
type Turns = List<Turn> where it.size <= 12

test "however admins come and go, each removes just those below them, who then have no access" (
  turns: Turns,
) {
  set_time_limit(5m)
  with_earlier_admins(() => {
    var people = add_people()
    for turn in turns {
      :exit(exit) = turn else {
        appoint(edit people)
        continue
      }

      (caller, target) = exit.parties(people)
      (expected, reply) = (exit.expected_status(people), exit.send(people))
      expect reply.status() == expected
      expect is_outranked(reply) == (expected == 403 and people[caller].rank > 0)
      if expected == 204 { people[target].is_gone = true }
    }

    for someone in people {
      expect someone.client.get("/me").status() == if someone.is_gone { 401 } else { 200 }
    }
  })
}

type Exits = List<Exit> where it.size <= 6

test "whoever leaves or removes others at once, an admin stays, and each who goes is answered for" (
  exits: Exits,
) {
  set_time_limit(5m)
  with_earlier_admins(() => {
    people = add_people()
    replies = simulate(only: [], () => tasks.map(exits, exit => exit.send(people)))

    var gone = List<Int>()
    for at, exit in exits {
      if replies[at].status() != 204 { continue }
      (caller, target) = exit.parties(people)
      expect exit is :leave(_) or people[caller].rank > people[target].rank
      expect not gone.has(target)
      gone.push(target)
    }

    for at, someone in people { expect is_member(someone.client) == not gone.has(at) }
    expect people.any(someone => someone.rank > 0 and is_member(someone.client))
  })
}

test "an admin who both leaves and removes the only other gets to do just one" {
  with_server(() => {
    admins = add_admins(["second"])
    paths: List<Text> = ["/me", "/members/{id_of(admins[0])}"]
    replies = simulate(only: [], () => tasks.map(paths, path => admins[1].delete(path)))

    has_left = replies[0].status() == 204
    expect (replies[1].status() == 204) != has_left
    expect admins.map(is_member) == [has_left, not has_left]
  })
}

test "whatever fails while an admin both leaves and removes the only other, one stays" {
  set_time_limit(5m)
  with_server(() => {
    admins = add_admins(["second"])
    paths: List<Text> = ["/me", "/members/{id_of(admins[0])}"]
    replies = simulate(() => tasks.map(paths, path => admins[1].delete(path)))
    expect admins.any(is_member)
    if replies[1].end is :status(204) { expect not is_member(admins[0]) }
  })
}

test "nothing that an admin has under way is saved after their removal" {
  with_directory(chur => {
    start_with_admin("second")
    (second, chief) = (scenes.log_in("second"), id_of(chur.admin))
    entry = "/pharmacies/{chur.pharmacy}/versions/de"
    seen = simulate(only: [], () => tasks.map([0, 1, 2, 3], at => {
      if at > 0 {
        return chur.admin.post(chur.edits("s{at}"), fact("de", 0, "Fermé"))
      }

      expect remove(second, chief).status() == 204
      anonymous().get(entry)
    }))

    expect anonymous().get(entry).body == seen[0].body
    expect seen[0].int_at("sections.size") == seen.count(reply => reply.status() == 201)
  })
}
