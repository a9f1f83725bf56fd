import tasks
import server/saved_state
import server/scenarios { Reply, TestClient, anonymous, day, kill, start, wait }
import ./main
import ./scenes { add_pharmacy, assign, fact, sign_up, with_directory, with_server }

with scenarios

fn start_with_admin(name: Str) {
  start(["ADMIN_NAME={name}", "ADMIN_PASSWORD={name} password"])
}

test "the only admin can't leave, and keeps their account, session and assignment" {
  with_server(() => {
    (chief, ann) = (scenes.log_in("chief"), sign_up("ann"))
    expect assign(chief, chief, `{"writes":["it"]}`).status() == 200
    before = chief.get("/me").body

    refused = chief.delete("/me")
    expect refused.status() == 409 and refused.text_at("error") == "last_admin"
    _ = add_pharmacy(chief, "Steinbock")
    wait(1m)  // An assignment would be removed in the background.
    kill()
    start([])
    expect chief.get("/me").body == before

    start_with_admin("deputy")
    expect chief.delete("/me").status() == 204
    expect chief.get("/me").status() == 401
    last = scenes.log_in("deputy").delete("/me")
    expect last.status() == 409 and last.text_at("error") == "last_admin"
    expect ann.delete("/me").status() == 204
  })
}

// Returns the first admin, and these others.
fn add_admins(names: [Str]) -> List<TestClient> {
  var admins: List<TestClient> = [scenes.log_in("chief")]
  for name in names {
    start_with_admin(name)
    admins.push(scenes.log_in(name))
  }

  admins
}

fn is_member(caller: TestClient) -> Bool { caller.get("/me").status() == 200 }

// In each round, some of three admins and two ordinary members try to leave at once.
type Rounds = List<[Bool; 5]> where it.size <= 3

test "whoever leaves, together or in turn, all get to go but the last admin" (rounds: Rounds) {
  set_time_limit(5m)
  with_server(() => {
    admins = add_admins(["deputy", "third"])
    everyone = admins + [sign_up("ann"), sign_up("tina")]
    for tries in rounds + [[true; 5]] {
      present = [0, 1, 2, 3, 4].filter(at => is_member(everyone[at]))
      leavers = present.filter(at => tries[at])
      replies = simulate(only: [], () => tasks.map(leavers, at => everyone[at].delete("/me")))

      for turn, at in leavers {
        if is_member(everyone[at]) {
          expect at < admins.size
          expect replies[turn].status() == 409 and replies[turn].text_at("error") == "last_admin"
        } else {
          expect replies[turn].status() == 204
        }
      }

      staying = present.count(at => at < admins.size and not tries[at])
      expect admins.count(is_member) == max(staying, 1)
    }
  })
}

test "whatever fails while the last two admins leave, one stays" {
  set_time_limit(5m)
  with_server(() => {
    admins = add_admins(["deputy"])
    _ = simulate(() => tasks.map(admins, admin => admin.delete("/me")))
    expect admins.any(is_member)

    for admin in admins { _ = admin.delete("/me") }
    expect admins.count(is_member) == 1
  })
}

fn id_of(member: TestClient) -> Text { member.get("/me").text_at("id") }

fn remove(caller: TestClient, id: Str) -> Reply { caller.delete("/members/{id}") }

fn is_outranked(reply: Reply) -> Bool {
  reply.status() == 403 and reply.text_at("error") == "outranked"
}

test "a later admin shuts an earlier one out for good, and their edits stay" {
  with_directory(chur => {
    chief = id_of(chur.admin)
    expect chur.admin.post(chur.edits(), fact("de", 0, "Rampe")).status() == 201
    start_with_admin("second")
    second = scenes.log_in("second")
    for caller in [chur.admin, second] { expect is_outranked(remove(caller, id_of(second))) }

    expect remove(second, chief).status() == 204
    for _ in 0..2 {
      expect chur.admin.get("/me").status() == 401
      expect chur.admin.post(chur.edits(), fact("de", 1, "Fermé")).status() == 401
      expect anonymous().post("/login", "name=chief&password=chief+password", :form).status() == 401
      kill()
      start_with_admin("chief")
    }

    expect second.get(chur.edits()).text_at("items.0.author") == chief
    last = second.delete("/me")
    expect last.status() == 409 and last.text_at("error") == "last_admin"
  })
}

// A real password hash doesn't match in a scene, so this adds the admins "chief" and "deputy" by
// the call that every earlier release made, and then runs the server.
fn main_with_earlier_admins() -> u8 {
  {
    with saved_state.Store = database.open() {
      members.add_admin_from_env("A", "A_KEY", database)
      members.add_admin_from_env("B", "B_KEY", database)
    }

    main.main()
  } catch _ {
    1
  }
}

fn with_earlier_admins(scene: fn()) {
  settings: List<Str> = ["A=chief", "A_KEY=chief password", "B=deputy", "B_KEY=deputy password"]
  scenarios.run(main_with_earlier_admins, settings: settings, scene)
}

test "an earlier release's admins rank equally, above members and below a new admin" {
  with_earlier_admins(() => {
    (chief, deputy) = (scenes.log_in("chief"), scenes.log_in("deputy"))
    expect is_outranked(remove(chief, id_of(deputy))) and is_outranked(remove(deputy, id_of(chief)))

    (ann, tina) = (id_of(sign_up("ann")), sign_up("tina"))
    expect remove(chief, ann).status() == 204
    expect remove(chief, ann).status() == 404
    expect remove(tina, ann).status() == 403 and not is_outranked(remove(tina, ann))
    expect remove(anonymous(), ann).status() == 401

    start_with_admin("third")
    third = scenes.log_in("third")
    for admin in [chief, deputy] { expect remove(third, id_of(admin)).status() == 204 }
  })
}

test "a removal needs no password, ends every session, and leaves nothing to the name's next owner" {
  with_directory(chur => {
    (ann, spare) = (id_of(chur.staff), scenes.log_in("ann"))
    with_key = chur.staff.with_header("idempotency-key", "news")
    expect with_key.post(chur.edits(), fact("de", 0, "Rampe")).status() == 201

    wait(day)
    expect remove(chur.admin, ann).status() == 204
    expect with_key.post(chur.edits(), fact("de", 0, "Rampe")).status() == 401
    expect not is_member(spare) and not chur.admin.get("/members").contains(ann)
    expect sign_up("ann").post(chur.edits(), fact("de", 1, "Lift")).status() == 403
  })
}
