import tasks
import server/scenarios { TestClient, kill, start, wait }
import ./scenes { add_pharmacy, assign, sign_up, with_server }

with scenarios

fn start_with_admin(name: Str) {
  start(["ADMIN_NAME={name}", "ADMIN_PASSWORD={name} password"])
}

test "the only admin can't leave, and keeps their account, session and assignment" {
  with_server(() => {
    (chief, ann) = (scenes.log_in("chief"), sign_up("ann"))
    expect assign(chief, chief, `{"writes":["it"]}`).status() == 200
    before = chief.get("/me").body

    refused = chief.delete("/me")
    expect refused.status() == 409 and refused.text_at("error") == "last_admin"
    _ = add_pharmacy(chief, "Steinbock")
    wait(1m)  // An assignment would be removed in the background.
    kill()
    start([])
    expect chief.get("/me").body == before

    start_with_admin("deputy")
    expect chief.delete("/me").status() == 204
    expect chief.get("/me").status() == 401
    last = scenes.log_in("deputy").delete("/me")
    expect last.status() == 409 and last.text_at("error") == "last_admin"
    expect ann.delete("/me").status() == 204
  })
}

// Returns the first admin, and these others.
fn add_admins(names: [Str]) -> List<TestClient> {
  var admins: List<TestClient> = [scenes.log_in("chief")]
  for name in names {
    start_with_admin(name)
    admins.push(scenes.log_in(name))
  }

  admins
}

fn is_member(caller: TestClient) -> Bool { caller.get("/me").status() == 200 }

// In each round, some of three admins and two ordinary members try to leave at once.
type Rounds = List<[Bool; 5]> where it.size <= 3

test "whoever leaves, together or in turn, all get to go but the last admin" (rounds: Rounds) {
  set_time_limit(5m)
  with_server(() => {
    admins = add_admins(["deputy", "third"])
    everyone = admins + [sign_up("ann"), sign_up("tina")]
    for tries in rounds + [[true; 5]] {
      present = [0, 1, 2, 3, 4].filter(at => is_member(everyone[at]))
      leavers = present.filter(at => tries[at])
      replies = simulate(only: [], () => tasks.map(leavers, at => everyone[at].delete("/me")))

      for turn, at in leavers {
        if is_member(everyone[at]) {
          expect at < admins.size
          expect replies[turn].status() == 409 and replies[turn].text_at("error") == "last_admin"
        } else {
          expect replies[turn].status() == 204
        }
      }

      staying = present.count(at => at < admins.size and not tries[at])
      expect admins.count(is_member) == max(staying, 1)
    }
  })
}

test "whatever fails while the last two admins leave, one stays" {
  set_time_limit(5m)
  with_server(() => {
    admins = add_admins(["deputy"])
    _ = simulate(() => tasks.map(admins, admin => admin.delete("/me")))
    expect admins.any(is_member)

    for admin in admins { _ = admin.delete("/me") }
    expect admins.count(is_member) == 1
  })
}
