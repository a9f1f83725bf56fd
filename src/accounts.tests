import server/scenarios { kill, start, wait }
import ./scenes { add_pharmacy, assign, sign_up, with_server }

with scenarios

fn start_with_admin(name: Str) {
  start(["ADMIN_NAME={name}", "ADMIN_PASSWORD={name} password"])
}

test "the only admin can't leave, and keeps their account, session and assignment" {
  with_server(() => {
    (chief, ann) = (scenes.log_in("chief"), sign_up("ann"))
    expect assign(chief, chief, `{"writes":["it"]}`).status() == 200
    before = chief.get("/me").body

    refused = chief.delete("/me")
    expect refused.status() == 409 and refused.text_at("error") == "last_admin"
    _ = add_pharmacy(chief, "Steinbock")
    wait(1m)  // An assignment would be removed in the background.
    kill()
    start([])
    expect chief.get("/me").body == before

    start_with_admin("deputy")
    expect chief.delete("/me").status() == 204
    expect chief.get("/me").status() == 401
    last = scenes.log_in("deputy").delete("/me")
    expect last.status() == 409 and last.text_at("error") == "last_admin"
    expect ann.delete("/me").status() == 204
  })
}
