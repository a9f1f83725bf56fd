// These tests run the real server on a simulated network, disk and clock.
import server/scenarios { anonymous, day, wait }
import ./scenes { add_pharmacy, assign, log_in, sign_up, with_server }

with scenarios

test "an admin lists and renames pharmacies, and anyone pages through them" {
  with_server(() => {
    admin = log_in("chief")
    ids = [add_pharmacy(admin, "Steinbock"), add_pharmacy(admin, "Capricorn")]
    renamed = `{"name":"Apoteca Capricorn","address":"Via Maistra 2, 7500 San Murezzan"}`
    expect admin.put("/pharmacies/{ids[1]}", renamed).status() == 200
    expect admin.put("/pharmacies/unknown", renamed).status() == 404
    expect admin.post("/pharmacies", `{"name":" ","address":"Chur"}`).status() == 400
    expect sign_up("ann").post("/pharmacies", renamed).status() == 403
    expect anonymous().post("/pharmacies", renamed).status() == 401

    first = anonymous().get("/pharmacies?limit=1")
    second = anonymous().get("/pharmacies?limit=1&from={first.text_at("next")}")
    expect first.text_at("items.0.name") == "Steinbock"
    expect second.text_at("items.0.name") == "Apoteca Capricorn"
    expect second.json_at("next") == "null"
  })
}

test "an old session needs the password to delete the account" {
  with_server(() => {
    ann = sign_up("ann")
    wait(day)
    expect ann.delete("/me").status() == 403
    expect ann.call("DELETE", "/me", `{"password":"ann password"}`).status() == 204
  })
}

test "only an admin assigns pharmacies and languages" {
  with_server(() => {
    (admin, ann) = (log_in("chief"), sign_up("ann"))
    translator = `{"reads":["rm","de"],"writes":["it"]}`
    expect assign(ann, ann, translator).status() == 403
    expect ann.get("/members").status() == 403
    expect ann.get("/me").json_at("writes") == "[]"

    expect assign(admin, ann, translator).status() == 200
    expect assign(admin, ann, `{"reads":["en"]}`).status() == 400
    expect assign(admin, ann, `{"writes":["de","de"]}`).status() == 400
    expect assign(admin, ann, `{"pharmacies":["nowhere"]}`).text_at("error") == "unknown_pharmacy"
    expect admin.put("/members/nobody/assignment", translator).status() == 404
    expect ann.get("/me").json_at("reads") == `["rm","de"]`
    expect admin.get("/members").json_at("items.1.writes") == `["it"]`
  })
}
