// Steps that the tests of the routes share.
import json
import server/scenarios { Reply, TestClient, anonymous, as_user }

pub const server_settings: List<Text> = ["ADMIN_NAME=chief", "ADMIN_PASSWORD=chief password"]

pub fn sign_up(name: Str) -> TestClient { enter("/join", name) }

pub fn log_in(name: Str) -> TestClient { enter("/login", name) }

fn enter(path: Str, name: Str) -> TestClient {
  as_user(name).with_login(anonymous().post(path, "name={name}&password={name}+password", :form))
}

// Returns the new pharmacy's id.
pub fn add_pharmacy(admin: TestClient, name: Str) -> Text {
  form = json.object().put("name", name).put("address", "Poststrasse 1, 7000 Chur").finish()
  admin.post("/pharmacies", form).text_at("id")
}

pub fn assign(admin: TestClient, member: TestClient, assignment: Str) -> Reply {
  admin.put("/members/{member.get("/me").text_at("id")}/assignment", assignment)
}
