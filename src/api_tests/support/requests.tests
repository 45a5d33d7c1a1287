// The requests that tests use to record a troupe and its tour.
import json
import server/scenarios { Reply, TestClient }
import ../../main { manager, with_server, with_token }
import ./sample_plays { lion, solos }

pub const saturday: Str = "2027-03-06"
pub const next_saturday: Str = "2027-03-13"

pub fn add_member(name: Str, job: Str = "actor") -> Reply {
  manager().post("/members", json.object().text("name", name).text("job", job).finish())
}

// Adds a member, and makes their token.
pub fn signed_in(name: Str, job: Str = "actor") -> TestClient {
  id = add_member(name, job).int_at("id")
  with_token(name, manager().post("/members/{id}/token", "").text_at("token"))
}

// Reports that they know these roles, and can travel on these days.
pub fn reports(client: TestClient, role_ids: [Int], days: [Str]) {
  for id in role_ids { expect client.put("/me/parts/{id}", "").status() == 204 }
  for day in days { expect client.put("/me/dates/{day}", "").status() == 204 }
}

pub fn stop_at(place: Str, day: Str) -> Text {
  json.object().text("place", place).text("day", day).finish()
}

// A stop whose `max_interval_seconds` is any JSON, so that it can be one that should be refused.
pub fn limited(place: Str, day: Str, json_value: Str) -> Text {
  "{stop_at(place, day).trim_suffix("}")},\"max_interval_seconds\":{json_value}}"
}

pub fn add_stop(place: Str, day: Str) -> Reply { manager().post("/stops", stop_at(place, day)) }

// Takes the ids of roles and their actors.
pub fn cast_of(parts: [(Int, Int)]) -> Text {
  items = parts.map(((role, actor)) => "\{\"role_id\":{role},\"actor_id\":{actor}}")
  "\{\"cast\":[{items.join(",")}]}"
}

// The Lion and the Jewel is play 1, and Enugu is stop 1. The troupe has only the admin.
pub fn with_lion_at_enugu(scene: fn()) {
  with_server(() => {
    _ = manager().post("/plays", lion)
    _ = add_stop("Enugu", saturday)
    scene()
  })
}

// Solos is play 1. The scene is given Ada, who knows these roles and is the only traveler to
// stop 1.
pub fn with_ada_in_solos(known: [Int], scene: fn(TestClient)) {
  with_server(() => {
    expect manager().post("/plays", solos).status() == 201
    _ = add_stop("Enugu", saturday)
    ada = signed_in("Ada")
    reports(ada, known, [saturday])
    scene(ada)
  })
}
