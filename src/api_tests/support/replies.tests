// Reads the server's replies into forms that are short to compare.
import server/scenarios { Reply, TestClient }
import ../../main { manager }

pub fn is_refused_at(field: Str, reply: Reply) -> Bool {
  reply.status() == 400 and reply.text_at("field") == field
}

pub fn is_conflict(code: Str, reply: Reply) -> Bool {
  reply.status() == 409 and reply.text_at("code") == code
}

pub fn parts_of(actor: TestClient) -> List<Text> {
  parts = actor.get("/me/parts")
  List.filled_by(parts.int_at("items.size"), i => parts.text_at("items.{i}.role"))
}

// An actor's confirmed roles, as in "2027-03-06 Enugu: Crier".
pub fn roles_of(actor: TestClient, query: Str = "") -> List<Text> {
  page = actor.get("/me/roles{query}")
  List.filled_by(page.int_at("items.size"), i => {
    (day, place) = (page.text_at("items.{i}.day"), page.text_at("items.{i}.place"))
    "{day} {place}: {page.text_at("items.{i}.role")}"
  })
}

// ## Verdicts

// The first play's verdict at a stop, which both routes have to agree on.
pub fn verdict_at(stop_id: Int) -> Reply {
  shown = manager().get("/stops/{stop_id}/plays/1")
  expect manager().get("/stops/{stop_id}/plays").json_at("items.0") == shown.body
  shown
}

// A list of the reply's roles and actors, as in "Sidi: Ada".
pub fn pairs(reply: Reply, path: Str) -> List<Text> {
  List.filled_by(reply.int_at("{path}.size"), i => {
    "{reply.text_at("{path}.{i}.role.name")}: {reply.text_at("{path}.{i}.actor.name")}"
  })
}

// As in "same_scene: Chidi, King, Guard".
pub fn problems_in(reply: Reply) -> List<Text> {
  List.filled_by(reply.int_at("problems.size"), i => {
    at = "problems.{i}"
    roles =
      List.filled_by(reply.int_at("{at}.roles.size"), j => reply.text_at("{at}.roles.{j}.name"))
    "{reply.text_at("{at}.reason")}: {reply.text_at("{at}.actor.name")}, {roles.join(", ")}"
  })
}

// As in "King: Bola to Chidi", or "King: open to Chidi". They have to be the fewest.
pub fn changes_in(reply: Reply) -> List<Text> {
  expect reply.text_at("status") == "can_go_on" and reply.json_at("has_fewest_changes") == "true"
  List.filled_by(reply.int_at("changes.size"), i => {
    at = "changes.{i}"
    from: Text = if reply.json_at(at).contains(`"from"`) {
      reply.text_at("{at}.from.name")
    } else {
      "open"
    }

    "{reply.text_at("{at}.role.name")}: {from} to {reply.text_at("{at}.to.name")}"
  })
}
