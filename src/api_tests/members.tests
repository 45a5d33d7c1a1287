// Adding and removing members.
import server/scenarios { anonymous }
import ../main { with_server }
import ./support/replies { is_conflict }
import ./support/requests { add_member, signed_in }

with main

test "the stage manager adds members, each with a name of their own" {
  with_server(() => {
    expect add_member("Ada").body == `{"id":2,"name":"Ada","job":"actor"}`
    expect is_conflict("name_taken", add_member("ADA"))
    expect add_member(" ").status() == 400 and add_member("Bayo", "king").status() == 400
    expect anonymous().post("/members", `{"name":"Bayo","job":"actor"}`).status() == 401
  })
}

test "only a stage manager manages members, and nobody manages the admin" {
  with_server(() => {
    (ada, dayo) = (signed_in("Ada"), signed_in("Dayo", "director"))
    expect ada.get("/members").status() == 403
    for client in [ada, dayo] {
      expect client.post("/members", `{"name":"Bayo","job":"actor"}`).status() == 403
      expect client.post("/members/2/token", "").status() == 403
      expect client.delete("/members/2").status() == 403
    }

    sade = signed_in("Sade", "stage_manager")
    expect is_conflict("is_admin", sade.post("/members/1/token", ""))
    expect is_conflict("is_admin", sade.delete("/members/1"))
    expect sade.delete("/members/2").status() == 204
  })
}
