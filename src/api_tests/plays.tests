// Recording and removing plays.
import server/scenarios { anonymous }
import ../main { manager, with_server }
import ./support/replies { is_conflict, is_refused_at }
import ./support/requests { signed_in }
import ./support/sample_plays { lion }

with main

test "a play reads back as it was recorded, until it's removed" {
  with_server(() => {
    (added, ada) = (manager().post("/plays", lion), signed_in("Ada"))
    expect added.status() == 201 and ada.get("/plays/1").body == added.body
    expect added.json_at("roles.3")
      == `{"id":4,"name":"Baroka","languages":["English","Yoruba"],"change_seconds":120}`
    expect added.json_at("scenes.2") == `{"name":"Night","seconds":900,"roles":["Sidi","Baroka"]}`
    expect ada.get("/plays").json_at("items") == `[{"id":1,"title":"The Lion and the Jewel"}]`

    expect manager().delete("/plays/1").status() == 204
    expect ada.get("/plays/1").status() == 404 and manager().delete("/plays/1").status() == 404
  })
}

test "a play with a slip in it is refused, and says where" {
  with_server(() => {
    expect is_refused_at(
      "scenes[2].roles[0]",
      manager().post("/plays", lion.replace("baroka", "Bale")),
    )
    expect is_refused_at(
      "roles[2].change_seconds",
      manager().post("/plays", lion.replace(":30", ":-1")),
    )
    expect manager().get("/plays").int_at("items.size") == 0

    expect manager().post("/plays", lion).status() == 201
    expect is_conflict("title_taken", manager().post("/plays", lion.replace("Lion", "LION")))
  })
}

test "only a stage manager changes the plays" {
  with_server(() => {
    _ = manager().post("/plays", lion)
    for client in [signed_in("Ada"), signed_in("Dayo", "director")] {
      expect client.post("/plays", lion).status() == 403
      expect client.put("/plays/1", lion).status() == 403
      expect client.delete("/plays/1").status() == 403
    }

    expect anonymous().get("/plays/1").status() == 401
  })
}
