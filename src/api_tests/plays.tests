// Recording and removing plays.
import server/scenarios { anonymous }
import ../main { manager, with_server }
import ./support/replies { is_conflict, is_refused_at }
import ./support/requests { signed_in }
import ./support/sample_plays { Role, edited, lion, one_after_another, with_change_time }

with main

test "a play reads back as it was recorded, until it's removed" {
  with_server(() => {
    (added, ada) = (manager().post("/plays", lion), signed_in("Ada"))
    expect added.status() == 201 and ada.get("/plays/1").body == added.body
    expect added.json_at("roles.3")
      == `{"id":4,"name":"Baroka","languages":["English","Yoruba"],"change_seconds":120}`
    expect added.json_at("scenes.2") == `{"name":"Night","seconds":900,"roles":["Sidi","Baroka"]}`
    expect ada.get("/plays").json_at("items") == `[{"id":1,"title":"The Lion and the Jewel"}]`

    expect manager().delete("/plays/1").status() == 204
    expect ada.get("/plays/1").status() == 404 and manager().delete("/plays/1").status() == 404
  })
}

test "a play with a slip in it is refused, and says where" {
  with_server(() => {
    expect is_refused_at(
      "scenes[2].roles[0]",
      manager().post("/plays", lion.replace("baroka", "Bale")),
    )
    expect is_refused_at(
      "roles[2].change_seconds",
      manager().post("/plays", lion.replace(":30", ":-1")),
    )
    expect manager().get("/plays").int_at("items.size") == 0

    expect manager().post("/plays", lion).status() == 201
    expect is_conflict("title_taken", manager().post("/plays", lion.replace("Lion", "LION")))
  })
}

fn with_role_count(count: Size) -> Text {
  one_after_another("Parade", List.filled_by(count, n => "Role {n}"))
}

test "a play that's past a limit is refused, and says where" {
  with_server(() => {
    languages = List.filled_by(11, n => "Language {n}")
    for (field, past_limit) in [
      ("roles", edited(lion, play => play.roles.clear())),
      ("roles", edited(with_role_count(101), play => play.scenes.truncate(100))),
      ("scenes", edited(lion, play => play.scenes.grow_to(101, play.scenes[0]))),
      ("roles[0].languages", edited(lion, play => play.roles[0].languages = languages)),
      ("scenes[0].seconds", edited(lion, play => play.scenes[0].seconds = 86_401)),
      ("roles[0].change_seconds", with_change_time(lion, "Sidi", 86_401)),
    ] {
      expect is_refused_at(field, manager().post("/plays", past_limit))
    }

    expect manager().get("/plays").int_at("items.size") == 0
    expect manager().post("/plays", with_role_count(100)).status() == 201
  })
}

test "only a stage manager changes the plays" {
  with_server(() => {
    _ = manager().post("/plays", lion)
    for client in [signed_in("Ada"), signed_in("Dayo", "director")] {
      expect client.post("/plays", lion).status() == 403
      expect client.put("/plays/1", lion).status() == 403
      expect client.delete("/plays/1").status() == 403
    }

    expect anonymous().get("/plays/1").status() == 401
  })
}
