// Editing a play, without losing what actors have reported of it.
import tasks
import server/scenarios { Reply }
import ../main { manager, restart, with_server }
import ./support/replies { is_conflict, is_refused_at, parts_of }
import ./support/requests { reports, signed_in, with_ada_in_solos }
import ./support/sample_plays { at_version, edited, lion, solos, without_roles }

with main

test "an edit keeps the parts that actors know, and a role with its id can be renamed" {
  with_server(() => {
    added = manager().post("/plays", lion)
    ada = signed_in("Ada")
    reports(ada, [4], [])
    again = manager().put("/plays/1", lion).body
    expect again == at_version(added.body, 2)

    edited = again.replace("Baroka", "The Bale").replace("900", "800").replace("Lion", "Cat")
    expect manager().put("/plays/1", edited).body == at_version(edited, 3)
    expect ada.get("/me/parts").text_at("items.0.role") == "The Bale"
  })
}

test "an edit can't take another play's title or roles" {
  with_server(() => {
    first = manager().post("/plays", lion)
    _ = manager().post("/plays", lion.replace("Lion", "Cat"))
    expect is_conflict("title_taken", manager().put("/plays/2", lion))
    expect is_refused_at("id", manager().put("/plays/2", first.body))
    without_id = first.body.replace(`{"id":1,"version"`, `{"version"`)
    expect is_refused_at("roles[0].id", manager().put("/plays/2", without_id))
    expect manager().put("/plays/3", lion).status() == 404
  })
}

test "whatever fails during an edit, the play is whole and its parts are kept" {
  set_time_limit(5m)
  with_server(() => {
    before = manager().post("/plays", lion).body
    reports(manager(), [4], [])
    after = before.replace("120", "300")
    reply = simulate(() => manager().put("/plays/1", after))

    saved = manager().get("/plays/1").body
    expect saved == at_version(after, 2) or (saved == before and reply.end is not :status(200))
    expect saved == before or reply.end is not :status(400..=499)
    expect manager().get("/me/parts").int_at("items.size") == 1
  })
}

// ## Cutting a role that someone knows

test "a role that an actor knows is only cut with consent" {
  with_server(() => {
    added = manager().post("/plays", lion)
    ada = signed_in("Ada")
    reports(ada, [1, 3], [])
    renamed = lion.replace("Drummer", "Dancer")
    expect is_conflict("role_is_known", manager().put("/plays/1", renamed))
    expect manager().get("/plays/1").body == added.body

    expect manager().put("/plays/1?forget_parts=3", renamed).int_at("roles.2.id") == 5
    expect ada.get("/me/parts").int_at("items.size") == 1
  })
}

test "the warning names a known role that's lost by a slip, beside the one that's meant to be cut" {
  with_server(() => {
    _ = manager().post("/plays", lion)
    reports(signed_in("Ada"), [2, 3], [])
    warning =
      manager().put("/plays/1", lion.replace("Drummer", "Dancer").replace("Lakunle", "Lakunlé"))
    expect is_conflict("role_is_known", warning)
    expect warning.text_at("error").contains("=2,3 ")
  })
}

test "if a part is reported just as its role is cut, one of them is refused" {
  with_server(() => {
    _ = manager().post("/plays", lion)
    ada = signed_in("Ada")
    path = each("/plays/1", "/plays/1?forget_parts=2")
    statuses = simulate(only: [], () => tasks.map_index(2, i => {
      if i == 0 { return ada.put("/me/parts/3", "").status() }
      manager().put(path, lion.replace("Drummer", "Dancer")).status()
    }))

    expect statuses == [204, 409] or statuses == [404, 200]
    expect ada.get("/me/parts").int_at("items.size") == if statuses[0] == 204 { 1 } else { 0 }
  })
}

// The query that a warning says to add, as in "?forget_parts=3".
fn advice(warning: Reply) -> Text {
  expect is_conflict("role_is_known", warning)
  message = warning.text_at("error")
  message.words().first_where(word => word.starts_with("?")) else panic("it has no advice")
}

test "agreeing to a warning doesn't erase a part that was reported after it" {
  with_ada_in_solos([1, 2, 3], ada => {
    shorter = without_roles(manager().get("/plays/1").body, ["Guard", "Crier"])
    agreed = advice(manager().put("/plays/1", shorter))
    reports(ada, [4], [])

    again = manager().put("/plays/1{agreed}", shorter)
    expect parts_of(ada) == ["Drummer", "King", "Guard", "Crier"]
    expect is_conflict("role_is_known", again)
  })
}

test "a known role is only cut if it's listed, and listing one that isn't cut does nothing" {
  with_ada_in_solos([1, 2, 3], ada => {
    for _ in 0..3 { _ = manager().put("/plays/1", solos) }
    whole = manager().get("/plays/1").body
    shorter = at_version(without_roles(whole, ["Guard", "Crier"]), 4)
    expect advice(manager().put("/plays/1", shorter)) == "?forget_parts=3"
    expect manager().put("/plays/1?forget_parts=true", shorter).status() == 400
    for path in ["/plays/1", "/plays/1?forget_parts=3", "/plays/1?forget_parts=3,4"] {
      expect is_conflict("play_changed", manager().put(path, at_version(shorter, 3)))
    }

    reports(ada, [4], [])
    for listed in ["3", "4", "1,2", "34"] {
      expect advice(manager().put("/plays/1?forget_parts={listed}", shorter)) == "?forget_parts=3,4"
    }

    expect parts_of(ada).size == 4 and manager().get("/plays/1").body == whole

    cut = manager().put("/plays/1?forget_parts=4,3,3,2", shorter)
    expect cut.status() == 200 and cut.body == at_version(shorter, 5)
    expect parts_of(ada) == ["Drummer", "King"]

    late = manager().put("/plays/1", whole)
    expect is_conflict("play_changed", late)
    restart()
    expect manager().get("/plays/1").body == cut.body
  })
}

test "forget_parts takes one or more ids between commas, and nothing else" {
  with_ada_in_solos([3], ada => {
    whole = manager().get("/plays/1").body
    shorter = without_roles(whole, ["Guard", "Crier"])
    for bad in [
      "true", "false", "", ",", "3,", ",3", "3,,4", "3,%204", "3,King", "3;4", "3,-4", "%2B3",
      "3,0", "3.0", "3,99999999999999999999", "3&forget_parts=4",
    ] {
      refused = manager().put("/plays/1?forget_parts={bad}", shorter)
      expect is_refused_at("forget_parts", refused)
    }

    expect manager().put("/plays/1?forget_parts", shorter).status() == 400
    expect parts_of(ada) == ["Guard"] and manager().get("/plays/1").body == whole

    // A client may escape the comma, and there's no role 99.
    expect manager().put("/plays/1?forget_parts=99%2C3", shorter).status() == 200
  })
}
