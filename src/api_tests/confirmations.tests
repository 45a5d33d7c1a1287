// Confirming a cast, and what becomes of it as the troupe and the play change.
import server/scenarios { anonymous }
import server/test_db
import ../main { manager, restart, with_server }
import ./support/drum_troupe {
  enugu, enugu_cast, full_cast, full_pairs, nsukka, nsukka_cast, with_drum_troupe,
}
import ./support/replies {
  changes_in, is_conflict, is_refused_at, pairs, parts_of, problems_in, roles_of, verdict_at,
}
import ./support/requests { add_stop, cast_of, reports, saturday, signed_in, stop_at }
import ./support/sample_plays {
  drum, edited, lion, one_after_another, with_change_time, without_roles,
}

with main

test "a confirmed cast is shown as it is, at its own stop, until it's removed" {
  with_drum_troupe(troupe => {
    unconfirmed = verdict_at(enugu).body
    reply = troupe.director.put(enugu_cast, full_cast())
    expect reply.status() == 200 and reply.body == verdict_at(enugu).body
    expect pairs(reply, "cast") == full_pairs
      and reply.json_at("confirmed") == reply.json_at("cast")
    expect reply.json_at("problems") == "[]" and reply.json_at("changes") == "[]"
    expect reply.json_at("has_fewest_changes") == "true"
    expect manager().get("/plays/1").int_at("version") == 1

    elsewhere = verdict_at(nsukka)
    expect elsewhere.body == unconfirmed and not elsewhere.contains("confirmed")
    expect Set.of(List.filled_by(4, i => elsewhere.int_at("cast.{i}.actor.id"))).size == 2

    for _ in 0..2 { expect troupe.director.delete(enugu_cast).status() == 204 }
    expect verdict_at(enugu).body == unconfirmed
  })
}

test "a cast with a slip or a problem is refused, and changes nothing" {
  with_drum_troupe(troupe => {
    _ = manager().post("/plays", lion)
    saved = manager().put(enugu_cast, full_cast()).body
    for (cast, code) in [
      (cast_of([(2, 2)]), "does_not_know"),
      (cast_of([(2, 4), (3, 4)]), "same_scene"),
      (cast_of([(1, 5), (2, 6)]), "not_traveling"),
    ] {
      refused = troupe.director.put(enugu_cast, cast)
      expect is_conflict(code, refused)
    }

    // Ada doesn't know the King, but a slip comes first.
    for (cast, field) in [
      (cast_of([]), "cast"),
      (cast_of([(2, 3), (2, 3)]), "cast[1].role_id"),
      (cast_of([(2, 2), (2, 4)]), "cast[1].role_id"),
      (cast_of([(2, 2), (5, 3)]), "cast[1].role_id"),
      (cast_of([(2, 2), (1, 99)]), "cast[1].actor_id"),
    ] {
      refused = troupe.director.put(enugu_cast, cast)
      expect is_refused_at(field, refused)
    }

    for path in ["/stops/3/plays/1/cast", "/stops/1/plays/3/cast"] {
      for cast in [full_cast(), cast_of([])] {
        expect troupe.director.put(path, cast).status() == 404
      }

      expect troupe.director.delete(path).status() == 404
    }

    for (client, status) in [(troupe.ada, 403), (anonymous(), 401)] {
      expect client.put(enugu_cast, cast_of([(1, 2)])).status() == status
      expect client.delete(enugu_cast).status() == status
    }

    expect verdict_at(enugu).body == saved
  })
}

test "a cast is accepted even if its open roles can't be filled around it" {
  with_drum_troupe(troupe => {
    _ = troupe.bola.delete("/me/parts/2")
    reply = troupe.director.put(enugu_cast, cast_of([(3, 4)]))
    expect reply.status() == 200 and reply.json_at("problems") == "[]"
    expect pairs(reply, "confirmed") == ["Guard: Chidi"] and pairs(reply, "cast").has("Guard: Ada")

    _ = troupe.chidi.delete("/me/parts/2")
    expect troupe.director.put(enugu_cast, cast_of([(1, 2)])).text_at("status") == "cannot_go_on"
  })
}

test "a member sees their own confirmed roles, by day" {
  with_drum_troupe(troupe => {
    _ = troupe.director.put(enugu_cast, full_cast())
    expect troupe.ada.get("/me/roles").body
      == `{"items":[{"stop_id":1,"place":"Enugu","day":"2027-03-06","play_id":1,"play":"Drum","role_id":4,"role":"Crier"}]}`
    expect roles_of(troupe.ada, "?from=2027-03-07").is_empty()
    expect roles_of(troupe.director).is_empty() and anonymous().get("/me/roles").status() == 401

    _ = troupe.director.put(nsukka_cast, cast_of([(3, 2), (1, 2)]))
    _ = manager().put("/stops/1", stop_at("Enugu", "2027-03-07"))
    all: List<Text> = [
      "2027-03-06 Nsukka: Drummer",
      "2027-03-06 Nsukka: Guard",
      "2027-03-07 Enugu: Crier",
    ]
    expect roles_of(troupe.ada) == all and roles_of(troupe.ada, "?from=2027-03-07") == all[2..]
    next = troupe.ada.get("/me/roles?limit=1").text_at("next")
    expect roles_of(troupe.ada, "?after={next}") == all[1..]
  })
}

test "one day's roles are listed by stop and then by play, and go with their play" {
  with_server(() => {
    for place in ["Enugu", "Nsukka"] { expect add_stop(place, "2020-01-04").status() == 201 }
    _ = manager().post("/plays", one_after_another("Dusk", ["Watcher"]))
    _ = manager().post("/plays", one_after_another("Dawn", ["Singer"]))
    efe = signed_in("Efe", "director")
    reports(efe, [1, 2], ["2020-01-04"])

    // Each play's one role has the same id as the play.
    for (stop, play) in [(2, 2), (2, 1), (1, 2), (1, 1)] {
      reply = efe.put("/stops/{stop}/plays/{play}/cast", cast_of([(play, 2)]))
      expect reply.status() == 200 and problems_in(reply).is_empty()
    }

    expect roles_of(efe) == [
      "2020-01-04 Enugu: Watcher",
      "2020-01-04 Enugu: Singer",
      "2020-01-04 Nsukka: Watcher",
      "2020-01-04 Nsukka: Singer",
    ]

    expect manager().delete("/plays/1").status() == 204
    expect roles_of(efe) == ["2020-01-04 Enugu: Singer", "2020-01-04 Nsukka: Singer"]
    expect parts_of(efe) == ["Singer"]
  })
}

test "a dropout stays in the confirmed cast, and is replaced with the fewest changes" {
  with_drum_troupe(troupe => {
    first = troupe.director.put(enugu_cast, full_cast()).body
    expect troupe.bola.delete("/me/dates/{saturday}").status() == 204
    mended = verdict_at(enugu)
    expect problems_in(mended) == ["not_traveling: Bola, King"]
    expect changes_in(mended) == ["King: Bola to Chidi", "Guard: Chidi to Ada"]
    expect pairs(mended, "cast") == ["Drummer: Dayo", "King: Chidi", "Guard: Ada", "Crier: Ada"]
    expect pairs(mended, "confirmed") == full_pairs
    expect roles_of(troupe.bola) == ["{saturday} Enugu: King"]
    expect roles_of(troupe.ada) == ["{saturday} Enugu: Crier"]

    expect troupe.chidi.delete("/me/dates/{saturday}").status() == 204
    (blocked, unconfirmed) = (verdict_at(enugu), verdict_at(nsukka))
    expect blocked.text_at("status") == "cannot_go_on" and not blocked.contains("changes")
    expect problems_in(blocked) == ["not_traveling: Bola, King", "not_traveling: Chidi, Guard"]
    for field in ["blocked_roles", "rescues", "has_all_rescues"] {
      expect blocked.json_at(field) == unconfirmed.json_at(field)
    }

    for actor in [troupe.bola, troupe.chidi] { reports(actor, [], [saturday]) }
    expect verdict_at(enugu).body == first
  })
}

test "a confirmed cast is judged afresh after each edit, removal and move" {
  with_drum_troupe(troupe => {
    _ = troupe.director.put(enugu_cast, full_cast())
    lead = troupe.director.put(enugu_cast, cast_of([(2, 4)]))
    expect problems_in(lead).is_empty() and roles_of(troupe.ada).is_empty()
    expect changes_in(lead) == ["Drummer: open to Ada", "Guard: open to Ada", "Crier: open to Ada"]
    whole = cast_of([(1, 2), (2, 4), (3, 2), (4, 2)])
    expect troupe.director.put(enugu_cast, whole).status() == 200
    expect roles_of(troupe.ada)
      == ["Drummer", "Guard", "Crier"].map(role => "{saturday} Enugu: {role}")

    expect manager().put("/plays/1", with_change_time(drum, "Crier", 120)).status() == 200
    expect problems_in(verdict_at(enugu)).is_empty()
    expect manager().put("/plays/1", with_change_time(drum, "Crier", 121)).status() == 200
    expect problems_in(verdict_at(enugu)) == ["no_time_to_change: Ada, Guard, Crier"]
    expect changes_in(verdict_at(enugu)) == ["Crier: Ada to Bola"]
    refused = troupe.director.put(enugu_cast, whole)
    expect is_conflict("no_time_to_change", refused)

    expect manager().put("/plays/1?forget_parts=4", without_roles(drum, ["Crier"])).status() == 200
    expect manager().delete("/members/4").status() == 204
    expect pairs(verdict_at(enugu), "confirmed") == ["Drummer: Ada", "Guard: Ada"]
    expect problems_in(verdict_at(enugu)).is_empty()
      and changes_in(verdict_at(enugu)) == ["King: open to Bola"]

    expect manager().put("/stops/1", stop_at("Enugu", "2027-03-13")).status() == 200
    moved = verdict_at(enugu)
    expect moved.text_at("status") == "cannot_go_on"
    expect problems_in(moved) == ["not_traveling: Ada, Drummer", "not_traveling: Ada, Guard"]
    expect roles_of(troupe.ada) == ["2027-03-13 Enugu: Drummer", "2027-03-13 Enugu: Guard"]

    restart()
    expect verdict_at(enugu).body == moved.body
      and roles_of(troupe.ada, "?from=2027-03-13").size == 2
    for _ in 0..2 { expect troupe.director.delete(enugu_cast).status() == 204 }
    expect not verdict_at(enugu).contains("confirmed")
      and not verdict_at(enugu).contains("problems")
    expect roles_of(troupe.ada).is_empty()
  })
}

test "a renamed role keeps its confirmed actor, and one that's added is open" {
  with_drum_troupe(troupe => {
    _ = troupe.director.put(enugu_cast, full_cast())
    edited = manager()
      .get("/plays/1").body
      .replace("King", "Oba")
      .replace(`"id":4,`, "")
      .replace("Crier", "Herald")
    expect manager().put("/plays/1?forget_parts=4", edited).status() == 200
    reports(troupe.ada, [5], [])
    expect pairs(verdict_at(enugu), "confirmed") == ["Drummer: Dayo", "Oba: Bola", "Guard: Chidi"]
    expect changes_in(verdict_at(enugu)) == ["Herald: open to Ada"]
  })
}

test "a confirmed cast goes when its last role, its play or its stop does" {
  with_drum_troupe(troupe => {
    _ = troupe.director.put(enugu_cast, cast_of([(4, 2)]))

    // A role that nobody knows is cut without consent, even if it's confirmed.
    for actor in [troupe.ada, troupe.bola] { expect actor.delete("/me/parts/4").status() == 204 }
    expect problems_in(verdict_at(enugu)) == ["does_not_know: Ada, Crier"]
    (method, path) = each(
      ("PUT", "/plays/1"),
      ("DELETE", "/members/2"),
      ("DELETE", "/plays/1"),
      ("DELETE", "/stops/1"),
    )
    expect manager().call(method, path, without_roles(drum, ["Crier"])).status() < 300
    expect not manager().get("/stops/1/plays/1").contains("confirmed")
    expect test_db.rows("select role_id from confirmed_role").is_empty()
  })
}
