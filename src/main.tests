// These tests run the real server beside an empty database, on a simulated network and clock.
import sql { Sql }
import tasks
import server/scenarios { Reply, TestClient, anonymous }
import server/test_db
import ./api_tests/support/drum_troupe {
  DrumTroupe, enugu, enugu_cast, full_cast, full_pairs, nsukka, nsukka_cast, with_drum_troupe,
}
import ./api_tests/support/replies {
  changes_in, is_conflict, is_refused_at, pairs, problems_in, roles_of, verdict_at,
}
import ./api_tests/support/requests {
  add_stop, cast_of, limited, next_saturday, reports, saturday, signed_in, stop_at,
  with_lion_at_enugu,
}
import ./api_tests/support/sample_plays { drum, lion, with_change_time, without_roles }

with main

// ## Stops

test "stops are listed by day, and can be moved or removed" {
  with_server(() => {
    expect add_stop("Kano", "2027-03-13").body == `{"id":1,"place":"Kano","day":"2027-03-13"}`
    _ = add_stop("Enugu", "2027-03-06")
    expect is_conflict("stop_exists", add_stop("KANO", "2027-03-13"))
    expect is_conflict("stop_exists", manager().put("/stops/2", stop_at("Kano", "2027-03-13")))

    ada = signed_in("Ada")
    expect ada.get("/stops").text_at("items.0.place") == "Enugu"
    expect ada.get("/stops?from=2027-03-13").int_at("items.size") == 1
    expect manager().put("/stops/2", stop_at("Enugu", "2027-03-20")).status() == 200
    expect ada.get("/stops").text_at("items.0.place") == "Kano"
    expect manager().delete("/stops/1").status() == 204
    expect manager().put("/stops/1", stop_at("Enugu", "2027-03-20")).status() == 404
    expect ada.get("/stops").int_at("items.size") == 1
  })
}

test "a list has a `next` on every page but its last" {
  with_server(() => {
    for place in ["Kano", "Jos"] { _ = add_stop(place, "2027-03-13") }
    next = manager().get("/stops?limit=1").text_at("next")
    expect manager().get("/stops?limit=1&after={next}").body
      == `{"items":[{"id":2,"place":"Jos","day":"2027-03-13"}]}`
    expect manager().get("/plays").body == `{"items":[]}`
  })
}

test "only a stage manager changes the stops" {
  with_server(() => {
    _ = add_stop("Kano", "2027-03-13")
    for client in [signed_in("Ada"), signed_in("Dayo", "director")] {
      expect client.post("/stops", stop_at("Jos", "2027-03-20")).status() == 403
      expect client.put("/stops/1", stop_at("Jos", "2027-03-20")).status() == 403
      expect client.delete("/stops/1").status() == 403
    }
  })
}

// The only stop, without its id. The list and its page of verdicts have to agree with the reply.
fn only_stop(reply: Reply) -> Text {
  expect reply.status() < 300 and manager().get("/stops").json_at("items.0") == reply.body
  expect manager().get("/stops/1/plays").json_at("stop") == reply.body
  reply.body.replace(`"id":1,`, "")
}

test "a stop's limit on intervals is kept by a move and a restart, and is removed by a null" {
  with_server(() => {
    first = limited("Nsukka", saturday, "300")
    expect only_stop(manager().post("/stops", first)) == first
    for limit in ["86400", "0"] {
      sent = limited("Nsukka", saturday, limit)
      expect only_stop(manager().put("/stops/1", sent)) == sent
    }

    moved = manager().put("/stops/1", stop_at("Nsukka", next_saturday))
    restart()
    expect only_stop(moved) == limited("Nsukka", next_saturday, "0")

    unlimited = stop_at("Nsukka", next_saturday)
    for sent in [limited("Nsukka", next_saturday, "null"), unlimited] {
      expect only_stop(manager().put("/stops/1", sent)) == unlimited
    }

    expect manager().post("/stops", limited("Jos", saturday, "null")).body
      == `{"id":2,"place":"Jos","day":"2027-03-06"}`
  })
}

test "a limit has to be a whole number of seconds up to a day, and a refusal changes nothing" {
  with_server(() => {
    _ = add_stop("Enugu", saturday)
    _ = manager().post("/stops", limited("Nsukka", saturday, "0"))
    saved = manager().get("/stops").body
    for bad in ["-1", "86401", "1.5", `"300"`, `""`, "3e2", "true", "[300]"] {
      sent = limited("Jos", next_saturday, bad)
      for refused in [manager().post("/stops", sent), manager().put("/stops/2", sent)] {
        expect is_refused_at("max_interval_seconds", refused)
      }
    }

    director = signed_in("Efe", "director")
    expect director.put("/stops/2", limited("Nsukka", saturday, "300")).status() == 403
    expect manager().put("/stops/2", limited("Enugu", saturday, "300")).status() == 409
    expect manager().post("/stops", limited("Nsukka", saturday, "300")).status() == 409
    expect manager().get("/stops").body == saved

    whole = manager().put("/stops/2", limited("Nsukka", saturday, "300.0"))
    expect whole.json_at("max_interval_seconds") == "300"
  })
}

test "a move doesn't undo a limit that's set at the same moment" {
  with_server(() => {
    _ = manager().post("/stops", limited("Nsukka", saturday, "300"))
    sent = [stop_at("Nsukka", next_saturday), limited("Nsukka", saturday, "60")]
    statuses =
      simulate(only: [], () => tasks.map_index(2, i => manager().put("/stops/1", sent[i]).status()))
    expect statuses == [200, 200]
    expect manager().get("/stops").int_at("items.0.max_interval_seconds") == 60
  })
}

test "a stop that was saved before there were limits has none" {
  old_rows: Sql = "insert into stop (place, place_key, day) values ('Kano', 'kano', '2027-03-13')"
  with_old_rows(old_rows, migrations_run: 7, () => {
    expect manager().get("/stops").json_at("items")
      == `[{"id":1,"place":"Kano","day":"2027-03-13"}]`
  })
}

// ## Casting

// These are members 2 to 4.
data LionTroupe { ada: TestClient, bayo: TestClient, chidi: TestClient }

// Ada knows Sidi, Bayo knows Lakunle, and Chidi knows the Drummer and Baroka. All three travel to
// stop 1.
fn with_lion_troupe(scene: fn(LionTroupe)) {
  with_lion_at_enugu(() => {
    troupe = LionTroupe {
      ada: signed_in("Ada"),
      bayo: signed_in("Bayo"),
      chidi: signed_in("Chidi"),
    }

    reports(troupe.ada, [1], [saturday])
    reports(troupe.bayo, [2], [saturday])
    reports(troupe.chidi, [3, 4], [saturday])
    scene(troupe)
  })
}

test "the director sees a play cast, with a role doubled when there's just time to change" {
  with_lion_troupe(_ => {
    dayo = signed_in("Dayo", "director")
    lineup = dayo.get("/stops/1/plays")
    expect lineup.int_at("travelers.size") == 3 and lineup.text_at("items.0.status") == "can_go_on"
    expect pairs(lineup, "items.0.cast")
      == ["Sidi: Ada", "Lakunle: Bayo", "Drummer: Chidi", "Baroka: Chidi"]
    expect dayo.get("/stops/1/plays/1").body == lineup.json_at("items.0")
  })
}

test "one second too few blocks the play, and a rescue that's learned gets it on" {
  with_lion_troupe(troupe => {
    _ = manager().put("/plays/1", lion.replace(`"change_seconds":120`, `"change_seconds":121`))
    blocked = manager().get("/stops/1/plays/1")
    expect blocked.text_at("status") == "cannot_go_on" and blocked.int_at("rescues.size") == 0
    expect blocked.json_at("blocked_roles.1")
      == `{"role":{"id":4,"name":"Baroka"},"known_by":[{"id":4,"name":"Chidi"}]}`

    // Dayo has no language on record, so the silent part comes first.
    dayo = signed_in("Dayo")
    reports(dayo, [], [saturday])
    rescued = manager().get("/stops/1/plays/1")
    expect pairs(rescued, "rescues") == ["Drummer: Dayo", "Baroka: Dayo"]
    expect rescued.json_at("rescues.1.new_languages") == `["English","Yoruba"]`
    expect rescued.json_at("has_all_rescues") == "true"

    reports(dayo, [4], [])
    expect pairs(manager().get("/stops/1/plays/1"), "cast").has("Baroka: Dayo")
    expect troupe.ada.get("/stops/1/plays/1").status() == 403
    expect troupe.ada.get("/stops/1/plays").status() == 403
  })
}

// Only Ada and Chidi know the Crier, the Guard and the Drummer, who are all in the last scene.
const shrine: Str = `
  {"title":"Shrine","roles":[
  {"name":"King","languages":[],"change_seconds":0},
  {"name":"Drummer","languages":[],"change_seconds":0},
  {"name":"Queen","languages":[],"change_seconds":0},
  {"name":"Guard","languages":[],"change_seconds":0},
  {"name":"Crier","languages":[],"change_seconds":0},
  {"name":"Priest","languages":[],"change_seconds":0}],"scenes":[
  {"name":"One","seconds":300,"roles":["Priest","Drummer"]},
  {"name":"Two","seconds":300,"roles":["Priest","Queen"]},
  {"name":"Three","seconds":300,"roles":["Priest","Guard"]},
  {"name":"Four","seconds":300,"roles":["King","Queen"]},
  {"name":"Five","seconds":300,"roles":["Drummer","Priest","King"]},
  {"name":"Six","seconds":300,"roles":["Crier","Guard","Drummer"]}]}
  `

test "roles that aren't in the way aren't listed as blocked" {
  with_server(() => {
    _ = manager().post("/plays", shrine)
    _ = add_stop("Enugu", saturday)
    reports(signed_in("Ada"), [2, 3, 4, 5], [saturday])
    reports(signed_in("Bola"), [1, 3, 6], [saturday])
    reports(signed_in("Chidi"), [1, 2, 4, 5, 6], [saturday])
    shown = verdict_at(1)
    expect pairs(shown, "rescues") == ["Guard: Bola", "Crier: Bola"]
    listed = List.filled_by(
      shown.int_at("blocked_roles.size"),
      i => shown.text_at("blocked_roles.{i}.role.name"),
    )
    expect listed == ["Drummer", "Guard", "Crier"]
  })
}

test "a language counts as known from a part in another play" {
  with_lion_troupe(troupe => {
    _ = manager().post("/plays", lion.replace("Lion", "Cat").replace("Yoruba", "YORUBA"))
    _ = troupe.chidi.delete("/me/parts/4")
    expect manager().get("/stops/1/plays/1").int_at("rescues.0.new_languages.size") == 2
    reports(troupe.chidi, [8], [])
    expect manager().get("/stops/1/plays/1").json_at("rescues.0.new_languages") == "[]"
  })
}

test "a language that a role lists twice is only one to learn" {
  with_lion_troupe(_ => {
    twice = lion.replace(`["English","Yoruba"]`, `["Yoruba","YORUBA","Yoruba"]`)
    rushed = twice.replace(`[]`, `["Hausa","Igbo"]`).replace(`_seconds":120`, `_seconds":121`)
    expect manager().put("/plays/1", rushed).status() == 200
    reports(signed_in("Dayo"), [], [saturday])

    rescued = manager().get("/stops/1/plays/1")
    expect pairs(rescued, "rescues") == ["Baroka: Dayo", "Drummer: Dayo"]
    expect rescued.json_at("rescues.0.new_languages") == `["Yoruba"]`
  })
}

test "only those who travel on the stop's own day are cast" {
  with_lion_troupe(troupe => {
    _ = add_stop("Onitsha", "2027-03-07")
    for actor in [troupe.ada, troupe.bayo] { reports(actor, [], ["2027-03-07"]) }
    expect manager().get("/stops/2/plays/1").text_at("status") == "cannot_go_on"
    reports(troupe.chidi, [], ["2027-03-07"])
    expect manager().get("/stops/2/plays/1").text_at("status") == "can_go_on"

    _ = troupe.ada.delete("/me/dates/2027-03-07")
    expect manager().get("/stops/2/plays/1").text_at("status") == "cannot_go_on"
    expect manager().get("/stops/1/plays/1").text_at("status") == "can_go_on"
    _ = manager().delete("/members/3")
    expect manager().get("/stops/1/plays/1").text_at("blocked_roles.0.role.name") == "Lakunle"
    expect manager().get("/stops/3/plays").status() == 404
    expect manager().get("/stops/1/plays/2").status() == 404
  })
}

// Each version can be cast, but a shorter one's scenes can't be with a longer one's costume change.
test "a casting never sees half of an edit" {
  with_lion_troupe(_ => {
    longer = lion.replace("120", "300")
    shorter = lion.replace("120", "30")
    next = each(longer, shorter)
    replies = simulate(only: [], () => tasks.map_index(3, i => {
      if i == 0 { manager().put("/plays/1", next) } else { manager().get("/stops/1/plays/1") }
    }))

    expect replies[0].status() == 200
    expect replies[1..].all(reply => reply.text_at("status") == "can_go_on")
  })
}

// ## Confirmed casts

test "a confirmed cast is shown as it is, at its own stop, until it's removed" {
  with_drum_troupe(troupe => {
    unconfirmed = verdict_at(enugu).body
    reply = troupe.director.put(enugu_cast, full_cast())
    expect reply.status() == 200 and reply.body == verdict_at(enugu).body
    expect pairs(reply, "cast") == full_pairs
      and reply.json_at("confirmed") == reply.json_at("cast")
    expect reply.json_at("problems") == "[]" and reply.json_at("changes") == "[]"
    expect reply.json_at("has_fewest_changes") == "true"
    expect manager().get("/plays/1").int_at("version") == 1

    elsewhere = verdict_at(nsukka)
    expect elsewhere.body == unconfirmed and not elsewhere.contains("confirmed")
    expect Set.of(List.filled_by(4, i => elsewhere.int_at("cast.{i}.actor.id"))).size == 2

    for _ in 0..2 { expect troupe.director.delete(enugu_cast).status() == 204 }
    expect verdict_at(enugu).body == unconfirmed
  })
}

test "a cast with a slip or a problem is refused, and changes nothing" {
  with_drum_troupe(troupe => {
    _ = manager().post("/plays", lion)
    saved = manager().put(enugu_cast, full_cast()).body
    for (cast, code) in [
      (cast_of([(2, 2)]), "does_not_know"),
      (cast_of([(2, 4), (3, 4)]), "same_scene"),
      (cast_of([(1, 5), (2, 6)]), "not_traveling"),
    ] {
      refused = troupe.director.put(enugu_cast, cast)
      expect is_conflict(code, refused)
    }

    // Ada doesn't know the King, but a slip comes first.
    for (cast, field) in [
      (cast_of([]), "cast"),
      (cast_of([(2, 3), (2, 3)]), "cast[1].role_id"),
      (cast_of([(2, 2), (2, 4)]), "cast[1].role_id"),
      (cast_of([(2, 2), (5, 3)]), "cast[1].role_id"),
      (cast_of([(2, 2), (1, 99)]), "cast[1].actor_id"),
    ] {
      refused = troupe.director.put(enugu_cast, cast)
      expect is_refused_at(field, refused)
    }

    for path in ["/stops/3/plays/1/cast", "/stops/1/plays/3/cast"] {
      for cast in [full_cast(), cast_of([])] {
        expect troupe.director.put(path, cast).status() == 404
      }

      expect troupe.director.delete(path).status() == 404
    }

    for (client, status) in [(troupe.ada, 403), (anonymous(), 401)] {
      expect client.put(enugu_cast, cast_of([(1, 2)])).status() == status
      expect client.delete(enugu_cast).status() == status
    }

    expect verdict_at(enugu).body == saved
  })
}

test "a cast is accepted even if its open roles can't be filled around it" {
  with_drum_troupe(troupe => {
    _ = troupe.bola.delete("/me/parts/2")
    reply = troupe.director.put(enugu_cast, cast_of([(3, 4)]))
    expect reply.status() == 200 and reply.json_at("problems") == "[]"
    expect pairs(reply, "confirmed") == ["Guard: Chidi"] and pairs(reply, "cast").has("Guard: Ada")

    _ = troupe.chidi.delete("/me/parts/2")
    expect troupe.director.put(enugu_cast, cast_of([(1, 2)])).text_at("status") == "cannot_go_on"
  })
}

test "a member sees their own confirmed roles, by day" {
  with_drum_troupe(troupe => {
    _ = troupe.director.put(enugu_cast, full_cast())
    expect troupe.ada.get("/me/roles").body
      == `{"items":[{"stop_id":1,"place":"Enugu","day":"2027-03-06","play_id":1,"play":"Drum","role_id":4,"role":"Crier"}]}`
    expect roles_of(troupe.ada, "?from=2027-03-07").is_empty()
    expect roles_of(troupe.director).is_empty() and anonymous().get("/me/roles").status() == 401

    _ = troupe.director.put(nsukka_cast, cast_of([(3, 2), (1, 2)]))
    _ = manager().put("/stops/1", stop_at("Enugu", "2027-03-07"))
    all: List<Text> = [
      "2027-03-06 Nsukka: Drummer",
      "2027-03-06 Nsukka: Guard",
      "2027-03-07 Enugu: Crier",
    ]
    expect roles_of(troupe.ada) == all and roles_of(troupe.ada, "?from=2027-03-07") == all[2..]
    next = troupe.ada.get("/me/roles?limit=1").text_at("next")
    expect roles_of(troupe.ada, "?after={next}") == all[1..]
  })
}

test "a dropout stays in the confirmed cast, and is replaced with the fewest changes" {
  with_drum_troupe(troupe => {
    first = troupe.director.put(enugu_cast, full_cast()).body
    expect troupe.bola.delete("/me/dates/{saturday}").status() == 204
    mended = verdict_at(enugu)
    expect problems_in(mended) == ["not_traveling: Bola, King"]
    expect changes_in(mended) == ["King: Bola to Chidi", "Guard: Chidi to Ada"]
    expect pairs(mended, "cast") == ["Drummer: Dayo", "King: Chidi", "Guard: Ada", "Crier: Ada"]
    expect pairs(mended, "confirmed") == full_pairs
    expect roles_of(troupe.bola) == ["{saturday} Enugu: King"]
    expect roles_of(troupe.ada) == ["{saturday} Enugu: Crier"]

    expect troupe.chidi.delete("/me/dates/{saturday}").status() == 204
    (blocked, unconfirmed) = (verdict_at(enugu), verdict_at(nsukka))
    expect blocked.text_at("status") == "cannot_go_on" and not blocked.contains("changes")
    expect problems_in(blocked) == ["not_traveling: Bola, King", "not_traveling: Chidi, Guard"]
    for field in ["blocked_roles", "rescues", "has_all_rescues"] {
      expect blocked.json_at(field) == unconfirmed.json_at(field)
    }

    for actor in [troupe.bola, troupe.chidi] { reports(actor, [], [saturday]) }
    expect verdict_at(enugu).body == first
  })
}

test "a confirmed cast is judged afresh after each edit, removal and move" {
  with_drum_troupe(troupe => {
    _ = troupe.director.put(enugu_cast, full_cast())
    lead = troupe.director.put(enugu_cast, cast_of([(2, 4)]))
    expect problems_in(lead).is_empty() and roles_of(troupe.ada).is_empty()
    expect changes_in(lead) == ["Drummer: open to Ada", "Guard: open to Ada", "Crier: open to Ada"]
    whole = cast_of([(1, 2), (2, 4), (3, 2), (4, 2)])
    expect troupe.director.put(enugu_cast, whole).status() == 200
    expect roles_of(troupe.ada)
      == ["Drummer", "Guard", "Crier"].map(role => "{saturday} Enugu: {role}")

    expect manager().put("/plays/1", with_change_time(drum, "Crier", 120)).status() == 200
    expect problems_in(verdict_at(enugu)).is_empty()
    expect manager().put("/plays/1", with_change_time(drum, "Crier", 121)).status() == 200
    expect problems_in(verdict_at(enugu)) == ["no_time_to_change: Ada, Guard, Crier"]
    expect changes_in(verdict_at(enugu)) == ["Crier: Ada to Bola"]
    refused = troupe.director.put(enugu_cast, whole)
    expect is_conflict("no_time_to_change", refused)

    expect manager().put("/plays/1?forget_parts=4", without_roles(drum, ["Crier"])).status() == 200
    expect manager().delete("/members/4").status() == 204
    expect pairs(verdict_at(enugu), "confirmed") == ["Drummer: Ada", "Guard: Ada"]
    expect problems_in(verdict_at(enugu)).is_empty()
      and changes_in(verdict_at(enugu)) == ["King: open to Bola"]

    expect manager().put("/stops/1", stop_at("Enugu", "2027-03-13")).status() == 200
    moved = verdict_at(enugu)
    expect moved.text_at("status") == "cannot_go_on"
    expect problems_in(moved) == ["not_traveling: Ada, Drummer", "not_traveling: Ada, Guard"]
    expect roles_of(troupe.ada) == ["2027-03-13 Enugu: Drummer", "2027-03-13 Enugu: Guard"]

    restart()
    expect verdict_at(enugu).body == moved.body
      and roles_of(troupe.ada, "?from=2027-03-13").size == 2
    for _ in 0..2 { expect troupe.director.delete(enugu_cast).status() == 204 }
    expect not verdict_at(enugu).contains("confirmed")
      and not verdict_at(enugu).contains("problems")
    expect roles_of(troupe.ada).is_empty()
  })
}

test "a renamed role keeps its confirmed actor, and one that's added is open" {
  with_drum_troupe(troupe => {
    _ = troupe.director.put(enugu_cast, full_cast())
    edited = manager()
      .get("/plays/1").body
      .replace("King", "Oba")
      .replace(`"id":4,`, "")
      .replace("Crier", "Herald")
    expect manager().put("/plays/1?forget_parts=4", edited).status() == 200
    reports(troupe.ada, [5], [])
    expect pairs(verdict_at(enugu), "confirmed") == ["Drummer: Dayo", "Oba: Bola", "Guard: Chidi"]
    expect changes_in(verdict_at(enugu)) == ["Herald: open to Ada"]
  })
}

test "a confirmed cast goes when its last role, its play or its stop does" {
  with_drum_troupe(troupe => {
    _ = troupe.director.put(enugu_cast, cast_of([(4, 2)]))

    // A role that nobody knows is cut without consent, even if it's confirmed.
    for actor in [troupe.ada, troupe.bola] { expect actor.delete("/me/parts/4").status() == 204 }
    expect problems_in(verdict_at(enugu)) == ["does_not_know: Ada, Crier"]
    (method, path) = each(
      ("PUT", "/plays/1"),
      ("DELETE", "/members/2"),
      ("DELETE", "/plays/1"),
      ("DELETE", "/stops/1"),
    )
    expect manager().call(method, path, without_roles(drum, ["Crier"])).status() < 300
    expect not manager().get("/stops/1/plays/1").contains("confirmed")
    expect test_db.rows("select role_id from confirmed_role").is_empty()
  })
}

test "of two casts that are confirmed at once, one is saved whole" {
  with_drum_troupe(troupe => {
    casts = [cast_of([(1, 5), (2, 3)]), cast_of([(2, 4), (4, 2)])]
    replies =
      simulate(only: [], () => tasks.map_index(2, i => troupe.director.put(enugu_cast, casts[i])))
    sent: List<List<Text>> = [["Drummer: Dayo", "King: Bola"], ["King: Chidi", "Crier: Ada"]]
    for at, reply in replies {
      expect is_conflict("cast_changed", reply) or pairs(reply, "confirmed") == sent[at]
    }

    expect replies.map(reply => reply.body).has(manager().get("/stops/1/plays/1").body)
  })
}

type Wish = dayo_drums | ada_drums | withdrawal | bad_cast
type Pace = Int where 0 <= it <= 4  // The seconds that its body takes.
data CastRequest { wish: Wish, pace: Pace, is_from_admin: Bool }
type CastRequests = List<CastRequest> where 2 <= it.size <= 5

table Wish.drummers(self) -> List<Text> {
  :dayo_drums => ["Drummer: Dayo"]
  :ada_drums  => ["Drummer: Ada"]
  else        => []
}

fn CastRequest.send(self, troupe: DrumTroupe) -> Reply {
  sender = if @is_from_admin { manager() } else { troupe.director }
  client = sender.with_slow_body(1s * @pace)
  match @wish {
    :dayo_drums => client.put(enugu_cast, cast_of([(1, 5)]))
    :ada_drums => client.put(enugu_cast, cast_of([(1, 2)]))
    :withdrawal => client.call("DELETE", enugu_cast, "  ")
    :bad_cast => client.put(enugu_cast, cast_of([(1, 3)]))
  }
}

fn confirmed_at_enugu() -> List<Text> {
  shown = verdict_at(enugu)
  if shown.contains("confirmed") { pairs(shown, "confirmed") } else { [] }
}

test "however long each request for a cast takes, the last good one to arrive wins" (
  requests: CastRequests,
) {
  set_time_limit(5m)
  with_drum_troupe(troupe => {
    replies = tasks.map_index(requests.size, i => {
      scenarios.wait(50ms * i)
      requests[i].send(troupe)
    })

    winner = requests.find_last_where(request => request.wish != :bad_cast) else return
    expect replies[winner].status() < 300
    expect confirmed_at_enugu() == requests[winner].wish.drummers()
    for at, reply in replies {
      if requests[at].wish == :bad_cast {
        expect is_conflict("does_not_know", reply)
      } else {
        expect reply.status() < 300 or is_conflict("cast_changed", reply)
      }
    }
  })
}

test "a request for one cast doesn't overtake a slow one for another stop or play" {
  with_drum_troupe(troupe => {
    _ = manager().post("/plays", lion)
    other = each(nsukka_cast, "/stops/1/plays/2/cast")
    reply = slowly(troupe.director, "PUT", enugu_cast, full_cast(), () => manager().delete(other))
    expect reply.status() == 200 and confirmed_at_enugu() == full_pairs
  })
}

test "the later request wins even if the clock is changed between the two" {
  with_drum_troupe(troupe => {
    change = each(-1h, 1h)
    overtaken = slowly(troupe.director, "PUT", enugu_cast, full_cast(), () => {
      scenarios.move_clock(change)
      manager().delete(enugu_cast)
    })

    expect is_conflict("cast_changed", overtaken) and confirmed_at_enugu().is_empty()
    scenarios.move_clock(change)
    expect troupe.director.put(enugu_cast, full_cast()).status() == 200
  })
}

test "whatever is removed just as a cast is confirmed is still removed, and leaves the cast" {
  set_time_limit(5m)
  with_drum_troupe(troupe => {
    (method, path, refusal) = each(
      ("PUT", "/plays/1?forget_parts=4", 400),
      ("DELETE", "/members/2", 400),
      ("DELETE", "/stops/1", 404),
    )
    statuses = simulate(only: [], () => tasks.map_index(2, i => {
      if i == 0 { return troupe.director.put(enugu_cast, full_cast()).status() }
      manager().call(method, path, without_roles(drum, ["Crier"])).status()
    }))

    expect statuses[1] < 300 and (statuses[0] == 200 or statuses[0] == refusal)
    saved = test_db.rows("select role_id from confirmed_role")
    expect saved.size == if statuses[0] == 200 and path != "/stops/1" { 3 } else { 0 }
  })
}

test "whatever fails while a cast is confirmed, it's saved whole or not at all" {
  set_time_limit(5m)
  with_drum_troupe(troupe => {
    _ = troupe.director.put(enugu_cast, cast_of([(2, 4)]))
    reply = simulate(() => troupe.director.put(enugu_cast, full_cast()))

    saved = pairs(manager().get("/stops/1/plays/1"), "confirmed")
    expect saved == full_pairs or (saved == ["King: Chidi"] and reply.end is not :status(200))
    expect reply.end is not :status(400..=499)
  })
}

// ## Intervals and running times

// Its roles' ids are 1 and 2.
const duet: Str = `
  {"title":"Duet","roles":[
  {"name":"Husband","languages":[],"change_seconds":60},
  {"name":"Wife","languages":[],"change_seconds":60}],"scenes":[
  {"name":"Quarrel","seconds":900,"roles":["Husband","Wife"]},
  {"name":"Interval","seconds":720,"roles":[]},
  {"name":"Truce","seconds":600,"roles":["Husband","Wife"]}]}
  `

const vigil: Str = `
  {"title":"Vigil","roles":[
  {"name":"Watcher","languages":[],"change_seconds":60}],"scenes":[
  {"name":"Interval","seconds":200,"roles":[]},
  {"name":"Dusk","seconds":1000,"roles":["Watcher"]},
  {"name":"Interval","seconds":400,"roles":[]},
  {"name":"Interval","seconds":100,"roles":[]},
  {"name":"Dawn","seconds":450,"roles":["Watcher"]}]}
  `

// Ada (member 2) knows the Wife, and Bola knows the Husband. The scene is given the director.
fn with_duet_and_vigil(scene: fn(TestClient)) {
  with_server(() => {
    for play in [duet, vigil] { expect manager().post("/plays", play).status() == 201 }
    reports(signed_in("Ada"), [2], [saturday, next_saturday])
    reports(signed_in("Bola"), [1], [saturday, next_saturday])
    expect add_stop("Enugu", saturday).body == `{"id":1,"place":"Enugu","day":"2027-03-06"}`
    scene(signed_in("Efe", "director"))
  })
}

// Each play's running time at a stop, which both routes have to agree on.
fn running_times(stop_id: Int) -> List<Int> {
  page = manager().get("/stops/{stop_id}/plays")
  List.filled_by(page.int_at("items.size"), i => {
    expect manager().get("/stops/{stop_id}/plays/{i + 1}").body == page.json_at("items.{i}")
    page.int_at("items.{i}.running_seconds")
  })
}

test "a verdict has the play's running time, whether or not it can go on" {
  with_duet_and_vigil(director => {
    expect director.get("/stops/1/plays/1").text_at("status") == "can_go_on"
    expect director.get("/stops/1/plays/2").text_at("status") == "cannot_go_on"
    expect running_times(1) == [2220, 2150]
    expect director.put("/stops/1/plays/1/cast", cast_of([(2, 2)])).int_at("running_seconds")
      == 2220
  })
}

fn set_nsukka_limit(json_value: Str) {
  expect manager().put("/stops/2", limited("Nsukka", saturday, json_value)).status() == 200
}

test "a stop's limit cuts each interval there, and changes no play and no other stop" {
  with_duet_and_vigil(director => {
    (saved, at_first) = (director.get("/plays/1"), director.get("/stops/1/plays").body)
    expect saved.int_at("scenes.1.seconds") == 720 and saved.int_at("version") == 1
    expect manager().post("/stops", limited("Nsukka", saturday, "300")).status() == 201
    expect running_times(2) == [1800, 2050] and running_times(1) == [2220, 2150]

    reply = director.put("/stops/2/plays/1/cast", cast_of([(2, 2), (1, 3)]))
    expect reply.status() == 200 and reply.int_at("running_seconds") == 1800
    for (limit, duet_seconds, vigil_seconds) in [
      (720, 2220, 2150),
      (719, 2219, 2150),
      (0, 1500, 1450),
    ] {
      set_nsukka_limit("{limit}")
      expect running_times(2) == [duet_seconds, vigil_seconds]
      expect director.get("/stops/2/plays").int_at("stop.max_interval_seconds") == limit
      expect director.get("/plays/1").body == saved.body
      expect director.get("/stops/1/plays").body == at_first
    }

    expect manager().put("/stops/2", stop_at("Nsukka", next_saturday)).status() == 200
    restart()
    expect manager().put("/plays/1", duet.replace("600", "660")).status() == 200
    expect running_times(2) == [1560, 1450] and running_times(1) == [2280, 2150]

    unlimited = manager().put("/stops/2", limited("Nsukka", next_saturday, "null"))
    expect unlimited.status() == 200 and not unlimited.contains("max_interval_seconds")
    expect running_times(2) == [2280, 2150]
  })
}

// Each of Ada's two changes takes 60 seconds, and she has only an interval to make it in.
fn ada_doubles() -> Text { cast_of([(1, 2), (2, 3), (3, 2), (4, 2)]) }

const rushed_changes: List<Text> = [
  "no_time_to_change: Ada, Drummer, Guard",
  "no_time_to_change: Ada, Guard, Crier",
]

test "nobody is cast in two roles across an interval that's been cut too short to change in" {
  with_drum_troupe(troupe => {
    _ = troupe.bola.delete("/me/parts/4")
    _ = troupe.chidi.delete("/me/parts/3")
    set_nsukka_limit("60")
    expect ["Guard: Ada", "Crier: Ada"].all(part => pairs(verdict_at(nsukka), "cast").has(part))

    set_nsukka_limit("59")
    blocked = verdict_at(nsukka)
    expect blocked.text_at("status") == "cannot_go_on"
      and verdict_at(enugu).text_at("status") == "can_go_on"
    expect pairs(blocked, "rescues") == [
      "Guard: Bola", "Guard: Chidi", "Guard: Dayo", "Crier: Bola", "Crier: Chidi", "Crier: Dayo",
    ]

    reports(troupe.dayo, [4], [])
    expect pairs(verdict_at(nsukka), "cast").has("Crier: Dayo")
  })
}

test "a limit that leaves a confirmed actor no time to change is a problem, at that stop alone" {
  with_drum_troupe(troupe => {
    set_nsukka_limit("60")
    confirmed = troupe.director.put(nsukka_cast, ada_doubles())
    expect confirmed.status() == 200 and problems_in(confirmed).is_empty()

    set_nsukka_limit("59")
    rushed = verdict_at(nsukka)
    expect problems_in(rushed) == rushed_changes
    expect changes_in(rushed) == ["Guard: Ada to Chidi"] and roles_of(troupe.ada).size == 3
    refused = troupe.director.put(nsukka_cast, ada_doubles())
    expect is_conflict("no_time_to_change", refused)
    expect problems_in(troupe.director.put(enugu_cast, ada_doubles())).is_empty()

    set_nsukka_limit("60")
    expect verdict_at(nsukka).body == confirmed.body
  })
}

test "a cast that's confirmed just as its interval is cut is refused, or shows its problem" {
  set_time_limit(5m)
  with_drum_troupe(troupe => {
    // A confirmation takes longer, so it needs a head start to be able to win.
    reads_first = each(0..4)
    replies = simulate(only: [], () => tasks.map_index(2, i => {
      if i == 0 { return troupe.director.put(nsukka_cast, ada_doubles()) }

      for _ in 0..reads_first { _ = manager().get("/stops") }
      manager().put("/stops/2", limited("Nsukka", saturday, "59"))
    }))

    shown = manager().get("/stops/2/plays/1")
    expect replies[1].status() == 200 and shown.int_at("running_seconds") == 1018
    if replies[0].status() == 200 {
      expect replies[0].int_at("running_seconds") == 1140
      expect problems_in(shown) == rushed_changes
    } else {
      expect is_conflict("no_time_to_change", replies[0]) and not shown.contains("confirmed")
    }
  })
}
