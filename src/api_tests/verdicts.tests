// What the director is told about a play that has no confirmed cast.
import tasks
import server/scenarios { Reply, TestClient }
import ../main { manager, with_server }
import ./support/replies { pairs, verdict_at }
import ./support/requests { add_stop, reports, saturday, signed_in, with_lion_at_enugu }
import ./support/sample_plays { lion, one_after_another }

with main

// These are members 2 to 4.
data LionTroupe { ada: TestClient, bayo: TestClient, chidi: TestClient }

// Ada knows Sidi, Bayo knows Lakunle, and Chidi knows the Drummer and Baroka. All three travel to
// stop 1.
fn with_lion_troupe(scene: fn(LionTroupe)) {
  with_lion_at_enugu(() => {
    troupe = LionTroupe {
      ada: signed_in("Ada"),
      bayo: signed_in("Bayo"),
      chidi: signed_in("Chidi"),
    }

    reports(troupe.ada, [1], [saturday])
    reports(troupe.bayo, [2], [saturday])
    reports(troupe.chidi, [3, 4], [saturday])
    scene(troupe)
  })
}

test "the director sees a play cast, with a role doubled when there's just time to change" {
  with_lion_troupe(_ => {
    dayo = signed_in("Dayo", "director")
    lineup = dayo.get("/stops/1/plays")
    expect lineup.int_at("travelers.size") == 3 and lineup.text_at("items.0.status") == "can_go_on"
    expect pairs(lineup, "items.0.cast")
      == ["Sidi: Ada", "Lakunle: Bayo", "Drummer: Chidi", "Baroka: Chidi"]
    expect dayo.get("/stops/1/plays/1").body == lineup.json_at("items.0")
  })
}

test "one second too few blocks the play, and a rescue that's learned gets it on" {
  with_lion_troupe(troupe => {
    _ = manager().put("/plays/1", lion.replace(`"change_seconds":120`, `"change_seconds":121`))
    blocked = manager().get("/stops/1/plays/1")
    expect blocked.text_at("status") == "cannot_go_on" and blocked.int_at("rescues.size") == 0
    expect blocked.json_at("blocked_roles.1")
      == `{"role":{"id":4,"name":"Baroka"},"known_by":[{"id":4,"name":"Chidi"}]}`

    // Dayo has no language on record, so the silent part comes first.
    dayo = signed_in("Dayo")
    reports(dayo, [], [saturday])
    rescued = manager().get("/stops/1/plays/1")
    expect pairs(rescued, "rescues") == ["Drummer: Dayo", "Baroka: Dayo"]
    expect rescued.json_at("rescues.1.new_languages") == `["English","Yoruba"]`
    expect rescued.json_at("has_all_rescues") == "true"

    reports(dayo, [4], [])
    expect pairs(manager().get("/stops/1/plays/1"), "cast").has("Baroka: Dayo")
    expect troupe.ada.get("/stops/1/plays/1").status() == 403
    expect troupe.ada.get("/stops/1/plays").status() == 403
  })
}

fn blocked_roles_in(reply: Reply) -> List<Text> {
  expect reply.text_at("status") == "cannot_go_on"
  List.filled_by(
    reply.int_at("blocked_roles.size"),
    i => reply.text_at("blocked_roles.{i}.role.name"),
  )
}

// Only Ada and Chidi know the Crier, the Guard and the Drummer, who are all in the last scene.
const shrine: Str = `
  {"title":"Shrine","roles":[
  {"name":"King","languages":[],"change_seconds":0},
  {"name":"Drummer","languages":[],"change_seconds":0},
  {"name":"Queen","languages":[],"change_seconds":0},
  {"name":"Guard","languages":[],"change_seconds":0},
  {"name":"Crier","languages":[],"change_seconds":0},
  {"name":"Priest","languages":[],"change_seconds":0}],"scenes":[
  {"name":"One","seconds":300,"roles":["Priest","Drummer"]},
  {"name":"Two","seconds":300,"roles":["Priest","Queen"]},
  {"name":"Three","seconds":300,"roles":["Priest","Guard"]},
  {"name":"Four","seconds":300,"roles":["King","Queen"]},
  {"name":"Five","seconds":300,"roles":["Drummer","Priest","King"]},
  {"name":"Six","seconds":300,"roles":["Crier","Guard","Drummer"]}]}
  `

test "roles that aren't in the way aren't listed as blocked" {
  with_server(() => {
    _ = manager().post("/plays", shrine)
    _ = add_stop("Enugu", saturday)
    reports(signed_in("Ada"), [2, 3, 4, 5], [saturday])
    reports(signed_in("Bola"), [1, 3, 6], [saturday])
    reports(signed_in("Chidi"), [1, 2, 4, 5, 6], [saturday])
    shown = verdict_at(1)
    expect pairs(shown, "rescues") == ["Guard: Bola", "Crier: Bola"]
    expect blocked_roles_in(shown) == ["Drummer", "Guard", "Crier"]
  })
}

test "of several roles that nobody knows, just one is listed as blocked" {
  with_server(() => {
    _ = manager().post("/plays", one_after_another("Watch", ["King", "Guard", "Crier"]))
    _ = add_stop("Enugu", saturday)
    ada = signed_in("Ada")
    reports(ada, [1], [saturday])
    two_short = verdict_at(1)
    expect blocked_roles_in(two_short) == ["Crier"]
    expect two_short.json_at("blocked_roles.0.known_by") == "[]"
    expect two_short.json_at("rescues") == "[]" and two_short.json_at("has_all_rescues") == "true"

    reports(ada, [3], [])
    one_short = verdict_at(1)
    expect blocked_roles_in(one_short) == ["Guard"]
      and pairs(one_short, "rescues") == ["Guard: Ada"]
  })
}

test "a language counts as known from a part in another play" {
  with_lion_troupe(troupe => {
    _ = manager().post("/plays", lion.replace("Lion", "Cat").replace("Yoruba", "YORUBA"))
    _ = troupe.chidi.delete("/me/parts/4")
    expect manager().get("/stops/1/plays/1").int_at("rescues.0.new_languages.size") == 2
    reports(troupe.chidi, [8], [])
    expect manager().get("/stops/1/plays/1").json_at("rescues.0.new_languages") == "[]"
  })
}

test "a language that a role lists twice is only one to learn" {
  with_lion_troupe(_ => {
    twice = lion.replace(`["English","Yoruba"]`, `["Yoruba","YORUBA","Yoruba"]`)
    rushed = twice.replace(`[]`, `["Hausa","Igbo"]`).replace(`_seconds":120`, `_seconds":121`)
    expect manager().put("/plays/1", rushed).status() == 200
    reports(signed_in("Dayo"), [], [saturday])

    rescued = manager().get("/stops/1/plays/1")
    expect pairs(rescued, "rescues") == ["Baroka: Dayo", "Drummer: Dayo"]
    expect rescued.json_at("rescues.0.new_languages") == `["Yoruba"]`
  })
}

test "only those who travel on the stop's own day are cast" {
  with_lion_troupe(troupe => {
    _ = add_stop("Onitsha", "2027-03-07")
    for actor in [troupe.ada, troupe.bayo] { reports(actor, [], ["2027-03-07"]) }
    expect manager().get("/stops/2/plays/1").text_at("status") == "cannot_go_on"
    reports(troupe.chidi, [], ["2027-03-07"])
    expect manager().get("/stops/2/plays/1").text_at("status") == "can_go_on"

    _ = troupe.ada.delete("/me/dates/2027-03-07")
    expect manager().get("/stops/2/plays/1").text_at("status") == "cannot_go_on"
    expect manager().get("/stops/1/plays/1").text_at("status") == "can_go_on"
    _ = manager().delete("/members/3")
    expect manager().get("/stops/1/plays/1").text_at("blocked_roles.0.role.name") == "Lakunle"
    expect manager().get("/stops/3/plays").status() == 404
    expect manager().get("/stops/1/plays/2").status() == 404
  })
}

// Each version can be cast, but a shorter one's scenes can't be with a longer one's costume change.
test "a casting never sees half of an edit" {
  with_lion_troupe(_ => {
    longer = lion.replace("120", "300")
    shorter = lion.replace("120", "30")
    next = each(longer, shorter)
    replies = simulate(only: [], () => tasks.map_index(3, i => {
      if i == 0 { manager().put("/plays/1", next) } else { manager().get("/stops/1/plays/1") }
    }))

    expect replies[0].status() == 200
    expect replies[1..].all(reply => reply.text_at("status") == "can_go_on")
  })
}
