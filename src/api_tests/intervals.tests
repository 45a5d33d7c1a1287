// What a stop's limit on intervals does to running times, casts and confirmations.
import tasks
import server/scenarios { TestClient }
import ../main { manager, restart, with_server }
import ./support/drum_troupe { enugu, enugu_cast, nsukka, nsukka_cast, with_drum_troupe }
import ./support/replies { changes_in, is_conflict, pairs, problems_in, roles_of, verdict_at }
import ./support/requests {
  add_stop, cast_of, limited, next_saturday, reports, saturday, signed_in, stop_at,
}

with main

// ## Running times

// Its roles' ids are 1 and 2.
const duet: Str = `
  {"title":"Duet","roles":[
  {"name":"Husband","languages":[],"change_seconds":60},
  {"name":"Wife","languages":[],"change_seconds":60}],"scenes":[
  {"name":"Quarrel","seconds":900,"roles":["Husband","Wife"]},
  {"name":"Interval","seconds":720,"roles":[]},
  {"name":"Truce","seconds":600,"roles":["Husband","Wife"]}]}
  `

const vigil: Str = `
  {"title":"Vigil","roles":[
  {"name":"Watcher","languages":[],"change_seconds":60}],"scenes":[
  {"name":"Interval","seconds":200,"roles":[]},
  {"name":"Dusk","seconds":1000,"roles":["Watcher"]},
  {"name":"Interval","seconds":400,"roles":[]},
  {"name":"Interval","seconds":100,"roles":[]},
  {"name":"Dawn","seconds":450,"roles":["Watcher"]}]}
  `

// Ada (member 2) knows the Wife, and Bola knows the Husband. The scene is given the director.
fn with_duet_and_vigil(scene: fn(TestClient)) {
  with_server(() => {
    for play in [duet, vigil] { expect manager().post("/plays", play).status() == 201 }
    reports(signed_in("Ada"), [2], [saturday, next_saturday])
    reports(signed_in("Bola"), [1], [saturday, next_saturday])
    expect add_stop("Enugu", saturday).body == `{"id":1,"place":"Enugu","day":"2027-03-06"}`
    scene(signed_in("Efe", "director"))
  })
}

// Each play's running time at a stop, which both routes have to agree on.
fn running_times(stop_id: Int) -> List<Int> {
  page = manager().get("/stops/{stop_id}/plays")
  List.filled_by(page.int_at("items.size"), i => {
    expect manager().get("/stops/{stop_id}/plays/{i + 1}").body == page.json_at("items.{i}")
    page.int_at("items.{i}.running_seconds")
  })
}

test "a verdict has the play's running time, whether or not it can go on" {
  with_duet_and_vigil(director => {
    expect director.get("/stops/1/plays/1").text_at("status") == "can_go_on"
    expect director.get("/stops/1/plays/2").text_at("status") == "cannot_go_on"
    expect running_times(1) == [2220, 2150]
    expect director.put("/stops/1/plays/1/cast", cast_of([(2, 2)])).int_at("running_seconds")
      == 2220
  })
}

fn set_nsukka_limit(json_value: Str) {
  expect manager().put("/stops/2", limited("Nsukka", saturday, json_value)).status() == 200
}

test "a stop's limit cuts each interval there, and changes no play and no other stop" {
  with_duet_and_vigil(director => {
    (saved, at_first) = (director.get("/plays/1"), director.get("/stops/1/plays").body)
    expect saved.int_at("scenes.1.seconds") == 720 and saved.int_at("version") == 1
    expect manager().post("/stops", limited("Nsukka", saturday, "300")).status() == 201
    expect running_times(2) == [1800, 2050] and running_times(1) == [2220, 2150]

    reply = director.put("/stops/2/plays/1/cast", cast_of([(2, 2), (1, 3)]))
    expect reply.status() == 200 and reply.int_at("running_seconds") == 1800
    for (limit, duet_seconds, vigil_seconds) in [
      (720, 2220, 2150),
      (719, 2219, 2150),
      (0, 1500, 1450),
    ] {
      set_nsukka_limit("{limit}")
      expect running_times(2) == [duet_seconds, vigil_seconds]
      expect director.get("/stops/2/plays").int_at("stop.max_interval_seconds") == limit
      expect director.get("/plays/1").body == saved.body
      expect director.get("/stops/1/plays").body == at_first
    }

    expect manager().put("/stops/2", stop_at("Nsukka", next_saturday)).status() == 200
    restart()
    expect manager().put("/plays/1", duet.replace("600", "660")).status() == 200
    expect running_times(2) == [1560, 1450] and running_times(1) == [2280, 2150]

    unlimited = manager().put("/stops/2", limited("Nsukka", next_saturday, "null"))
    expect unlimited.status() == 200 and not unlimited.contains("max_interval_seconds")
    expect running_times(2) == [2280, 2150]
  })
}

// ## Time to change

// Each of Ada's two changes takes 60 seconds, and she has only an interval to make it in.
fn ada_doubles() -> Text { cast_of([(1, 2), (2, 3), (3, 2), (4, 2)]) }

const rushed_changes: List<Text> = [
  "no_time_to_change: Ada, Drummer, Guard",
  "no_time_to_change: Ada, Guard, Crier",
]

test "nobody is cast in two roles across an interval that's been cut too short to change in" {
  with_drum_troupe(troupe => {
    _ = troupe.bola.delete("/me/parts/4")
    _ = troupe.chidi.delete("/me/parts/3")
    set_nsukka_limit("60")
    expect ["Guard: Ada", "Crier: Ada"].all(part => pairs(verdict_at(nsukka), "cast").has(part))

    set_nsukka_limit("59")
    blocked = verdict_at(nsukka)
    expect blocked.text_at("status") == "cannot_go_on"
      and verdict_at(enugu).text_at("status") == "can_go_on"
    expect pairs(blocked, "rescues") == [
      "Guard: Bola", "Guard: Chidi", "Guard: Dayo", "Crier: Bola", "Crier: Chidi", "Crier: Dayo",
    ]

    reports(troupe.dayo, [4], [])
    expect pairs(verdict_at(nsukka), "cast").has("Crier: Dayo")
  })
}

test "a limit that leaves a confirmed actor no time to change is a problem, at that stop alone" {
  with_drum_troupe(troupe => {
    set_nsukka_limit("60")
    confirmed = troupe.director.put(nsukka_cast, ada_doubles())
    expect confirmed.status() == 200 and problems_in(confirmed).is_empty()

    set_nsukka_limit("59")
    rushed = verdict_at(nsukka)
    expect problems_in(rushed) == rushed_changes
    expect changes_in(rushed) == ["Guard: Ada to Chidi"] and roles_of(troupe.ada).size == 3
    refused = troupe.director.put(nsukka_cast, ada_doubles())
    expect is_conflict("no_time_to_change", refused)
    expect problems_in(troupe.director.put(enugu_cast, ada_doubles())).is_empty()

    set_nsukka_limit("60")
    expect verdict_at(nsukka).body == confirmed.body
  })
}

test "a cast that's confirmed just as its interval is cut is refused, or shows its problem" {
  set_time_limit(5m)
  with_drum_troupe(troupe => {
    // A confirmation takes longer, so it needs a head start to be able to win.
    reads_first = each(0..4)
    replies = simulate(only: [], () => tasks.map_index(2, i => {
      if i == 0 { return troupe.director.put(nsukka_cast, ada_doubles()) }

      for _ in 0..reads_first { _ = manager().get("/stops") }
      manager().put("/stops/2", limited("Nsukka", saturday, "59"))
    }))

    shown = manager().get("/stops/2/plays/1")
    expect replies[1].status() == 200 and shown.int_at("running_seconds") == 1018
    if replies[0].status() == 200 {
      expect replies[0].int_at("running_seconds") == 1140
      expect problems_in(shown) == rushed_changes
    } else {
      expect is_conflict("no_time_to_change", replies[0]) and not shown.contains("confirmed")
    }
  })
}
