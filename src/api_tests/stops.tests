// Recording stops, and their limits on intervals. intervals.tests has what a limit does to a play.
import sql { Sql }
import tasks
import server/scenarios { Reply }
import ../main { manager, restart, with_old_rows, with_server }
import ./support/replies { is_conflict, is_refused_at }
import ./support/requests { add_stop, limited, next_saturday, saturday, signed_in, stop_at }

with main

test "stops are listed by day, and can be moved or removed" {
  with_server(() => {
    expect add_stop("Kano", "2027-03-13").body == `{"id":1,"place":"Kano","day":"2027-03-13"}`
    _ = add_stop("Enugu", "2027-03-06")
    expect is_conflict("stop_exists", add_stop("KANO", "2027-03-13"))
    expect is_conflict("stop_exists", manager().put("/stops/2", stop_at("Kano", "2027-03-13")))

    ada = signed_in("Ada")
    expect ada.get("/stops").text_at("items.0.place") == "Enugu"
    expect ada.get("/stops?from=2027-03-13").int_at("items.size") == 1
    expect manager().put("/stops/2", stop_at("Enugu", "2027-03-20")).status() == 200
    expect ada.get("/stops").text_at("items.0.place") == "Kano"
    expect manager().delete("/stops/1").status() == 204
    expect manager().put("/stops/1", stop_at("Enugu", "2027-03-20")).status() == 404
    expect ada.get("/stops").int_at("items.size") == 1
  })
}

test "a list has a `next` on every page but its last" {
  with_server(() => {
    for place in ["Kano", "Jos"] { _ = add_stop(place, "2027-03-13") }
    next = manager().get("/stops?limit=1").text_at("next")
    expect manager().get("/stops?limit=1&after={next}").body
      == `{"items":[{"id":2,"place":"Jos","day":"2027-03-13"}]}`
    expect manager().get("/plays").body == `{"items":[]}`
  })
}

test "only a stage manager changes the stops" {
  with_server(() => {
    _ = add_stop("Kano", "2027-03-13")
    for client in [signed_in("Ada"), signed_in("Dayo", "director")] {
      expect client.post("/stops", stop_at("Jos", "2027-03-20")).status() == 403
      expect client.put("/stops/1", stop_at("Jos", "2027-03-20")).status() == 403
      expect client.delete("/stops/1").status() == 403
    }
  })
}

// ## Limits on intervals

// The only stop, without its id. The list and its page of verdicts have to agree with the reply.
fn only_stop(reply: Reply) -> Text {
  expect reply.status() < 300 and manager().get("/stops").json_at("items.0") == reply.body
  expect manager().get("/stops/1/plays").json_at("stop") == reply.body
  reply.body.replace(`"id":1,`, "")
}

test "a stop's limit on intervals is kept by a move and a restart, and is removed by a null" {
  with_server(() => {
    first = limited("Nsukka", saturday, "300")
    expect only_stop(manager().post("/stops", first)) == first
    for limit in ["86400", "0"] {
      sent = limited("Nsukka", saturday, limit)
      expect only_stop(manager().put("/stops/1", sent)) == sent
    }

    moved = manager().put("/stops/1", stop_at("Nsukka", next_saturday))
    restart()
    expect only_stop(moved) == limited("Nsukka", next_saturday, "0")

    unlimited = stop_at("Nsukka", next_saturday)
    for sent in [limited("Nsukka", next_saturday, "null"), unlimited] {
      expect only_stop(manager().put("/stops/1", sent)) == unlimited
    }

    expect manager().post("/stops", limited("Jos", saturday, "null")).body
      == `{"id":2,"place":"Jos","day":"2027-03-06"}`
  })
}

test "a limit has to be a whole number of seconds up to a day, and a refusal changes nothing" {
  with_server(() => {
    _ = add_stop("Enugu", saturday)
    _ = manager().post("/stops", limited("Nsukka", saturday, "0"))
    saved = manager().get("/stops").body
    for bad in ["-1", "86401", "1.5", `"300"`, `""`, "3e2", "true", "[300]"] {
      sent = limited("Jos", next_saturday, bad)
      for refused in [manager().post("/stops", sent), manager().put("/stops/2", sent)] {
        expect is_refused_at("max_interval_seconds", refused)
      }
    }

    director = signed_in("Efe", "director")
    expect director.put("/stops/2", limited("Nsukka", saturday, "300")).status() == 403
    expect manager().put("/stops/2", limited("Enugu", saturday, "300")).status() == 409
    expect manager().post("/stops", limited("Nsukka", saturday, "300")).status() == 409
    expect manager().get("/stops").body == saved

    whole = manager().put("/stops/2", limited("Nsukka", saturday, "300.0"))
    expect whole.json_at("max_interval_seconds") == "300"
  })
}

test "a move doesn't undo a limit that's set at the same moment" {
  with_server(() => {
    _ = manager().post("/stops", limited("Nsukka", saturday, "300"))
    sent = [stop_at("Nsukka", next_saturday), limited("Nsukka", saturday, "60")]
    statuses =
      simulate(only: [], () => tasks.map_index(2, i => manager().put("/stops/1", sent[i]).status()))
    expect statuses == [200, 200]
    expect manager().get("/stops").int_at("items.0.max_interval_seconds") == 60
  })
}

test "a stop that was saved before there were limits has none" {
  old_rows: Sql = "insert into stop (place, place_key, day) values ('Kano', 'kano', '2027-03-13')"
  with_old_rows(old_rows, migrations_run: 7, () => {
    expect manager().get("/stops").json_at("items")
      == `[{"id":1,"place":"Kano","day":"2027-03-13"}]`
  })
}
