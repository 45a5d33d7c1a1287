// The stage manager records where the troupe goes, on which day, and how long an interval may be.
import error
import json { Json }
import sql { Row }
import time { Date }
import server/db { Page, Tx }
import server/http { Created }
import server/owned
import server/row
import server/verbs { Verbs }
import ./access { AnyMember, Login, StageManager }
import ./casting/rules { Seconds }
import ./name { Name }

pub fn add_routes(edit router: http.Router<Login>) {
  router.read("GET /stops", list_stops)
  router.change("POST /stops", add_stop)
  router.change("PUT /stops/:id", change_stop)
  router.change("DELETE /stops/:id", remove_stop)
}

const max_stops = 10_000

pub data Stop is Json, Row { id: Int, place: Text, day: Date, max_interval_seconds: Seconds? }

// In a PUT, a null removes the limit, and leaving it out keeps it.
data NewStop is Json { place: Name, day: Date, max_interval_seconds: Seconds?? = none }

pub data Filter is http.Query { from: Date? = none }

fn list_stops(_: AnyMember, filter: Filter, paging: owned.Wanted<100>) -> Page<Stop> {
  var stops = access.stops()
  if filter.from is some(day) { stops = stops.where("day >= {day}") }
  db.page<Stop>(stops, "day, id", paging.page())
}

fn add_stop(manager: StageManager, edit tx: Tx, new: NewStop) -> Created<Stop> {
  stops = access.stops_to_change(manager)
  if row.required(tx.one<Int>("select count(*) from {stops}")) >= max_stops {
    fail error.conflict("The troupe has as many stops as it may.", code: "too_many_stops")
  }

  limit = new.max_interval_seconds else none
  Created(
    tx.execute_one<Stop>("""
      insert into {stops} (place, place_key, day, max_interval_seconds)
      values ({new.place}, {name.key(new.place)}, {new.day}, {limit})
      on conflict (day, place_key) do nothing returning *
      """)
      else fail stop_exists()
  )
}

// Sets the stop's place and day, and its limit if one was sent.
fn change_stop(manager: StageManager, edit tx: Tx, id: Int, new: NewStop) -> Stop {
  stops = access.stops_to_change(manager)
  saved = error.found(tx.find<Stop>(stops, id))
  key = name.key(new.place)
  same = tx.one<Int>("select id from {stops} where day = {new.day} and place_key = {key}")
  if same is some(other) and other != id { fail stop_exists() }

  limit = new.max_interval_seconds else saved.max_interval_seconds
  row.required(tx.execute_one<Stop>("""
    update {stops}
    set place = {new.place}, place_key = {key}, day = {new.day}, max_interval_seconds = {limit}
    where id = {id} returning *
    """))
}

fn stop_exists() -> error.Error {
  error.conflict("There's already a stop at that place on that day.", code: "stop_exists")
}

fn remove_stop(manager: StageManager, edit tx: Tx, id: Int) {
  tx.must_change("delete from {access.stops_to_change(manager)} where id = {id}")
}
