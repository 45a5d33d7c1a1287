// Each member reports the parts that they know and the dates on which they can travel. Reporting
// something twice, or taking it back twice, is the same as doing so once.
import error
import json { Json }
import sql { Row }
import time { Date }
import server/db { Page, Tx }
import server/http
import server/owned
import server/row
import server/verbs { Verbs }
import ./access { AnyMember, Login }

pub fn add_routes(edit router: http.Router<Login>) {
  router.read("GET /me/parts", list_parts)
  router.change("PUT /me/parts/:role_id", add_part)
  router.change("DELETE /me/parts/:role_id", remove_part)
  router.read("GET /me/dates", list_dates)
  router.change("PUT /me/dates/:day", add_date)
  router.change("DELETE /me/dates/:day", remove_date)
}

const max_parts = 1_000
const max_dates = 5_000

type Paging = owned.Wanted<500>

data Part is Json, Row { role_id: Int, role: Text, play_id: Int, play: Text }

fn list_parts(me: AnyMember, paging: Paging) -> Page<Part> {
  parts: sql.Rows<Part> = """
    select part.role_id, role.name as role, role.play_id, play.title as play
    from {access.own_parts(me)}
    join {access.roles()} on role.id = part.role_id
    join {access.plays()} on play.id = role.play_id
    """
  db.page<Part>(parts, "role_id", paging.page())
}

fn add_part(me: AnyMember, edit tx: Tx, role_id: Int) {
  _ = error.found(tx.one<Int>("select id from {access.roles()} where id = {role_id}"))
  parts = access.own_parts(me)
  others = row.required(tx.one<Int>("select count(*) from {parts} where role_id <> {role_id}"))
  if others >= max_parts {
    fail error.conflict("You have as many parts as you may.", code: "too_many_parts")
  }

  tx.execute("""
    insert into {parts} (role_id) values ({role_id})
    on conflict (member_id, role_id) do nothing
    """)
}

fn remove_part(me: AnyMember, edit tx: Tx, role_id: Int) {
  tx.execute("delete from {access.own_parts(me)} where role_id = {role_id}")
}

data TravelDate is Json, Row { day: Date }

fn list_dates(me: AnyMember, paging: Paging) -> Page<TravelDate> {
  db.page<TravelDate>(access.own_dates(me), "day", paging.page())
}

fn add_date(me: AnyMember, edit tx: Tx, day: Date) {
  dates = access.own_dates(me)
  if row.required(tx.one<Int>("select count(*) from {dates} where day <> {day}")) >= max_dates {
    fail error.conflict("You have as many dates as you may.", code: "too_many_dates")
  }

  tx.execute("insert into {dates} (day) values ({day}) on conflict (member_id, day) do nothing")
}

fn remove_date(me: AnyMember, edit tx: Tx, day: Date) {
  tx.execute("delete from {access.own_dates(me)} where day = {day}")
}
