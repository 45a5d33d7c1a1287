// The casts that staff have confirmed. Each role's actor is a row, which goes when its stop, its
// role or its member does.
import error
import json { Json }
import sql { Row }
import time { Date }
import server/db { Page, Tx }
import server/http
import server/owned
import server/row
import server/verbs { Verbs }
import ./access { AnyMember, Login, Staff }
import ./plays { Play }
import ./promises
import ./refusals { invalid }
import ./stops
import ./verdict { Confirmed, Named, Traveler }

// The routes for staff are in director.stet, since they reply with verdicts.
pub fn add_routes(edit router: http.Router<Login>) { router.read("GET /me/roles", list_own_roles) }

// ## Reading

data OwnRole is Json, Row {
  stop_id: Int,
  place: Text,
  day: Date,
  play_id: Int,
  play: Text,
  role_id: Int,
  role: Text,
}

fn list_own_roles(me: AnyMember, filter: stops.Filter, paging: owned.Wanted<500>) -> Page<OwnRole> {
  var roles: sql.Rows<OwnRole> = """
    select stop_id, stop.place, stop.day, role.play_id, play.title as play, role_id, role.name as role
    from {access.own_roles(me)}
    join {access.stops()} on stop.id = stop_id
    join {access.roles()} on role.id = role_id
    join {access.plays()} on play.id = role.play_id
    """
  if filter.from is some(day) { roles = roles.where("day >= {day}") }
  db.page<OwnRole>(roles, "day, stop_id, play_id, role_id", paging.page())
}

data SavedPart is Row { role_id: Int, member_id: Int, name: Text }

pub fn load(staff: Staff, edit tx: Tx, stop_id: Int, play: Play) -> Confirmed {
  parts = tx.all<SavedPart>("""
    select role_id, member_id, name
    from {access.confirmed_roles(staff)} join {access.members(staff)} on member.id = member_id
    where stop_id = {stop_id} and role_id = any({play.roles.map(role => role.id)})
    """)
  Map.of(parts, part => (part.role_id, Named { id: part.member_id, name: part.name }))
}

// ## Writing

pub data NewCast is Json { cast: NewParts }
type NewParts = List<NewPart> where not it.is_empty(), "must have at least one role"
data NewPart is Json { role_id: Int, actor_id: Int }

// Refuses a slip anywhere in the list ahead of any problem with the cast.
pub fn NewCast.checked(
  self,
  staff: Staff,
  edit tx: Tx,
  play: Play,
  travelers: [Traveler],
) -> Confirmed {
  claim if succeeds { promises.is_sound(play, travelers, result) }
  claim if succeeds { are_same(@cast, result) }

  actor_ids = @cast.map(part => part.actor_id)
  members =
    tx.all<Named>("select id, name from {access.members(staff)} where id = any({actor_ids})")
  var confirmed: Confirmed = Map()
  for at, part in @cast {
    field = "cast[{at}].role_id"
    if not play.roles.any(role => role.id == part.role_id) {
      fail invalid(field, "The play has no such role.")
    }

    if confirmed.has(part.role_id) { fail invalid(field, "The cast already has this role.") }
    confirmed[part.role_id] = members.first_where(member => member.id == part.actor_id)
      else fail invalid("cast[{at}].actor_id", "The troupe has no such member.")
  }

  if verdict.problems(play, travelers, confirmed).first() is some(problem) { fail refusal(problem) }
  confirmed
}

spec fn are_same(parts: [NewPart], confirmed: Confirmed) -> Bool {
  every part in parts {
    promises.is_confirmed(confirmed, part.role_id, part.actor_id)
  }
    and every role_id, _ in confirmed {
      any part in parts { part.role_id == role_id }
    }
}

// The message is logged, so it has ids and no names.
fn refusal(problem: verdict.Problem) -> error.Error {
  (actor, role) = (problem.actor.id, problem.roles[0].id)
  match problem.reason {
    :not_traveling =>
      error.conflict("Member {actor} isn't traveling that day.", code: "not_traveling")
    :does_not_know =>
      error.conflict("Member {actor} doesn't know role {role}.", code: "does_not_know")
    :same_scene => error.conflict(
      "Roles {role} and {problem.roles[1].id} are in the same scene.",
      code: "same_scene",
    )
    :no_time_to_change => error.conflict(
      "There's no time to change between roles {role} and {problem.roles[1].id}.",
      code: "no_time_to_change",
    )
  }
}

data NewRow is Row { stop_id: Int, role_id: Int, member_id: Int }

pub fn save(staff: Staff, edit tx: Tx, stop_id: Int, play: Play, confirmed: Confirmed) {
  remove(staff, edit tx, stop_id, play)
  rows = confirmed.map((role_id, actor) => NewRow { stop_id, role_id, member_id: actor.id })
  _ = tx.insert_all(access.confirmed_roles_to_change(staff), rows)
}

pub fn remove(staff: Staff, edit tx: Tx, stop_id: Int, play: Play) {
  tx.execute("""
    delete from {access.confirmed_roles_to_change(staff)}
    where stop_id = {stop_id} and role_id = any({play.roles.map(role => role.id)})
    """)
}

// ## The order of requests

// Records when this request for a cast arrived, or refuses it if a later one has already succeeded.
// The record outlasts the cast, so that a removal isn't undone either.
pub fn take_turn(staff: Staff, edit tx: Tx, stop_id: Int, play_id: Int) {
  arrived_at = by_database_clock(edit tx, staff.request_began())

  // A time that's still to come was saved before the clock was set back.
  saved = tx.execute_and_count("""
    insert into {access.last_requests_to_change(staff)} (stop_id, play_id, arrived_at)
    values ({stop_id}, {play_id}, {arrived_at})
    on conflict (stop_id, play_id) do update set arrived_at = excluded.arrived_at
    where last_cast_request.arrived_at <= excluded.arrived_at
      or last_cast_request.arrived_at > clock_timestamp()
    """)
  if saved == 0 {
    fail error.conflict("A later request has confirmed or removed this cast.", code: "cast_changed")
  }
}

// When `past` was by the database's clock, which is the one that all copies of the server share.
fn by_database_clock(edit tx: Tx, past: MonotonicTime) -> Moment {
  asked = Clock.monotonic()
  reading = row.required(tx.one<Moment>("select clock_timestamp()"))
  (answered, own) = (Clock.monotonic(), Clock.now())

  // The database read its clock at some point between `asked` and `answered`. So by now that clock
  // says anything from `reading` to `latest`, and a slow statement makes that a wide range. This
  // machine's own clock picks a time within it, or the nearer end if the two clocks disagree.
  latest = reading + (answered - asked)
  now = min(max(own, reading), latest)
  now - (answered - past)
}
