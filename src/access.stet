// Who is calling, and which rows they may reach. A statement takes each table from one of these
// functions, so a handler can't reach more than its caller may.

import json { Json }
import keys
import sql { Row }
import server/auth
import server/http { SignedIn, Staff }
import server/tables
import server/verbs

// ## Callers

// What a member does in the troupe. Anyone may also act. These are in order of rank, since the
// library knows one by its number.
pub type Job = actor | director | stage_manager
pub Job is Json
pub Job is Row

// A handler's caller is a SignedIn, a Staff (a director or a stage manager), or this.
pub type StageManager = verbs.HasRole<Text, 2>

expect Int(Job.stage_manager) == 2

// The first migration adds this member, a stage manager who signs in with ADMIN_TOKEN.
pub const admin_id = 1

data TokenOwner is Row { id: Int, job: Job }

// The admin's token is a setting. Every other is stored, as its hash.
pub fn sign_in(request: http.SignInRequest, admin_token: keys.Key) -> auth.SignIn<Text> {
  proof = auth.verify_key("ADMIN_TOKEN", request.bearer(), admin_token) catch e {
    return auth.key_unavailable(e)
  }

  if proof is not none {
    return auth.by_proof_lookup(proof, _ => :found("{admin_id}", Int(Job.stage_manager)))
  }

  auth.by_hash(request.bearer(), hash => {
    owner = Members.whole().find_by_token<TokenOwner>("token_hash", hash) else return :unknown
    :found("{owner.id}", Int(owner.job))
  })
}

// ## Tables

pub type Members {}
Members is tables.Shared { name = "member" }

pub fn members(_: Staff<Text>) -> sql.Rows<Members> { Members.rows().read_only() }
pub fn members_to_change(_: StageManager) -> sql.Writable<Members, sql.Everyone> { Members.rows() }

// Every member may read the stops and the plays.

pub type Stops {}
Stops is tables.Shared { name = "stop" }

pub fn stops() -> sql.Rows<Stops> { Stops.rows().read_only() }
pub fn stops_to_change(_: StageManager) -> sql.Writable<Stops, sql.Everyone> { Stops.rows() }

pub type Plays {}
Plays is tables.Shared { name = "play" }

pub fn plays() -> sql.Rows<Plays> { Plays.rows().read_only() }
pub fn plays_to_change(_: StageManager) -> sql.Writable<Plays, sql.Everyone> { Plays.rows() }

pub type Roles {}
Roles is tables.Shared { name = "role" }

pub fn roles() -> sql.Rows<Roles> { Roles.rows().read_only() }
pub fn roles_to_change(_: StageManager) -> sql.Writable<Roles, sql.Everyone> { Roles.rows() }

pub type Scenes {}
Scenes is tables.Shared { name = "scene" }

pub fn scenes() -> sql.Rows<Scenes> { Scenes.rows().read_only() }
pub fn scenes_to_change(_: StageManager) -> sql.Writable<Scenes, sql.Everyone> { Scenes.rows() }

pub type Appearances {}
Appearances is tables.Shared { name = "appearance" }

pub fn appearances() -> sql.Rows<Appearances> { Appearances.rows().read_only() }

pub fn appearances_to_change(_: StageManager) -> sql.Writable<Appearances, sql.Everyone> {
  Appearances.rows()
}

// A member's reports are their own to change. Staff can only read them.

pub type Parts {}

Parts is tables.OfMember {
  name = "part"
  member_column = "member_id"
}

pub fn own_parts(me: SignedIn<Text>) -> sql.Writable<Parts> { Parts.writable(me.owner()) }

pub fn parts(staff: Staff<Text>) -> sql.Rows<Parts> { Parts.whole().for_staff(staff).read_only() }
pub fn parts_for_manager(_: StageManager) -> sql.Rows<Parts> { Parts.whole().shared().read_only() }

pub type TravelDates {}

TravelDates is tables.OfMember {
  name = "travel_date"
  member_column = "member_id"
}

pub fn own_dates(me: SignedIn<Text>) -> sql.Writable<TravelDates> {
  TravelDates.writable(me.owner())
}

pub fn travel_dates(staff: Staff<Text>) -> sql.Rows<TravelDates> {
  TravelDates.whole().for_staff(staff).read_only()
}
