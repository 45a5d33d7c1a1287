// Who is calling, and which rows they may reach. A statement takes each table from one of these
// functions, so a handler can't reach more than its caller may.

import error
import json { Json }
import keys
import sql { Row }
import server/auth
import server/db { Tx }
import server/http { SignedIn }
import server/tables
import server/verbs

// ## Callers

// What a member does in the troupe. Anyone may also act. These are in order of rank, since the
// library knows one by its number.
pub type Job = actor | director | stage_manager
pub Job is Json
pub Job is Row

// The first migration adds this member, a stage manager who signs in with ADMIN_TOKEN.
pub const admin_id = 1

// Who a token belonged to when its request began. The admin's has no hash, and can't end.
pub type Login { member_id: Int, token_hash: List<u8>?, began: MonotonicTime }

fn Login.account(self) -> Text { "{@member_id}" }

data TokenOwner is Row { id: Int, job: Job }

// The admin's token is a setting. Every other is stored, as its hash.
pub fn sign_in(request: http.SignInRequest, admin_token: keys.Key) -> auth.SignIn<Login> {
  began = Clock.monotonic()
  proof = auth.verify_key("ADMIN_TOKEN", request.bearer(), admin_token) catch e {
    return auth.key_unavailable(e)
  }

  if proof is not none {
    admin = Login { member_id: admin_id, token_hash: none, began }
    return auth.by_proof_lookup_with_id(
      proof,
      _ => :found(admin, Int(Job.stage_manager)),
      Login.account,
    )
  }

  auth.by_hash_with_id(request.bearer(), hash => find_login(hash, began), Login.account)
}

fn find_login(take hash: [u8; 32], began: MonotonicTime) -> auth.LookupResult<Login> {
  owner = Members.whole().find_by_token<TokenOwner>("token_hash", hash) else return :unknown
  :found(Login { member_id: owner.id, token_hash: copy hash[..], began }, Int(owner.job))
}

// A token can be replaced, or its member removed, while a request's body is on its way.
fn Login.confirm(self, edit tx: Tx) {
  hash = @token_hash else return
  if tx.one<Int>("select id from {Members.rows()} where token_hash = {hash}") is none {
    fail error.new(401, "sign in to do this")
  }
}

// A handler takes one of these three. Each confirms the token once the whole request has arrived,
// and for a change, in the transaction that makes it.

pub check AnyMember { by: SignedIn<Login> }

pub AnyMember is verbs.Caller<Login> {
  checks = ["current token"]
  fn admit(take by: SignedIn<Login>, _: (), edit tx: Tx) -> AnyMember {
    by.id.confirm(edit tx)
    AnyMember { by }
  }
}

// A director or a stage manager.
pub check Staff { by: http.Staff<Login> }

pub Staff is verbs.Caller<Login> {
  checks = ["current token"]
  fn admit(take by: http.Staff<Login>, _: (), edit tx: Tx) -> Staff {
    by.id.confirm(edit tx)
    Staff { by }
  }
}

// When the request's headers arrived, which is before it waited for its body or for the database.
pub fn Staff.request_began(self) -> MonotonicTime { @by.id.began }

pub check StageManager { by: SignedIn<Login> }

pub StageManager is verbs.Caller<Login> {
  checks = ["current token"]
  role = Int(Job.stage_manager)
  fn admit(take by: SignedIn<Login>, _: (), edit tx: Tx) -> StageManager {
    by.id.confirm(edit tx)
    StageManager { by }
  }
}

// ## Tables

pub type Members {}
Members is tables.Shared { name = "member" }

pub fn members(_: Staff) -> sql.Rows<Members> { Members.rows().read_only() }
pub fn members_to_change(_: StageManager) -> sql.Writable<Members, sql.Everyone> { Members.rows() }

// Every member may read the stops and the plays.

pub type Stops {}
Stops is tables.Shared { name = "stop" }

pub fn stops() -> sql.Rows<Stops> { Stops.rows().read_only() }
pub fn stops_to_change(_: StageManager) -> sql.Writable<Stops, sql.Everyone> { Stops.rows() }

pub type Plays {}
Plays is tables.Shared { name = "play" }

pub fn plays() -> sql.Rows<Plays> { Plays.rows().read_only() }
pub fn plays_to_change(_: StageManager) -> sql.Writable<Plays, sql.Everyone> { Plays.rows() }

pub type Roles {}
Roles is tables.Shared { name = "role" }

pub fn roles() -> sql.Rows<Roles> { Roles.rows().read_only() }
pub fn roles_to_change(_: StageManager) -> sql.Writable<Roles, sql.Everyone> { Roles.rows() }

pub type Scenes {}
Scenes is tables.Shared { name = "scene" }

pub fn scenes() -> sql.Rows<Scenes> { Scenes.rows().read_only() }
pub fn scenes_to_change(_: StageManager) -> sql.Writable<Scenes, sql.Everyone> { Scenes.rows() }

pub type Appearances {}
Appearances is tables.Shared { name = "appearance" }

pub fn appearances() -> sql.Rows<Appearances> { Appearances.rows().read_only() }

pub fn appearances_to_change(_: StageManager) -> sql.Writable<Appearances, sql.Everyone> {
  Appearances.rows()
}

// A member's reports are their own to change. Staff can only read them.

pub type Parts {}

Parts is tables.OfMember {
  name = "part"
  member_column = "member_id"
}

pub fn own_parts(me: AnyMember) -> sql.Writable<Parts> { Parts.writable(me.by.owner()) }

pub fn parts(staff: Staff) -> sql.Rows<Parts> { Parts.whole().for_staff(staff.by).read_only() }
pub fn parts_for_manager(_: StageManager) -> sql.Rows<Parts> { Parts.whole().shared().read_only() }

pub type TravelDates {}

TravelDates is tables.OfMember {
  name = "travel_date"
  member_column = "member_id"
}

pub fn own_dates(me: AnyMember) -> sql.Writable<TravelDates> { TravelDates.writable(me.by.owner()) }

pub fn travel_dates(staff: Staff) -> sql.Rows<TravelDates> {
  TravelDates.whole().for_staff(staff.by).read_only()
}

// Only staff confirm roles. A member can read their own.

pub type ConfirmedRoles {}

ConfirmedRoles is tables.OfMember {
  name = "confirmed_role"
  member_column = "member_id"
}

pub fn own_roles(me: AnyMember) -> sql.Rows<ConfirmedRoles> {
  ConfirmedRoles.readable(me.by.owner())
}

pub fn confirmed_roles(staff: Staff) -> sql.Rows<ConfirmedRoles> {
  ConfirmedRoles.whole().for_staff(staff.by).read_only()
}

pub fn confirmed_roles_to_change(staff: Staff) -> sql.Writable<ConfirmedRoles, sql.Everyone> {
  ConfirmedRoles.whole().for_staff(staff.by)
}

pub type LastRequests {}
LastRequests is tables.Shared { name = "last_cast_request" }

pub fn last_requests_to_change(_: Staff) -> sql.Writable<LastRequests, sql.Everyone> {
  LastRequests.rows()
}
