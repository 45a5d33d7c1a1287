// The stage manager adds and removes the troupe's members, and hands out their tokens.
import error
import json { Json }
import sql { Row }
import server/auth
import server/db { Page, Tx }
import server/http { Created }
import server/owned
import server/row
import server/verbs { Verbs }
import ./access { Job, Login, Staff, StageManager }
import ./name { Name }

pub fn add_routes(edit router: http.Router<Login>) {
  router.change("POST /members", add_member)
  router.read("GET /members", list_members)
  router.change("POST /members/:id/token", replace_token)
  router.change("DELETE /members/:id", remove_member)
}

const max_members = 200

data NewMember is Json { name: Name, job: Job }
data Member is Json, Row { id: Int, name: Text, job: Job }

fn add_member(manager: StageManager, edit tx: Tx, new: NewMember) -> Created<Member> {
  members = access.members_to_change(manager)
  if row.required(tx.one<Int>("select count(*) from {members}")) >= max_members {
    fail error.conflict("The troupe has as many members as it may.", code: "too_many_members")
  }

  Created(
    tx.execute_one<Member>("""
      insert into {members} (name, name_key, job)
      values ({new.name}, {name.key(new.name)}, {new.job})
      on conflict (name_key) do nothing returning *
      """)
      else fail error.conflict("Another member has that name.", code: "name_taken")
  )
}

fn list_members(staff: Staff, paging: owned.Wanted<200>) -> Page<Member> {
  db.page<Member>(access.members(staff), "id", paging.page())
}

// The member's last token stops working.
fn replace_token(manager: StageManager, edit tx: Tx, id: Int) -> http.Response {
  refuse_admin(id)
  token = auth.new_token()
  tx.must_change(
    "update {access.members_to_change(manager)} set token_hash = {token.hash} where id = {id}"
  )
  http.json_with_token(201, "token", token)
}

fn remove_member(manager: StageManager, edit tx: Tx, id: Int) {
  refuse_admin(id)
  tx.must_change("delete from {access.members_to_change(manager)} where id = {id}")
}

// ADMIN_TOKEN always needs its member, and a stored token would outlast a change of that setting.
fn refuse_admin(id: Int) {
  if id == access.admin_id {
    fail error.conflict("The admin is managed by ADMIN_TOKEN.", code: "is_admin")
  }
}
