// The stage manager adds the troupe's members.
import error
import json { Json }
import sql { Row }
import server/db { Tx }
import server/http { Created }
import server/row
import server/verbs { Verbs }
import ./access { Job, StageManager }
import ./name { Name }

pub fn add_routes(edit router: http.Router<Text>) { router.change("POST /members", add_member) }

const max_members = 200

data NewMember is Json { name: Name, job: Job }
data Member is Json, Row { id: Int, name: Text, job: Job }

fn add_member(manager: StageManager, edit tx: Tx, new: NewMember) -> Created<Member> {
  members = access.members_to_change(manager)
  if row.required(tx.one<Int>("select count(*) from {members}")) >= max_members {
    fail error.conflict("The troupe has as many members as it may.", code: "too_many_members")
  }

  Created(
    tx.execute_one<Member>("""
      insert into {members} (name, name_key, job)
      values ({new.name}, {name.key(new.name)}, {new.job})
      on conflict (name_key) do nothing returning *
      """)
      else fail error.conflict("Another member has that name.", code: "name_taken")
  )
}
