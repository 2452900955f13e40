// The admin adds billing staff and marketers.
import json { Json }
import sql { Row }
import server/db { Tx }
import server/http { Created }
import server/row
import server/row_ids { Id }
import server/verbs { Verbs }
import ./access { Admin, Job, StaffMembers }

pub fn add_routes(edit router: http.Router<Text>) { router.change("POST /staff", add_member) }

pub type Name = Text where 1 <= it.char_count() <= 200

data NewMember is Json { name: Name, role: Job }
data Member is Json, Row { id: Id<StaffMembers>, name: Text, role: Job }

fn add_member(admin: Admin, edit tx: Tx, new: NewMember) -> Created<Member> {
  Created(row.required(tx.execute_one<Member>("""
    insert into {access.staff_members(admin)} (name, role) values ({new.name}, {new.role})
    returning *
    """)))
}
