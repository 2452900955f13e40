// The admin adds billing staff and marketers, and gives and takes away their tokens.
import json { Json }
import sql { Row }
import server/auth
import server/db { Page, Tx }
import server/http { Created }
import server/row
import server/row_ids { Id }
import server/verbs { Verbs }
import ./access { Admin, Job, StaffMembers, User }
import ./inputs { Name, Paging }

pub fn add_routes(edit router: http.Router<User>) {
  router.change("POST /staff", add_member)
  router.read("GET /staff", list_members)

  // A token is never stored, so a retry can't be sent the same one. It gets a new one.
  router.change("POST /staff/:id/token", replace_token, key: :ignored)
  router.change("DELETE /staff/:id/token", revoke_token)
}

data NewMember is Json { name: Name, role: Job }
data Member is Json, Row { id: Id<StaffMembers>, name: Text, role: Job }

fn add_member(admin: Admin, edit tx: Tx, new: NewMember) -> Created<Member> {
  Created(row.required(tx.execute_one<Member>("""
    insert into {access.staff_members(admin)} (name, role) values ({new.name}, {new.role})
    returning *
    """)))
}

fn list_members(admin: Admin, paging: Paging) -> Page<Member> {
  db.page<Member>(access.staff_members(admin), "id", paging.page())
}

fn replace_token(admin: Admin, edit tx: Tx, id: Int) -> http.Response {
  token = auth.new_token()
  members = access.staff_members(admin)
  tx.must_change("update {members} set token_hash = {token.hash} where id = {id}")
  http.json_with_token(201, "token", token)
}

fn revoke_token(admin: Admin, edit tx: Tx, id: Int) {
  tx.must_change("update {access.staff_members(admin)} set token_hash = null where id = {id}")
}
