// The table of billing staff and marketers.
import server/db

pub const create_staff_member = db.step(
  "create_staff_member",
  """
    create table staff_member (
      id bigserial primary key,
      name text not null,
      role text not null check (role in ('marketer', 'billing')),
      token_hash bytea unique)
    """,
)
