// For a scene to use the server's database as another program could. These take statements and not
// a function, because a function wouldn't see the connection that they open.
import sql
import server/db { Tx }
import server/test_db

// So that `now()` is the server's, even if the scene has stopped that clock.
const share_the_clock: Sql = "set local search_path = public, pg_catalog"

// Sends `first` and then `rest` in one transaction, which stays open during `meanwhile`.
pub fn serializable(first: [Sql], meanwhile: fn() = do_nothing, rest: [Sql] = []) {
  var connection = test_db.of_scene()
  connection.idle_transaction_timeout = none
  with db.Pool = db.new_pool(), db.Db = connection {
    db.transaction_no_retry(tx => {
      tx.execute(db.unchecked(share_the_clock))
      send_each(edit tx, first)
      meanwhile()
      send_each(edit tx, rest)
    })
  }
}

// Keeps its locks for `open_for`, so that a request which needs one stops partway through.
pub fn read_committed(statements: [Sql], open_for: Duration = 0s) {
  end = Clock.monotonic() + open_for
  with db.Pool = db.new_pool(), db.Db = test_db.of_scene() {
    db.read_committed(tx => {
      tx.execute(db.unchecked(share_the_clock))
      send_each(edit tx, statements)

      // This transaction can't sleep, but each statement takes a little of the scene's time.
      while Clock.monotonic() < end { _ = tx.one<Int>("select 1") }
    })
  }
}

pub fn do_nothing() {}

fn send_each(edit tx: Tx, statements: [Sql]) {
  for statement in statements { _ = tx.execute_and_count(db.unchecked(statement)) }
}

pub fn send(statement: Sql) { serializable([statement]) }

pub fn expect_refused(rule: Str, statement: Sql) {
  expect send(statement) fails e and "{e}".contains(rule)
}
