// Runs and settlements take turns, across all copies of the server, and nothing else waits for one.
//
// A run reads everyone's rewards, so as a serializable transaction it would keep losing to
// purchases and refunds. It's at read committed, and relies on the locks in schema/run_order.stet.
import error
import server/db { Tx }
import server/http
import server/marks
import server/slots
import ./access { Billing }

// For the routes that call `in_turn`. With a time limit of their own, they don't take the slots
// that other requests run in.
pub const route_options = http.Options { time_limit: forever }

// Waits for as long as the runs ahead take, and then does `work` in one transaction.
pub fn in_turn<R>(billing: Billing, work: marks.Change<Tx, R>) -> R {
  first_in_queue(() => db.read_committed(tx => {
    take_turn(billing, edit tx)
    work(edit tx)
  }))
}

// Waiting in the database takes a connection, so only the first in this server's queue does.
fn first_in_queue<R>(work: fn() -> R fails error.Error) -> R {
  slots.run_when_free("payout run", () => 1, forever, work)
    else fail error.new(503, "it was stopped while it waited for its turn")
}

// What follows the wait has a time limit, as others are waiting for it.
fn take_turn(billing: Billing, edit tx: Tx) {
  tx.execute("select take_turn_to_pay()")
  tx.execute("select set_config('statement_timeout', '30s', true)")
  billing.confirm_token(edit tx)
}
