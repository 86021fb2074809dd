// Canceled bookings and withdrawn slots are kept, so without a quota one account could fill the
// database. Each request counts as one write, and a batch as one for each row that it saves.
// counted_routes.stet applies this to a route.
import error
import server/http
import server/rate
import server/slots
import ./batches

const writes = rate.Rate { name: "writes", n: 5_000, per: 24h }

// How long a charge waits for a batch of the same account's to be saved.
const longest_wait_for_turn = 20s

pub fn charge_request(account: Str) { in_turn(account, () => rate.enforce(writes, account)) }

// The request's own charge covers a batch's first row, and this charges for the rest. A charge
// can't be refunded, so that's only done once they're saved. If they don't fit in the quota, `save`
// is given the 429 to fail with.
pub fn charge_batch(
  account: Str,
  rows: Int,
  save: fn(error.Error?) -> http.Response fails error.Error,
) -> http.Response {
  in_turn(account, () => batches.throttle(() => {
    response = save(over_quota_error(account, rows))
    if response.status == 201 and not response.is_repeat {
      _ = rate.spend(writes, account, rows - 1)
    }

    response
  }))
}

fn over_quota_error(account: Str, rows: Int) -> error.Error? {
  if rows - 1 <= rate.remaining(writes, account).n { return none }
  rate.over_limit_error(writes, account, rows)
}

// An account's charges take turns, so that nothing spends the room that a batch has counted on.
fn in_turn<R>(account: Str, f: fn() -> R fails error.Error) -> R {
  slots.run_when_free("writes by {account}", () => 1, longest_wait_for_turn, f)
    else fail error.unavailable("Your other writes are still being saved.")
}
