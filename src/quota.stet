// Canceled bookings and withdrawn slots are kept, so without a quota one account could fill the
// database. Each request counts as one write, and a batch as one for each row that it saves.
import error
import json { Json }
import type_parts
import server/db { Tx }
import server/http { Created, Input }
import server/marks
import server/rate
import server/repeats
import server/row_ids { Searchable }
import server/slots
import server/verbs { Caller }
import ./access { Identity }

const writes = rate.Rate { name: "writes", n: 5_000, per: 24h }

pub fn charge_request(account: Str) { in_turn(account, () => rate.enforce(writes, account)) }

// A charge can't be refunded, so a batch's rows are only charged for once they're saved. An
// account's charges take turns, so that nothing spends the room that a batch has counted on.
fn in_turn<R>(account: Str, f: fn() -> R fails error.Error) -> R {
  slots.run_when_free("writes by {account}", () => 1, 20s, f)
    else fail error.unavailable("Your other writes are still being saved.")
}

// A caller whose `enter` calls `charge_request`.
pub trait Charged: Caller<Identity> { readonly account(by: Self.By) -> Text }

// The body of a request for several slots or bookings.
pub trait Batch {
  // How many are saved, if the request succeeds.
  readonly count(self) -> Int
}

// If thousands of batches ran at once, most would time out while they retried after conflicts.
fn among_few<R>(f: fn() -> R fails error.Error) -> R {
  slots.run_when_free("batches", () => 256, 30s, f)
    else fail error.unavailable("Too many terms and courses are being saved.")
}

// Like `router.change`, whose handler can't reach the quota. The caller's `enter` charges for the
// first row, and this for the rest.
pub inline fn add_batch_route<W: Charged, B: Batch + Input, R: Json + Searchable + Owned>(
  edit router: http.Router<Identity>,
  route: BatchRoute<W, B>,
  handler: pure fn(W, edit Tx, B) -> Created<R> fails error.Error allowing marks.InTx,
) {
  from handler

  router.writes(route.planned, call => {
    W.enter(call.verified(), call.request)
    (account, key) = (W.account(call.by), repeats.key_sent(call))

    // A body that can't be read is refused below, once the caller has been admitted.
    count = call.inputs<Inputs<B>>().body.count() catch _ { 1 }
    in_turn(account, () => among_few(() => {
      over_quota = refusal(account, count)
      response = verbs.change_once<http.Router<Identity>, W, Inputs<B>, Created<R>>(
        call,
        key,
        :optional,
        (caller, tx) => {
          saved = handler(caller, edit tx, call.inputs<Inputs<B>>().body)
          if over_quota is some(too_many) { fail too_many }
          saved
        },
      )

      if response.status == 201 and not response.is_repeat {
        _ = rate.spend(writes, account, count - 1)
      }

      response
    }))
  })
}

fn refusal(account: Str, count: Int) -> error.Error? {
  if count - 1 <= rate.remaining(writes, account).n { return none }
  rate.over_limit_error(writes, account, count)
}

data Inputs<B> { body: B }

pub type BatchRoute<W: Charged, B> { planned: read http.Planned<http.Writes, W.By> }

pub BatchRoute<W: Charged, B: Input> is FromLiteral<()> {
  fn plan(pieces: [Str], _known: [type_parts.Nothing?]) -> http.Planned<http.Writes, W.By>
      fails type_parts.Refused {
    http.plan<http.Writes, Identity, W.By>(pieces[0], W.checks, http.taken_by<Inputs<B>>)
  }

  fn fill(plan: http.Planned<http.Writes, W.By>, .._holes: ()) -> BatchRoute<W, B> {
    BatchRoute { planned: plan }
  }
}
