// Canceled bookings and withdrawn slots are kept, so without a quota one account could fill the
// database. Each request counts as one write, and a batch as one for each row that it saves. A
// retry of a saved write doesn't count.
import codec
import error
import json { Json }
import type_parts
import server/db { Tx }
import server/http { Created, Input }
import server/marks
import server/rate
import server/repeats
import server/row_ids { Searchable }
import server/slots
import server/verbs { Caller, Outcome }
import ./access { Identity }

const writes = rate.Rate { name: "writes", n: 5_000, per: 24h }

pub fn charge_request(account: Str) { in_turn(account, () => rate.enforce(writes, account)) }

// A charge can't be refunded, so a batch's rows are only charged for once they're saved. An
// account's charges take turns, so that nothing spends the room that a batch has counted on.
fn in_turn<R>(account: Str, f: fn() -> R fails error.Error) -> R {
  slots.run_when_free("writes by {account}", () => 1, 20s, f)
    else fail error.unavailable("Your other writes are still being saved.")
}

// A caller whose `enter` calls `charge_request`.
pub trait Charged: Caller<Identity> { readonly account(by: Self.By) -> Text }

// The body of a request for several slots or bookings.
pub trait Batch {
  // How many are saved, if the request succeeds.
  readonly count(self) -> Int
}

// If thousands of batches ran at once, most would time out while they retried after conflicts.
fn among_few<R>(f: fn() -> R fails error.Error) -> R {
  slots.run_when_free("batches", () => 256, 30s, f)
    else fail error.unavailable("Too many terms and courses are being saved.")
}

// Like `router.change`, which would charge for a retry too.
pub inline fn add_route<W: Charged, A: record of Input, R: Searchable + Outcome of db.Recorded>(
  edit router: http.Router<Identity>,
  route: Route<W, A>,
  handler: pure fn(W, edit Tx, ..A) -> R fails error.Error allowing marks.InTx,
) {
  from handler

  router.writes(route.planned, call => charge_unless_retried<W, A, R>(call, () => {
    verbs.change_once<http.Router<Identity>, W, A, R>(
      call,
      repeats.key_sent(call),
      :optional,
      (caller, tx) => handler(caller, edit tx, ..call.inputs<A>()),
    )
  }))
}

// The request's own charge covers the first row, and this charges for the rest.
pub inline fn add_batch_route<W: Charged, B: Batch + Input, R: Json + Searchable + Owned>(
  edit router: http.Router<Identity>,
  route: Route<W, Inputs<B>>,
  handler: pure fn(W, edit Tx, B) -> Created<R> fails error.Error allowing marks.InTx,
) {
  from handler

  router.writes(route.planned, call => charge_unless_retried<W, Inputs<B>, Created<R>>(call, () => {
    (account, key) = (W.account(call.by), repeats.key_sent(call))

    // A body that can't be read is refused below, once the caller has been admitted.
    count = call.inputs<Inputs<B>>().body.count() catch _ { 1 }
    in_turn(account, () => among_few(() => {
      over_quota = refusal(account, count)
      response = verbs.change_once<http.Router<Identity>, W, Inputs<B>, Created<R>>(
        call,
        key,
        :optional,
        (caller, tx) => {
          saved = handler(caller, edit tx, call.inputs<Inputs<B>>().body)
          if over_quota is some(too_many) { fail too_many }
          saved
        },
      )

      if response.status == 201 and not response.is_repeat {
        _ = rate.spend(writes, account, count - 1)
      }

      response
    }))
  }))
}

// A retry of a saved write is sent its first reply. Any other request is charged, and then run.
fn charge_unless_retried<W: Charged, A: record of Input, R: Searchable + Outcome of db.Recorded>(
  call: http.Call<W.By>,
  run: fn() -> http.Response fails error.Error,
) -> http.Response {
  key = (repeats.key_sent(call) catch _ { none }) else {
    // If its key is malformed, `run` refuses it.
    W.enter(call.verified(), call.request)
    return run()
  }

  // A retry that overtook its first try would find nothing saved, so they take turns.
  sent = call.request.header_bytes("idempotency-key") else panic("the request has a key")
  slots.run_when_free("tries by {W.account(call.by)} of {codec.hex(sent)}", () => 1, 10s, () => {
    if first_reply<W, A, R>(call, key) is some(response) { return response }
    W.enter(call.verified(), call.request)
    run()
  }) else fail repeats.still_running()
}

data NotSaved {}

// Only a change can look up a key, so this begins one, and gives up if there's work to do. It fails
// if it can't tell, since a 429 would then be a guess.
fn first_reply<W: Charged, A: record of Input, R: Searchable + Outcome of db.Recorded>(
  call: http.Call<W.By>,
  key: repeats.Key,
) -> http.Response? {
  verbs.change_once<http.Router<Identity>, W, A, R>(
    call,
    key,
    :optional,
    (_, _) => fail NotSaved {},
  ) catch e {
    if e is error.Error(failure) and failure.status >= 500 { fail failure }
    none
  }
}

fn refusal(account: Str, count: Int) -> error.Error? {
  if count - 1 <= rate.remaining(writes, account).n { return none }
  rate.over_limit_error(writes, account, count)
}

pub data Inputs<B> { body: B }

pub type Route<W: Charged, A> { planned: read http.Planned<http.Writes, W.By> }

pub Route<W: Charged, A: record of Input> is FromLiteral<()> {
  fn plan(pieces: [Str], _known: [type_parts.Nothing?]) -> http.Planned<http.Writes, W.By>
      fails type_parts.Refused {
    http.plan<http.Writes, Identity, W.By>(pieces[0], W.checks, http.taken_by<A>)
  }

  fn fill(plan: http.Planned<http.Writes, W.By>, .._holes: ()) -> Route<W, A> {
    Route { planned: plan }
  }
}
