// Adds the routes that count against the quota. `router.change` can only charge a caller before it
// looks for a saved reply, so it would charge for a retry too. These take its steps themselves.
import error
import json { Json }
import type_parts
import server/db { Tx }
import server/http { Created, Input, SignedIn }
import server/marks
import server/repeats
import server/row_ids { Searchable }
import server/verbs { Caller, Outcome }
import ./batches { Batch }
import ./callers { Identity, Writer }
import ./quota
import ./retries

// Adds a route whose requests count once each.
pub inline fn add<W: Writer, A: record of Input, R: Searchable + Outcome of db.Recorded>(
  edit router: http.Router<Identity>,
  route: Route<W, A>,
  handler: pure fn(W, edit Tx, ..A) -> R fails error.Error allowing marks.InTx,
) {
  from handler

  router.writes(route.planned, call => {
    account = callers.account_key(call.by.id)
    retries.answer_or_run<Counted<W>, A, R>(call, account, () => {
      quota.charge_request(account)
      verbs.change_once<http.Router<Identity>, Counted<W>, A, R>(
        call,
        repeats.key_sent(call),
        :optional,
        (caller, tx) => handler(caller.writer, edit tx, ..call.inputs<A>()),
      )
    })
  })
}

// Adds a route whose requests count once for each row that they save.
pub inline fn add_batch<W: Writer, B: Batch + Input, R: Json + Searchable + Owned>(
  edit router: http.Router<Identity>,
  route: Route<W, BatchInputs<B>>,
  handler: pure fn(W, edit Tx, B) -> Created<R> fails error.Error allowing marks.InTx,
) {
  from handler

  router.writes(route.planned, call => {
    account = callers.account_key(call.by.id)
    retries.answer_or_run<Counted<W>, BatchInputs<B>, Created<R>>(call, account, () => {
      quota.charge_request(account)
      run_batch<W, B, R>(call, account, handler)
    })
  })
}

inline fn run_batch<W: Writer, B: Batch + Input, R: Json + Searchable + Owned>(
  call: http.Call<SignedIn<Identity>>,
  account: Str,
  handler: pure fn(W, edit Tx, B) -> Created<R> fails error.Error allowing marks.InTx,
) -> http.Response {
  key = repeats.key_sent(call)

  // A body that can't be read is refused below, once the caller has been admitted.
  rows = call.inputs<BatchInputs<B>>().body.count() catch _ { 1 }
  quota.charge_batch(account, rows, over_quota => {
    verbs.change_once<http.Router<Identity>, Counted<W>, BatchInputs<B>, Created<R>>(
      call,
      key,
      :optional,
      (caller, tx) => {
        // The handler's own refusals come first, and failing undoes what it has saved.
        saved = handler(caller.writer, edit tx, call.inputs<BatchInputs<B>>().body)
        if over_quota is some(too_many) { fail too_many }
        saved
      },
    )
  })
}

// The caller that the library sees on these routes. No other module can name it.
check Counted<W> { writer: W }

Counted<W: Writer> is Caller<Identity> {
  checks = W.roles
  fn admit(take by: SignedIn<Identity>, _given: (), edit tx: Tx) -> Counted<W> {
    Counted { writer: W.let_in(by, edit tx) }
  }
}

// The library reads a handler's inputs as a record, and this one lets us name a batch's body.
pub data BatchInputs<B> { body: B }

// A method and a path, which are checked against the handler when the program is built.
// `router.writes` needs that plan, and the library's own `verbs.Route` keeps it private.
pub type Route<W: Writer, A> { planned: read http.Planned<http.Writes, SignedIn<Identity>> }

pub Route<W: Writer, A: record of Input> is FromLiteral<()> {
  fn plan(
    pieces: [Str],
    _known: [type_parts.Nothing?],
  ) -> http.Planned<http.Writes, SignedIn<Identity>> fails type_parts.Refused {
    http.plan<http.Writes, Identity, SignedIn<Identity>>(pieces[0], W.roles, http.taken_by<A>)
  }

  fn fill(plan: http.Planned<http.Writes, SignedIn<Identity>>, .._holes: ()) -> Route<W, A> {
    Route { planned: plan }
  }
}
