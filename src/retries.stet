// The library only recognizes a retry inside its change. This finds out beforehand, so that a retry
// of a saved write can be answered without being charged for.
import codec
import error
import server/db
import server/http { Input }
import server/repeats
import server/row_ids { Searchable }
import server/slots
import server/verbs { Caller, Outcome }
import ./callers { Identity }

// The library has a retry wait for as long.
const longest_wait_for_first_try = 10s

// Sends a retry of a saved write its first reply, and calls `run` for any other request.
pub fn answer_or_run<W: Caller<Identity>, A: record of Input, R: Searchable + Outcome of db.Recorded>(
  call: http.Call<W.By>,
  account: Str,
  run: fn() -> http.Response fails error.Error,
) -> http.Response {
  // If its key is malformed, `run` refuses it.
  key = (repeats.key_sent(call) catch _ { none }) else return run()

  // A retry that overtook its first try would find nothing saved, so they take turns.
  sent = call.request.header_bytes("idempotency-key") else panic("the request has a key")
  tries = "tries by {account} of {codec.hex(sent)}"
  slots.run_when_free(tries, () => 1, longest_wait_for_first_try, () => {
    first_reply<W, A, R>(call, key) else run()
  }) else fail repeats.still_running()
}

data NotSaved {}

// Only a change can look up a key, so this begins one, and gives up if there's work to do. It fails
// if it can't tell, since a 429 would then be a guess.
fn first_reply<W: Caller<Identity>, A: record of Input, R: Searchable + Outcome of db.Recorded>(
  call: http.Call<W.By>,
  key: repeats.Key,
) -> http.Response? {
  verbs.change_once<http.Router<Identity>, W, A, R>(
    call,
    key,
    :optional,
    (_, _) => fail NotSaved {},
  ) catch e {
    if e is error.Error(failure) and failure.status >= 500 { fail failure }
    none
  }
}
