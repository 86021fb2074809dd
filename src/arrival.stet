// A cancellation or a move is judged at the instant that all of it has reached the service. That's
// noted as the request signs in, and its handler gets it in a `Timed`.
import server/auth
import server/db { Tx }
import server/http { SignedIn }
import server/verbs
import ./callers { Identity, Uncounted, Writer }

// Sign-in isn't told the route, so this goes by the path.
fn is_timed(request: http.Request) -> Bool {
  request.path.ends_with("/cancel") or request.path.ends_with("/move")
}

// Calls `sign_in` with the request's arrival, or with none if its route isn't timed.
pub fn note(
  request: http.SignInRequest,
  sign_in: fn(Moment?) -> auth.SignIn<Identity>,
) -> auth.SignIn<Identity> {
  // The clock is read after any wait for the caller, and before any wait for the database.
  // Returning `:down` here has the library read the body, and then call this again.
  var arrived_at: Moment? = none
  if is_timed(request.without_body()) {
    if request.with_body() is none { return :down }
    arrived_at = SignIns.arrival(Clock.now())
  }

  _counted = SignIns.begin(Clock.now())
  sign_in(arrived_at)
}

// A caller, and when their whole request arrived.
pub check Timed<W> { pub caller: W, pub arrived_at: Moment }

pub Timed<W: Writer> is Writer {
  roles = W.roles
  fn let_in(take by: SignedIn<Identity>, edit tx: Tx) -> Timed<W> {
    arrived_at = by.id.arrived_at else panic("`is_timed` covers each route that takes a Timed")
    Timed { caller: W.let_in(by, edit tx), arrived_at }
  }
}

pub Timed<W: Uncounted> is verbs.Caller<Identity> {
  checks = W.roles
  fn admit(take by: SignedIn<Identity>, _given: (), edit tx: Tx) -> Timed<W> {
    Timed<W>.let_in(by, edit tx)
  }
}

// ## Crowds

// A request usually arrives at the instant that `note` sees it. But while a crowd is signing in,
// the library may hold others back unseen until some of them finish. One that turns up just then
// may have been waiting all along, and gets the benefit of the doubt.

// The library runs at least this many before it holds any back.
const crowd = 64

// It refuses a request that has waited longer than this.
const longest_wait = 30s

pub locked port SignIns = Backlog { begin, end, arrival }
default SignIns = Backlog {}

pub type Backlog {
  running: Int = 0,
  crowded_at: Moment = Moment.epoch(),
  drained_at: Moment = Moment.epoch(),
}

// Counts as a sign-in until it's dropped.
pub unique type SigningIn {} cleanup SignIns.end(Clock.now())

pub fn Backlog.begin(edit self, now: Moment) -> SigningIn {
  if @running < crowd and now >= @drained_at { @crowded_at = now }
  @running += 1
  SigningIn {}
}

pub fn Backlog.end(edit self, now: Moment) {
  // Those that were held back come out at once, but a long queue takes a while to drain.
  if @running >= crowd { @drained_at = now + min(now - @crowded_at, 1s) }
  @running -= 1
}

// The earliest that a request which is first seen whole at `now` can have arrived.
pub fn Backlog.arrival(self, now: Moment) -> Moment {
  // That never counts against the caller, and there's a limit to what they can gain.
  claim result <= now and now - result <= 30s

  if now < @drained_at { min(max(@crowded_at, now - longest_wait), now) } else { now }
}
