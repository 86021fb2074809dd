// When a request reached the service. That's usually the instant that `sign_in` sees it. But while
// a crowd is signing in, the library may hold others back unseen until some of them finish. One
// that turns up just then may have been waiting all along, and gets the benefit of the doubt.

// The library runs at least this many before it holds any back.
const crowd = 64

// It refuses a request that has waited longer than this.
const longest_wait = 30s

pub locked port SignIns = Backlog { begin, end, arrival }
default SignIns = Backlog {}

pub type Backlog {
  running: Int = 0,
  crowded_at: Moment = Moment.epoch(),
  drained_at: Moment = Moment.epoch(),
}

// Counts as a sign-in until it's dropped.
pub unique type SigningIn {} cleanup SignIns.end(Clock.now())

pub fn Backlog.begin(edit self, now: Moment) -> SigningIn {
  if @running < crowd and now >= @drained_at { @crowded_at = now }
  @running += 1
  SigningIn {}
}

pub fn Backlog.end(edit self, now: Moment) {
  // Those that were held back come out at once, but a long queue takes a while to drain.
  if @running >= crowd { @drained_at = now + min(now - @crowded_at, 1s) }
  @running -= 1
}

// The earliest that a request which is first seen whole at `now` can have arrived.
pub fn Backlog.arrival(self, now: Moment) -> Moment {
  // That never counts against the caller, and there's a limit to what they can gain.
  claim result <= now and now - result <= 30s

  if now < @drained_at { min(max(@crowded_at, now - longest_wait), now) } else { now }
}
