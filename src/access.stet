// Who is calling, and which rows they may reach. A statement can only take a table from one of
// these functions, so a handler can't forget whose rows it's reading.

import error
import json { Json }
import keys
import sql { Row }
import server/auth
import server/db { Tx }
import server/http { SignedIn, Staff }
import server/row_ids { Id }
import server/tables
import server/verbs { NoDatabase }
import ./arrival { SignIns }
import ./counted_routes
import ./quota
import ./rules { Side }

// ## Callers

// The library ranks roles by position, and takes any from `admin` on for staff, so keep that last.
pub type Role = student | tutor | admin
pub Role is Json
pub Role is Row

pub type Admin = Staff<Identity>

pub type Who = student(Int) | tutor(Int) | admin

// Who signed in, and with which stored token. Only a request that `is_timed` has `arrived_at`.
pub type Identity { who: Who, token_hash: [u8; 32]?, arrived_at: Moment? }

// The quota and the stored replies go by this, so they outlast a token.
fn account_key(identity: Identity) -> Text {
  match identity.who {
    :student(id) | :tutor(id) => "{id}"
    :admin => "admin"
  }
}

data TokenOwner is Row { id: Int, role: Role }

// A cancellation or a move is judged at the instant that all of it has arrived.
fn is_timed(request: http.Request) -> Bool {
  request.path.ends_with("/cancel") or request.path.ends_with("/move")
}

fn arrival_of(identity: Identity) -> Moment {
  identity.arrived_at else panic("`is_timed` covers each route that takes a Party or a Mover")
}

// The administrator has no account, and their token is a setting. Every other token is stored, as
// its hash.
pub fn sign_in(request: http.SignInRequest, admin_token: keys.Key) -> auth.SignIn<Identity> {
  // The clock is read after any wait for the caller, and before any wait for the database.
  // Returning `:down` here has the library read the body, and then call this again.
  var arrived_at: Moment? = none
  if is_timed(request.without_body()) {
    if request.with_body() is none { return :down }
    arrived_at = SignIns.arrival(Clock.now())
  }

  _counted = SignIns.begin(Clock.now())
  proof = auth.verify_key("ADMIN_TOKEN", request.bearer(), admin_token) catch e {
    return auth.key_unavailable(e)
  }

  if proof is not none {
    admin = Identity { who: :admin, token_hash: none, arrived_at }
    return auth.by_proof_lookup_with_id(proof, _ => :found(admin, Int(Role.admin)), account_key)
  }

  auth.by_hash_with_id(request.bearer(), hash => {
    owner = Accounts.whole().find_by_token<TokenOwner>("token_hash", hash) else return :unknown
    who: Who = match owner.role {
      :student => :student(owner.id)
      :tutor => :tutor(owner.id)
      :admin => panic("the account table only has students and tutors")
    }

    :found(Identity { who, token_hash: hash, arrived_at }, Int(owner.role))
  }, account_key)
}

// A token may be replaced after sign-in, while its request waits for its body or its turn. So a
// write asks again, in its own transaction. The row isn't locked, or a flood of requests with a
// stolen token could hold up its replacement.
fn still_signed_in(edit tx: Tx, identity: Identity) -> Who {
  if identity.token_hash is some(hash)
      and tx.one<Int>("select id from {Accounts.rows()} where token_hash = {hash}") is none {
    fail error.new(401, "That token has been replaced.")
  }

  identity.who
}

// Anyone who's signed in. A route that writes has to take one of the other callers.
pub check User { pub who: Who }

pub User is verbs.Caller<Identity> {
  checks = []
  may_write = false
  fn admit(take by: SignedIn<Identity>, _given: (), edit _tx: NoDatabase) -> User {
    User { who: by.id.who }
  }
}

pub fn admin_as_user(_: Admin) -> User { User { who: :admin } }

pub check Student { pub id: Int }

pub Student is verbs.Caller<Identity> {
  checks = ["student"]

  fn enter(by: SignedIn<Identity>, _request: http.Request) {
    quota.charge_request(account_key(by.id))
  }

  fn admit(take by: SignedIn<Identity>, _given: (), edit tx: Tx) -> Student {
    :student(id) =
      still_signed_in(edit tx, by.id) else fail error.forbidden("Only a student can do that.")
    Student { id }
  }
}

pub Student is counted_routes.Charged {
  fn account(by: SignedIn<Identity>) -> Text { account_key(by.id) }
}

pub fn Student.as_user(self) -> User { User { who: :student(@id) } }

// A student who moves a lesson, and when their whole request arrived.
pub check Mover { pub student: Student, pub arrived_at: Moment }

pub Mover is verbs.Caller<Identity> {
  checks = ["student"]

  fn enter(by: SignedIn<Identity>, _request: http.Request) {
    quota.charge_request(account_key(by.id))
  }

  fn admit(take by: SignedIn<Identity>, given: (), edit tx: Tx) -> Mover {
    arrived_at = arrival_of(by.id)
    Mover { student: Student.admit(by, given, edit tx), arrived_at }
  }
}

pub Mover is counted_routes.Charged {
  fn account(by: SignedIn<Identity>) -> Text { account_key(by.id) }
}

// A student who asks what a booking would do. That saves nothing, so there's no quota on it.
pub check Previewer { pub student: Student }

pub Previewer is verbs.Caller<Identity> {
  checks = ["student"]
  may_write = false
  fn admit(take by: SignedIn<Identity>, _given: (), edit _tx: NoDatabase) -> Previewer {
    :student(id) = by.id.who else fail error.forbidden("Only a student can do that.")
    Previewer { student: Student { id } }
  }
}

pub check Tutor { pub id: Int }

pub Tutor is verbs.Caller<Identity> {
  checks = ["tutor"]

  fn enter(by: SignedIn<Identity>, _request: http.Request) {
    quota.charge_request(account_key(by.id))
  }

  fn admit(take by: SignedIn<Identity>, _given: (), edit tx: Tx) -> Tutor {
    :tutor(id) =
      still_signed_in(edit tx, by.id) else fail error.forbidden("Only a tutor can do that.")
    Tutor { id }
  }
}

pub Tutor is counted_routes.Charged {
  fn account(by: SignedIn<Identity>) -> Text { account_key(by.id) }
}

// A student or a tutor who cancels a lesson, and when their whole request arrived. There's no quota
// on that, since it adds no booking or slot, and a student who had to wait could lose their credit.
pub check Party { pub side: Side, pub id: Int, pub arrived_at: Moment }

pub Party is verbs.Caller<Identity> {
  checks = ["student or tutor"]
  fn admit(take by: SignedIn<Identity>, _given: (), edit tx: Tx) -> Party {
    arrived_at = arrival_of(by.id)
    match still_signed_in(edit tx, by.id) {
      :student(id) => Party { side: :student, id, arrived_at }
      :tutor(id) => Party { side: :tutor, id, arrived_at }
      :admin => fail error.forbidden("Only a student or a tutor can do that.")
    }
  }
}

pub fn Mover.as_party(self) -> Party {
  Party { side: :student, id: @student.id, arrived_at: @arrived_at }
}

pub fn Party.as_user(self) -> User {
  User { who: if @side == :student { :student(@id) } else { :tutor(@id) } }
}

pub fn Party.as_tutor(self) -> Tutor? {
  if @side == :tutor { Tutor { id: @id } } else { none }
}

// ## Accounts

pub type Accounts {}

Accounts is tables.Shared {
  name = "account"
  fixed = ["role"]
}

pub Accounts is row_ids.Table {
  Key = Int
  fn column() -> row_ids.Column { Accounts.whole().ids_in("id") }
}

pub fn all_accounts(_: Admin) -> sql.Writable<Accounts, sql.Everyone> { Accounts.rows() }

// Everyone sees the tutors, and a tutor sees the students who have booked them.
pub fn visible_accounts(user: User) -> sql.Rows<Accounts> {
  accounts = Accounts.rows().read_only()
  match user.who {
    :student(id) => accounts.where("role = 'tutor' or id = {id}")
    // Without `distinct`, Postgres reads a long history of bookings again for each student.
    :tutor(_) => accounts.where(
      "role = 'tutor' or id in (select distinct booking.student_id from {visible_bookings(user)})"
    )
    :admin => accounts
  }
}

// ## Packs and their credits

pub type Packs {}

Packs is tables.Shared {
  name = "pack"
  fixed = ["student_id", "expires_at"]
}

pub type Credits {}

Credits is tables.Shared {
  name = "credit"
  fixed = ["pack_id", "student_id"]
}

pub fn all_packs(_: Admin) -> sql.Writable<Packs, sql.Everyone> { Packs.rows() }
pub fn all_credits(_: Admin) -> sql.Writable<Credits, sql.Everyone> { Credits.rows() }

pub fn visible_packs(user: User) -> sql.Rows<Packs> {
  packs = Packs.rows().read_only()
  match user.who {
    :student(id) => packs.where("student_id = {id}")
    :tutor(_) => packs.where("false")
    :admin => packs
  }
}

pub fn visible_credits(user: User) -> sql.Rows<Credits> {
  credits = Credits.rows().read_only()
  match user.who {
    :student(id) => credits.where("student_id = {id}")
    :tutor(_) => credits.where("false")
    :admin => credits
  }
}

// ## Slots

pub type Slots {}

Slots is tables.Shared {
  name = "slot"
  fixed = ["tutor_id", "starts_at", "ends_at"]
}

fn offered() -> sql.Writable<Slots, sql.Everyone> { Slots.rows().where("not is_withdrawn") }

pub fn own_slots(tutor: Tutor) -> sql.Writable<Slots, sql.Everyone> {
  offered().restrict_to("tutor_id = {tutor.id}")
}

pub fn offered_slots(_: Student) -> sql.Rows<Slots> { offered().read_only() }

pub fn open_slots(_: User, now: Moment) -> sql.Rows<Slots> {
  offered()
    .where("starts_at > {now}")
    .where("not exists (select 1 from {uncanceled()} where booking.slot_id = slot.id)")
    .read_only()
}

// ## Bookings

pub type Bookings {}

Bookings is tables.Shared {
  name = "booking"
  fixed = [
    "slot_id", "student_id", "tutor_id", "starts_at", "ends_at", "pack_id", "credit_id",
    "course_id",
  ]
}

pub fn own_bookings(student: Student) -> sql.Writable<Bookings, sql.Everyone> {
  Bookings.rows().restrict_to("student_id = {student.id}")
}

pub fn visible_bookings(user: User) -> sql.Rows<Bookings> {
  bookings = Bookings.rows().read_only()
  match user.who {
    :student(id) => bookings.where("student_id = {id}")
    :tutor(id) => bookings.where("tutor_id = {id}")
    :admin => bookings
  }
}

pub fn bookings_of(party: Party) -> sql.Writable<Bookings, sql.Everyone> {
  Bookings.rows().where(match party.side {
    :student => "student_id = {party.id}"
    :tutor => "tutor_id = {party.id}"
  })
}

// A cancellation can reach this one credit, and not the rest of its pack.
pub fn credit_paid_for(party: Party, booking_id: Int) -> sql.Writable<Credits, sql.Everyone> {
  Credits.rows().where(
    "id in (select booking.credit_id from {bookings_of(party)} where booking.id = {booking_id})"
  )
}

fn uncanceled() -> sql.Rows<Bookings> { Bookings.rows().where("status = 'booked'").read_only() }

// Anyone may learn that a slot is booked, but not by whom.
pub fn is_slot_booked(edit tx: Tx, slot_id: Int) -> Bool {
  tx.one<Int>("select id from {uncanceled()} where slot_id = {slot_id}") is not none
}

// ## Courses

pub type Courses {}

Courses is tables.Shared {
  name = "course"
  fixed = ["student_id", "tutor_id"]
}

pub fn own_courses(student: Student) -> sql.Writable<Courses, sql.Everyone> {
  Courses.rows().restrict_to("student_id = {student.id}")
}

pub fn visible_courses(user: User) -> sql.Rows<Courses> {
  courses = Courses.rows().read_only()
  match user.who {
    :student(id) => courses.where("student_id = {id}")
    :tutor(id) => courses.where("tutor_id = {id}")
    :admin => courses
  }
}
