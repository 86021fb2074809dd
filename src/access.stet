// Which rows each caller may reach. A statement can only take a table from one of these functions,
// so a handler can't forget whose rows it's reading.

import sql { Row }
import server/db { Tx }
import server/row_ids { Id }
import server/tables
import ./callers { Admin, Party, Role, Student, Tutor, User }

// ## Accounts

pub type Accounts {}

Accounts is tables.Shared {
  name = "account"
  fixed = ["role"]
}

pub Accounts is row_ids.Table {
  Key = Int
  fn column() -> row_ids.Column { Accounts.whole().ids_in("id") }
}

pub fn all_accounts(_: Admin) -> sql.Writable<Accounts, sql.Everyone> { Accounts.rows() }

// Everyone sees the tutors, and a tutor sees the students who have booked them.
pub fn visible_accounts(user: User) -> sql.Rows<Accounts> {
  accounts = Accounts.rows().read_only()
  match user.who {
    :student(id) => accounts.where("role = 'tutor' or id = {id}")
    // Without `distinct`, Postgres reads a long history of bookings again for each student.
    :tutor(_) => accounts.where(
      "role = 'tutor' or id in (select distinct booking.student_id from {visible_bookings(user)})"
    )
    :admin => accounts
  }
}

pub data TokenOwner is Row { id: Int, role: Role }

pub fn token_owner(hash: [u8; 32]) -> TokenOwner? {
  Accounts.whole().find_by_token<TokenOwner>("token_hash", hash)
}

// The row isn't locked, or a flood of requests with a stolen token could hold up its replacement.
pub fn is_token_current(edit tx: Tx, hash: [u8; 32]) -> Bool {
  tx.one<Int>("select id from {Accounts.rows()} where token_hash = {hash}") is not none
}

// ## Packs and their credits

pub type Packs {}

Packs is tables.Shared {
  name = "pack"
  fixed = ["student_id", "expires_at"]
}

pub type Credits {}

Credits is tables.Shared {
  name = "credit"
  fixed = ["pack_id", "student_id"]
}

pub fn all_packs(_: Admin) -> sql.Writable<Packs, sql.Everyone> { Packs.rows() }
pub fn all_credits(_: Admin) -> sql.Writable<Credits, sql.Everyone> { Credits.rows() }

pub fn visible_packs(user: User) -> sql.Rows<Packs> {
  packs = Packs.rows().read_only()
  match user.who {
    :student(id) => packs.where("student_id = {id}")
    :tutor(_) => packs.where("false")
    :admin => packs
  }
}

pub fn visible_credits(user: User) -> sql.Rows<Credits> {
  credits = Credits.rows().read_only()
  match user.who {
    :student(id) => credits.where("student_id = {id}")
    :tutor(_) => credits.where("false")
    :admin => credits
  }
}

// ## Slots

pub type Slots {}

Slots is tables.Shared {
  name = "slot"
  fixed = ["tutor_id", "starts_at", "ends_at"]
}

fn offered() -> sql.Writable<Slots, sql.Everyone> { Slots.rows().where("not is_withdrawn") }

pub fn own_slots(tutor: Tutor) -> sql.Writable<Slots, sql.Everyone> {
  offered().restrict_to("tutor_id = {tutor.id}")
}

pub fn offered_slots(_: Student) -> sql.Rows<Slots> { offered().read_only() }

pub fn open_slots(_: User, now: Moment) -> sql.Rows<Slots> {
  offered()
    .where("starts_at > {now}")
    .where("not exists (select 1 from {uncanceled()} where booking.slot_id = slot.id)")
    .read_only()
}

// ## Bookings

pub type Bookings {}

Bookings is tables.Shared {
  name = "booking"
  fixed = [
    "slot_id", "student_id", "tutor_id", "starts_at", "ends_at", "pack_id", "credit_id",
    "course_id",
  ]
}

pub fn own_bookings(student: Student) -> sql.Writable<Bookings, sql.Everyone> {
  Bookings.rows().restrict_to("student_id = {student.id}")
}

pub fn visible_bookings(user: User) -> sql.Rows<Bookings> {
  bookings = Bookings.rows().read_only()
  match user.who {
    :student(id) => bookings.where("student_id = {id}")
    :tutor(id) => bookings.where("tutor_id = {id}")
    :admin => bookings
  }
}

pub fn bookings_of(party: Party) -> sql.Writable<Bookings, sql.Everyone> {
  Bookings.rows().where(match party.side {
    :student => "student_id = {party.id}"
    :tutor => "tutor_id = {party.id}"
  })
}

// A cancellation can reach this one credit, and not the rest of its pack.
pub fn credit_paid_for(party: Party, booking_id: Int) -> sql.Writable<Credits, sql.Everyone> {
  Credits.rows().where(
    "id in (select booking.credit_id from {bookings_of(party)} where booking.id = {booking_id})"
  )
}

fn uncanceled() -> sql.Rows<Bookings> { Bookings.rows().where("status = 'booked'").read_only() }

// Anyone may learn that a slot is booked, but not by whom.
pub fn is_slot_booked(edit tx: Tx, slot_id: Int) -> Bool {
  tx.one<Int>("select id from {uncanceled()} where slot_id = {slot_id}") is not none
}

// ## Courses

pub type Courses {}

Courses is tables.Shared {
  name = "course"
  fixed = ["student_id", "tutor_id"]
}

pub fn own_courses(student: Student) -> sql.Writable<Courses, sql.Everyone> {
  Courses.rows().restrict_to("student_id = {student.id}")
}

pub fn visible_courses(user: User) -> sql.Rows<Courses> {
  courses = Courses.rows().read_only()
  match user.who {
    :student(id) => courses.where("student_id = {id}")
    :tutor(id) => courses.where("tutor_id = {id}")
    :admin => courses
  }
}
