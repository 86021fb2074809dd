// The administrator issues packs of credits, and students see what's left of theirs.
import error
import format
import json { Json }
import sql { Row }
import server/db { Page, Tx }
import server/http { Created }
import server/owned
import server/row
import server/verbs { Verbs }
import ./access
import ./callers { Admin, Student, User }
import ./rules

pub fn add_routes(edit router: http.Router<callers.Identity>) {
  router.change("POST /packs", issue_pack)
  router.query("GET /packs", list_packs)
  router.query("GET /packs/:id", show_pack)
}

pub type State = available | spent | forfeited | expired

// A credit starts with its pack's expiration, but has its own, so that it can be extended alone.
pub data Credit is Json, Row {
  id: Int,
  pack_id: Int,
  student_id: Int,
  expires_at: Moment,
  state: State,
}

data Pack is Json, Row { id: Int, student_id: Int, issued_at: Moment, expires_at: Moment }

// The credits that this user can see. This is the one place that works out a credit's state.
fn credits(user: User, now: Moment) -> sql.Rows<Credit> {
  """
    select credit.id, credit.pack_id, credit.student_id, credit.expires_at,
      case
        when booking.status = 'booked' then 'spent'
        when booking.id is not null then 'forfeited'
        when credit.expires_at <= {now} then 'expired'
        else 'available'
      end as state
    from {access.visible_credits(user)}
    left join {access.visible_bookings(user)} on booking.credit_id = credit.id and booking.holds_credit
    """
}

// The state implies the test of `expires_at`, which is there so that Postgres can use an index.
pub fn available_credits(user: User, now: Moment) -> sql.Rows<Credit> {
  credits(user, now).where("state = 'available' and expires_at > {now}")
}

// Credits that expire together are as good as each other, so this returns only the oldest of each,
// as many as there are lessons to pay for.
pub fn credits_to_choose_from(
  edit tx: Tx,
  student: Student,
  now: Moment,
  lessons: Int,
) -> List<rules.Credit> {
  tx.all<rules.Credit>("""
    select id, pack_id, expires_at from (
      select id, pack_id, expires_at, row_number() over (partition by expires_at order by id) as place
      from {available_credits(student.as_user(), now)} credit) credit
    where place <= {lessons}
    order by expires_at, id
    """)
}

data PackDetails is Json { pack: format.Flat<Pack>, credits: List<Credit> }

fn details(edit tx: Tx, user: User, take pack: Pack) -> PackDetails {
  in_pack = tx.all<Credit>(
    "select * from {credits(user, Clock.now())} credit where pack_id = {pack.id} order by id"
  )
  PackDetails { pack: format.Flat(pack), credits: in_pack }
}

const longest_life = 24h * 36_525

type PackSize = Int where 1 <= it <= 1_000
data NewPack is Json { student_id: Int, size: PackSize, expires_at: Moment }

fn issue_pack(admin: Admin, edit tx: Tx, new: NewPack) -> Created<PackDetails> {
  now = Clock.now()
  error.check(
    now < new.expires_at <= now + longest_life,
    "A pack has to expire in the next 100 years.",
    code: "bad_expiry",
  )
  students = access.all_accounts(admin).where("role = 'student'")
  if tx.one<Int>("select id from {students} where id = {new.student_id}") is none {
    fail error.not_found("There's no such student.")
  }

  pack = row.required(tx.execute_one<Pack>("""
    insert into {access.all_packs(admin)} (student_id, issued_at, expires_at)
    values ({new.student_id}, {now}, {new.expires_at})
    returning *
    """))
  credit = NewCredit { pack_id: pack.id, student_id: pack.student_id, expires_at: pack.expires_at }
  _ = tx.insert_all(access.all_credits(admin), List.filled(new.size, credit))
  Created(details(edit tx, callers.admin_as_user(admin), pack))
}

data NewCredit is Row { pack_id: Int, student_id: Int, expires_at: Moment }

fn show_pack(user: User, edit tx: Tx, id: Int) -> PackDetails {
  pack = error.found(tx.find<Pack>(access.visible_packs(user), id))
  details(edit tx, user, pack)
}

data Filter is http.Query { student_id: Int? = none }

data PackSummary is Json, Row {
  id: Int,
  student_id: Int,
  issued_at: Moment,
  expires_at: Moment,
  size: Int,
  available: Int,
}

fn list_packs(
  user: User,
  edit tx: Tx,
  filter: Filter,
  paging: owned.Wanted<100>,
) -> Page<PackSummary> {
  var packs = access.visible_packs(user)
  if filter.student_id is some(id) { packs = packs.where("student_id = {id}") }
  summaries: sql.Rows<PackSummary> = """
    select pack.id, pack.student_id, pack.issued_at, pack.expires_at, counts.size, counts.available
    from {packs} cross join lateral (
      select count(*) as size, count(*) filter (where credit.state = 'available') as available
      from {credits(user, Clock.now())} credit where credit.pack_id = pack.id) counts
    """
  tx.page<PackSummary>(summaries, "id", paging.page())
}
