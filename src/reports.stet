// The administrator asks whose unused credits are about to expire.
import json { Json }
import sql { Row }
import server/db { Page }
import server/http
import server/owned
import server/verbs { Verbs }
import ./access
import ./callers { Admin }
import ./packs
import ./rules

pub fn add_routes(edit router: http.Router<callers.Identity>) {
  router.read("GET /reports/expiring-credits", list_expiring)
}

type Days = Int where 1 <= it <= 36_525

// A student's urgency can change between two pages, and their id can't.
type Order = urgency | student

data Options is http.Query { within_days: Days = 14, order: Order = :urgency }

// The `last_` fields are about the booking that the student made most recently, and are null if
// they've never made one.
data Expiring is Row {
  student_id: Int,
  student_name: Text,
  expiring_credits: Int,
  first_expires_at: Moment,
  last_tutor_id: Int?,
  last_tutor_name: Text?,
  last_lesson_at: Moment?,
  last_status: rules.Status?,
}

Expiring is Json { writes_null = true }

fn list_expiring(admin: Admin, options: Options, paging: owned.Wanted<100>) -> Page<Expiring> {
  now = Clock.now()
  user = callers.admin_as_user(admin)
  accounts = access.visible_accounts(user)

  // The last booking is found by `between`, and sorted by student too, so that only the index on
  // (student_id, id) has it in order. With `=`, Postgres may walk back through everyone's bookings.
  students: sql.Rows<Expiring> = """
    select expiring.student_id, student.name as student_name,
      expiring.expiring_credits, expiring.first_expires_at,
      latest.tutor_id as last_tutor_id, latest.tutor_name as last_tutor_name,
      latest.starts_at as last_lesson_at, latest.status as last_status
    from (
      select student_id, count(*) as expiring_credits, min(expires_at) as first_expires_at
      from {packs.available_credits(user, now)} credit
      where expires_at <= {now + 24h * options.within_days}
      group by student_id) expiring
    join {accounts} student on student.id = expiring.student_id
    left join lateral (
      select booking.tutor_id, tutor.name as tutor_name, booking.starts_at, booking.status
      from {access.visible_bookings(user)} join {accounts} tutor on tutor.id = booking.tutor_id
      where booking.student_id between expiring.student_id and expiring.student_id
      order by booking.student_id desc, booking.id desc limit 1) latest on true
    """
  order: sql.Order<Expiring> = match options.order {
    :urgency => "first_expires_at, student_id"
    :student => "student_id"
  }

  db.page<Expiring>(students, order, paging.page())
}
