// A tutoring school's API, where students book tutors with lesson credits that expire. Any number
// of copies can share the database. database.stet has the tables, callers.stet says who is calling,
// and access.stet says which rows they may reach.

import cores
import keys
import settings
import system
import server/config
import server/db { Db }
import server/http
import ./accounts
import ./arrival
import ./bookings
import ./callers { Role, Who }
import ./cancellations
import ./courses
import ./database
import ./moves
import ./packs
import ./quota
import ./reports
import ./retries
import ./slots

// Only these functions write to the school's tables.
claim never uses Db.write except [
  accounts.add_account,
  accounts.replace_token,
  packs.issue_pack,
  slots.offer,
  slots.withdraw,
  bookings.save_booking,
  cancellations.save_cancellation,
  courses.save_course,
]

// So no other route can get around what's proved of these.
claim never uses bookings.save_booking except [bookings.book, moves.move, courses.book]
claim never uses cancellations.save_cancellation except [cancellations.cancel_at, moves.move]
claim never uses cancellations.cancel_at except [cancellations.cancel, courses.cancel]

// No route charges the quota without first looking for a saved reply.
claim before quota.charge_request(_) inside retries.answer_or_run { true }
claim before quota.charge_batch(_, _, _) inside retries.answer_or_run { true }

// A student's or a tutor's write is made as the person whose token was checked in its transaction,
// and in that person's role.
claim before bookings.save_booking(_, student, _, _, _, _) inside db.change {
  callers.still_signed_in returned :student(student.id)
}

claim before courses.save_course(_, student, _) inside db.change {
  callers.still_signed_in returned :student(student.id)
}

claim before cancellations.save_cancellation(_, party, _, _, _, _) inside db.change {
  any callers.still_signed_in(_, _) returned who {
    who == if party.side == :student { Who.student(party.id) } else { Who.tutor(party.id) }
  }
}

claim before slots.offer(_, tutor, _, _) inside db.change {
  callers.still_signed_in returned :tutor(tutor.id)
}

claim before slots.withdraw(_, tutor, _) inside db.change {
  callers.still_signed_in returned :tutor(tutor.id)
}

fn add_routes(edit router: http.Router<callers.Identity>) {
  accounts.add_routes(edit router)
  packs.add_routes(edit router)
  slots.add_routes(edit router)
  bookings.add_routes(edit router)
  cancellations.add_routes(edit router)
  moves.add_routes(edit router)
  courses.add_routes(edit router)
  reports.add_routes(edit router)
  router.health("/healthz", () => true)
}

// HOSTS lists the names that the server answers to, and DATABASE_URL names the database.
fn main() {
  system.private_file_modes()  // so that this machine's other users can't read what it saves
  host = settings.host("HOST") else "127.0.0.1"
  port = settings.port("PORT") else 8080
  admin_token = Keys.get("ADMIN_TOKEN") else fail config.invalid("ADMIN_TOKEN", "it isn't set")
  if not keys.has_min_size(admin_token, 16) {
    fail config.invalid("ADMIN_TOKEN", "it's under 16 bytes, so it could be guessed")
  }

  // A request that queued before `sign_in` would be dated after its wait, so as many run at once as
  // connections and memory allow. Don't lower `max_long_running` either, since it limits how many
  // may wait for their bodies.
  http_config = http.Config { max_body: 65_536, max_running: 100_000, staff_role: Int(Role.admin) }

  // Check the settings first, since a migration can't be undone.
  http_config.validate(host)

  // Transactions behave as if they ran one at a time, across all copies of the server. So what a
  // handler has checked is still true when it commits.
  var opened = db.open_from_settings(db.all_serializable())
  opened.migrate<database.Migrations>()

  // Up to four cores serve requests. They share what's created above, and the database's
  // connections. Each has its own copy of anything that's created inside this call.
  cores.each(config.core_count(port), _ => {
    with Db = opened {
      http.serve(
        host,
        port,
        http_config,
        request => arrival.note(request, at => callers.sign_in(request, admin_token, at)),
        http.json_errors,
        add_routes,
      )
    }
  })
}
