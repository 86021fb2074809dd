# Lesson pack credit service

An HTTP service on Postgres, where students book tutors with lesson credits that expire.

- The administrator adds students and tutors, hands out their tokens, and issues packs of credits.
- Tutors offer slots. Booking one takes the student's soonest-expiring credit that's still valid when the lesson starts.
- A student who cancels **at least 24 hours** ahead gets the credit back, in its own pack and with its expiration unchanged. Any later, it's forfeited. Either way the slot reopens.
- If the tutor cancels, the credit comes back with **14 days** added to its expiration, and the slot is withdrawn. The rest of the pack isn't extended.

## Running it

Build it with `stet release`, which writes the program to out/. It needs Postgres 14 or later, and creates its own tables. Any number of copies can share the database.

    export DATABASE_URL=postgres://app:secret@localhost/school
    export ADMIN_TOKEN=$(openssl rand -hex 16)
    out/main &    # listens on 127.0.0.1:8080, unless you set HOST and PORT

If it's called by a domain name, list that in `HOSTS`. Then, with curl, jq and GNU date:

    api() { token=$1 path=$2; shift 2; curl -s "127.0.0.1:${PORT:-8080}$path" -H "Authorization: Bearer $token" "$@"; }
    in_days() { date -u -d "+$1 days" +%FT%TZ; }

    api $ADMIN_TOKEN /accounts --json '{"name": "Ann", "role": "student"}'
    api $ADMIN_TOKEN /accounts --json '{"name": "Tom", "role": "tutor"}'
    ANN=$(api $ADMIN_TOKEN /accounts/1/token -X POST | jq -r .token)
    TOM=$(api $ADMIN_TOKEN /accounts/2/token -X POST | jq -r .token)

    api $ADMIN_TOKEN /packs --json '{"student_id": 1, "size": 3, "expires_at": "'$(in_days 10)'"}'
    api $TOM /slots --json '{"starts_at": "'$(in_days 3)'", "minutes": 60}'
    api $ANN /bookings --json '{"slot_id": 1}'
    api $TOM /bookings/1/cancel -X POST
    api $ANN /packs/1                             # one credit now outlives the other two
    api $ADMIN_TOKEN /reports/expiring-credits    # Ann has two about to expire, and last booked Tom

## Routes

| Route | Who | What it does |
|-|-|-|
| `POST /accounts` | admin | Adds `{name, role}`, where the role is `student` or `tutor` |
| `POST /accounts/:id/token` | admin | Makes a token, which is shown once, and ends the last one |
| `GET /accounts?role=` | all | Lists the tutors, and the students that the caller may see |
| `GET /me` | student, tutor | Shows the caller's account |
| `POST /packs` | admin | Issues `{student_id, size, expires_at}` |
| `GET /packs?student_id=` | its student, admin | Lists packs, with how many credits are `available` |
| `GET /packs/:id` | its student, admin | Shows each credit's expiration and state: `available`, `spent`, `forfeited` or `expired` |
| `POST /slots` | tutor | Offers `{starts_at, minutes}` |
| `GET /slots?tutor_id=&from=` | all | Lists open slots, soonest first |
| `DELETE /slots/:id` | its tutor | Withdraws a slot that isn't booked |
| `POST /bookings` | student | Books `{slot_id}` |
| `GET /bookings?student_id=&tutor_id=&from=`, `GET /bookings/:id` | either side, admin | Shows bookings, with their status: `booked`, `canceled_with_notice`, `canceled_late` or `canceled_by_tutor` |
| `POST /bookings/:id/cancel` | either side | Cancels a lesson that hasn't started |
| `GET /reports/expiring-credits?within_days=14` | admin | Lists the students whose unused credits expire within that time, most urgent first, each with the tutor they last booked |
| `GET /healthz` | anyone | Says that the server is up |

Times are RFC 3339, and every query parameter is optional. A list is `{items, next}`, with up to 100 items or `limit`. Pass `next` as `after` for the following page. To retry a write safely, send it with an `Idempotency-Key` header.

A refusal is `{error}`. The school's own also have a `code`: `bad_expiry` or `bad_start` with a 400, and `no_credit`, `slot_taken`, `student_busy`, `tutor_busy`, `started` or `already_canceled` with a 409. NOTES.md has the limits and the open questions.

## What's proved and what's tested

The numbers are those of the rules in NOTES.md.

**Proved of booking** (1, 2), in src/rules.stet and src/bookings.stet:
- A request saves one booking at most, for the caller and the slot that they asked for, and only before it starts. The reply is the saved booking.
- It takes the soonest-expiring credit that's valid when the lesson starts, of those that were found for that student.
- Once a student's request reaches the handler, it's only turned away if a lookup or the save fails, the slot isn't on offer, has started or is taken, they have another lesson then, or none of those credits is valid.

**Proved of canceling** (3, 4), in the same files:
- Once a request reaches the handler, and the lesson that it names is found for the caller, it's canceled exactly if it's still booked and hasn't started.
- A student's cancellation counts as late exactly if it gives under 24 hours' notice, and leaves the credit's expiration alone. A tutor's is never late, and adds exactly 14 days to any expiration before the year 10000.
- No cancellation shortens a credit's life, and a credit that was valid for the lesson hasn't expired when it's canceled.
- That outcome is what's saved, once, for the booking that was asked for and the credit that was found with it. The reply is the saved booking. The slot is withdrawn exactly if the tutor cancels.

**Proved of callers** (6, 8), in src/main.stet: a booking, a cancellation, an offer or a withdrawal is only saved after the function that checks the caller's token has passed in the same transaction, and it's saved as the person and in the role that this returned. The check itself is only tested.

**Where the proofs stop:** they can't see into SQL. "Found" means what a lookup returned, and "saved" means passed to the function that has the statement. That those statements read and write the right rows is checked by the database or tested, as below. The proofs also trust sign-in and the clock, and don't rule out a panic or a failed commit. A cancellation's statements are sent with the commit, so that includes their failure.

**Checked by the compiler:** only the functions that src/main.stet lists write to the school's tables, and only the two proved handlers call the ones that save a booking or a cancellation. Statements can only take their tables from src/access.stet. A route that writes can't take the caller that skips the token's second check.

**Checked by the database at each commit,** and not proved. src/database.tests tries to break each of these:
- No credit is spent twice, or spent again once it's forfeited. A booking has one of its student's own credits, which is valid when the lesson starts (1).
- A new booking has the soonest-expiring of all the student's credits that are unused and valid, and the oldest of those that tie (2).
- A booking begins as booked, and is never deleted, or moved to another credit or slot. Its cancellation is final, and is dated before the lesson. A student's is late exactly if that date gives under 24 hours' notice (1, 3).
- A credit's expiration is always its pack's, plus 14 days for each of its lessons that a tutor canceled. A credit never changes pack or is deleted, and a pack's student and dates never change (3, 4).
- Nobody has two lessons at once, and no slot is both booked and withdrawn (5).

The database takes the server's word for who canceled and when, and doesn't stop someone who can truncate or alter its tables. Nor does it stop a credit from being added to a pack that's already issued, which no route does.

**Only tested:** sign-in and who may see, cancel or issue what (6), the report (7), that a replaced token is refused (8), the quota and that it never stops a cancellation, the lists and the credits' states that they show, and that the lookups give no reason to refuse a valid request. The tests compare the server with a plain model of the school, try every route as every role, retry through crashes and lost replies, race two real copies of it on one database, and time its reads among 20,000 students and 300,000 bookings. They also play scenes with and without a secret, to see that no reply gives away a student's other pack or who booked a slot. But ids count up, so their gaps show how many accounts, packs, credits and bookings the school has, and how large a pack is.
