# Lesson pack credit service

An HTTP service on Postgres, where students book tutors with lesson credits that expire.

- The administrator adds students and tutors, hands out their tokens, and issues packs of credits.
- Tutors offer slots. Booking one takes the student's soonest-expiring credit that's still valid when the lesson starts, and the oldest of any that tie.
- A student who cancels **at least 24 hours** ahead gets the credit back, in its own pack and with its expiration unchanged. Any later, it's forfeited. Either way the slot reopens.
- If the tutor cancels, the credit comes back with **14 days** added to its expiration, and the slot is withdrawn. The rest of the pack isn't extended.
- With the same 24 hours' notice, a student can **move** a lesson to another of its tutor's slots, in one step. Its credit carries over, unless that has expired by the new time, or an unused one that's valid then expires sooner. In those cases the move takes the soonest-expiring valid credit, like any booking, and gives the old one back. If none is valid, it gets `no_credit`.
- A cancellation or a move is judged at the instant that its **whole request reached the service**, which is shown as `canceled_at`. The time that it takes to send counts against the caller, and the service's own delay doesn't.
- A tutor can offer a **term** of weekly slots, and a student can preview and book several slots as a **course**. Each is saved whole or not at all, and a course's lessons follow the same rules as single ones.

The service can't always tell when a request arrived:
- While 64 or more requests are waiting to sign in, others may be queued unseen. So one that turns up as that crowd clears, or within a second after, is dated when the crowd formed. That favors the caller, by 30 seconds at most.
- It doesn't see a request that's still in a proxy, or pipelined behind another on its connection. Nor does it while its process is paused or starved of CPU, or has run out of connections or memory. It has no earlier time to go by then.

A request that it can't carry out in 30 seconds gets a 5xx. A request that wasn't saved doesn't count as notice, and its retry is judged at its own arrival. The administrator can issue another credit.

## Running it

Build it with `stet release`, which writes the program to out/. It needs Postgres 14 or later, and creates its own tables. Any number of copies can share the database.

    export DATABASE_URL=postgres://app:secret@localhost/school
    export ADMIN_TOKEN=$(openssl rand -hex 16)
    out/main &    # listens on 127.0.0.1:8080, unless you set HOST and PORT

If it's called by a domain name, list that in `HOSTS`. Then, with curl, jq and GNU date:

    api() { token=$1 path=$2; shift 2; curl -s "127.0.0.1:${PORT:-8080}$path" -H "Authorization: Bearer $token" "$@"; }
    in_days() { date -u -d "+$1 days" +%FT%TZ; }

    api $ADMIN_TOKEN /accounts --json '{"name": "Ann", "role": "student"}'
    api $ADMIN_TOKEN /accounts --json '{"name": "Tom", "role": "tutor"}'
    ANN=$(api $ADMIN_TOKEN /accounts/1/token -X POST | jq -r .token)
    TOM=$(api $ADMIN_TOKEN /accounts/2/token -X POST | jq -r .token)

    api $ADMIN_TOKEN /packs --json '{"student_id": 1, "size": 3, "expires_at": "'$(in_days 10)'"}'
    api $TOM /slots --json '{"starts_at": "'$(in_days 3)'", "minutes": 60}'
    api $ANN /bookings --json '{"slot_id": 1}'
    api $TOM /bookings/1/cancel -X POST
    api $ANN /packs/1                             # one credit now outlives the other two
    api $ADMIN_TOKEN /reports/expiring-credits    # Ann has two about to expire, and last booked Tom

## Routes

| Route | Who | What it does |
|-|-|-|
| `POST /accounts` | admin | Adds `{name, role}`, where the role is `student` or `tutor` |
| `POST /accounts/:id/token` | admin | Makes a token, which is shown once, and ends the last one |
| `GET /accounts?role=` | all | Lists the tutors, and the students that the caller may see |
| `GET /me` | student, tutor | Shows the caller's account |
| `POST /packs` | admin | Issues `{student_id, size, expires_at}` |
| `GET /packs?student_id=` | its student, admin | Lists packs, with how many credits are `available` |
| `GET /packs/:id` | its student, admin | Shows each credit's expiration and state: `available`, `spent`, `forfeited` or `expired` |
| `POST /slots` | tutor | Offers `{starts_at, minutes}` |
| `POST /slots/weekly` | tutor | Offers a term, `{first, zone, minutes, weeks, skip}`, and replies with `{slots}` |
| `GET /slots?tutor_id=&from=` | all | Lists open slots, soonest first |
| `DELETE /slots/:id` | its tutor | Withdraws a slot that isn't booked |
| `POST /bookings` | student | Books `{slot_id}` |
| `GET /bookings?student_id=&tutor_id=&course_id=&from=`, `GET /bookings/:id` | either side, admin | Shows bookings, with their `course_id`, which is null for a single one, and their status: `booked`, `canceled_with_notice`, `canceled_late` or `canceled_by_tutor` |
| `POST /bookings/:id/cancel` | either side | Cancels a lesson that hasn't started |
| `POST /bookings/:id/move` | its student | Moves a lesson to `{slot_id}`. The old booking becomes `canceled_with_notice`, and the reply is a new one, with the same `course_id`. It's refused if that course already has 500 bookings, counting canceled ones |
| `POST /courses` | student | Books `{slot_ids}`, which are 1 to 52 of one tutor's slots, in order of start. It replies with `{id, student_id, tutor_id, bookings}` |
| `POST /courses/preview` | student | Takes the same, and saves nothing. Each of its `{lessons}` has the `pack_id` and `credit_id` that would pay, or else a `problem` |
| `GET /courses/:id` | either side, admin | Shows a course, with its canceled and moved lessons too, soonest first and then in the order they were made |
| `POST /courses/:id/cancel` | either side | Cancels the lessons that are still to come. The body is `{}`, or has `{from, until}`, which are each optional, and limit that to those that start at or after `from` and before `until`. Any query parameter gets `bad_query` |
| `GET /reports/expiring-credits?within_days=14&order=urgency` | admin | Lists the students whose unused credits expire within that time, each with the tutor they last booked. The most urgent are first, or with `order=student` they're by rising `student_id` |
| `GET /healthz` | anyone | Says that the server is up |

**To reach everyone in the report, read it with `order=student`.** Each page is read afresh, and a student's urgency changes with their credits. So by urgency, one can move onto a page that you've read and be missed, or appear twice. Their id never changes, so by student nobody appears twice, and nobody is missed who belongs in it from the first page to the last.

A term's `first` is a local date and time, such as `2027-03-02T16:00`, in an IANA `zone` such as `America/New_York`. It has a slot at that local time for 1 to 52 `weeks`, except on the dates in the optional list `skip`. A time that occurs twice means the earlier, and one that the clocks jump over moves later by the jump. The zones' rules are built into the program, so rebuild it with a newer Stet when a country changes its own.

Other times are RFC 3339, and every query parameter is optional. Unknown ones are ignored, except in a course's cancellation. A list is `{items, next}`, with up to 100 items or `limit`. Pass `next` as `after` for the following page, which is read afresh. To retry a write safely, send it with an `Idempotency-Key` header. For 24 hours, a retry of a write that was saved gets its first reply, even if the caller's quota is spent.

A refusal is `{error}`. The school's own also have a `code`: `bad_expiry`, `bad_start`, `bad_zone`, `bad_skip`, `bad_query` or `mixed_tutors` with a 400, and `no_credit`, `slot_taken`, `student_busy`, `tutor_busy`, `started`, `already_canceled`, `too_late`, `too_many_moves` or `nothing_to_cancel` with a 409. A term or a course gets the refusal of its earliest slot that has one. A move is refused first for its lesson (404, `already_canceled`, `started`, `too_late`, `too_many_moves`), then for a missing slot or `mixed_tutors`, and then as any booking is. NOTES.md has the limits on sizes and writes.

## What's proved and what's tested

The numbers point to the rules in NOTES.md. Only the parts of them that are listed here are proved.

**Where all the proofs stop:**
- They can't see into SQL. Below, "found" means what a lookup returned, and "saved" means handed to the function that writes it. That the right rows are read and written is checked by the database or tested.
- They begin once a request has been let in and read. They trust sign-in, the clock and the time that a request is said to have arrived.
- Any request can still fail from a panic, the CPU limit or a database error.
- That a term, a course or a move stays whole through races and failures (9) is up to its transaction, and is only tested.
- The status and code that a refusal is sent with are only tested.

**Proved of a single booking** (1, 2), in src/rules.stet and src/bookings.stet:
- A request saves one booking at most, for the caller and the slot that they asked for, and only before it starts. The reply is the saved booking.
- It takes the soonest-expiring credit that's valid when the lesson starts, of those that were found for that student.
- It's only refused if the slot isn't on offer, has started or is taken, if the student has another lesson then, or if none of those credits is valid.

**Proved of canceling** (3, 4, 13), in the same files:
- It's judged and dated at the request's arrival, and not at any later reading of the clock.
- A lesson that's found for the caller is canceled exactly if it's still booked and hasn't started.
- A student's cancellation counts as late exactly if it gives under 24 hours' notice, and leaves the credit's expiration alone. A tutor's is never late, and adds exactly 14 days to any expiration before the year 10000.
- No cancellation shortens a credit's life, and a credit that was valid for the lesson hasn't expired when it's canceled.
- That outcome is what's saved, once, for the booking that was asked for and the credit that was found with it. The reply is the saved booking. The slot is withdrawn exactly if the tutor cancels.

That the credit can then be used again, unless the cancellation was late, is only tested. So is that a student's canceled slot reopens.

**Proved of terms and courses** (9, 10, 11), in src/slots.stet, src/rules.stet and src/courses.stet:
- A term only succeeds if it has saved as many slots as it has weeks that aren't skipped.
- A course is planned lesson by lesson. Each takes the soonest-expiring valid credit that's left, of those that were found for that student, so no credit pays for two. A lesson only gets `no_credit` if no valid one is left, and one that has another problem takes no credit.
- A preview shows the plan that booking would follow.
- Nothing of a course is saved unless the plan pays for every lesson. Each is then saved with the plan's credit, and the course only succeeds once all of them are.
- Canceling a course cancels each lesson that was found and asked for, and no other, as if the caller had canceled them singly at the request's arrival. Once its query and body have been accepted, it's only refused if the course isn't found, there's no such lesson, or canceling one fails.

These are only tested:
- That a valid term, course or preview is accepted.
- The times of a term's slots, and that a course is planned soonest first.
- Which problems other than `no_credit` a lesson has, and which of two credits that tie is taken first.
- That booking just the lessons that a preview allows takes the credits that it showed.

**Proved of moving** (2, 9, 12, 13), in src/rules.stet and src/bookings.stet:
- A move only succeeds once it has saved one cancellation and one booking, and the reply is that booking. Unless saving the booking fails, a move that's refused has saved neither.
- The cancellation is of the lesson that was found for the caller, which is booked, and was at least 24 hours away at the request's arrival. It's saved as `canceled_with_notice`, with its credit unchanged.
- The booking is for the caller and the slot that they asked for, which hadn't started by then, and has the old one's tutor and course.
- It never adds to a course that was found to have 500 bookings. Counting them, and that the limit holds when moves race, are only tested.
- It takes the soonest-expiring valid credit, of the lesson's own and those that were found for that student. That's the lesson's own whenever it's valid and no valid one expires sooner.
- It's only refused because of the lesson (not found, not booked, under 24 hours away or in a course that was found to be full), because of the slot (not on offer, another tutor's, or ruled out by the checks of any booking), or because none of those credits is valid. The order of those refusals is only tested.

**Proved of callers** (6, 8), in src/main.stet: a booking, a move, a course, a cancellation, an offer or a withdrawal is only saved once the caller's token has passed a check in the same transaction. It's saved as the person that the check found, and in their role. The check itself is only tested.

**Proved of arrival** (13), in src/arrival.stet: the allowance for a crowd never dates a request later than it was seen, or over 30 seconds earlier. That it's seen once its last byte has come, and before any wait for the database, is only tested. So is when the allowance is made.

**Proved of the quota** (14), in src/main.stet: a request is only charged from inside the function that deals with retries. That this finds a saved write, and then charges nothing, is only tested.

**Checked by the compiler:** only the functions that src/main.stet lists write to the school's tables, and only the proved handlers reach the ones that save a booking or a cancellation. A preview can't write (11). Statements can only take their tables from src/access.stet. A route that writes can't take the caller that skips the token's second check.

**Checked by the database at each commit,** and not proved. src/database.tests tries to break each of these:
- No credit is spent twice, or spent again once it's forfeited. A booking has one of its student's own credits, which is valid when the lesson starts (1).
- A new booking has the soonest-expiring of all the student's credits that are unused and valid, and the oldest of those that tie (2). The one exception is that a tie may go to a moved lesson's own credit.
- A booking begins as booked, and is never deleted, or given another credit or slot. Its cancellation is final, and is dated before the lesson. A student's is late exactly if that date gives under 24 hours' notice (1, 3).
- A credit's expiration is always its pack's, plus 14 days for each of its lessons that a tutor canceled. A credit never changes pack or is deleted, and a pack's student and dates never change (3, 4).
- Nobody has two lessons at once, and no slot is both booked and withdrawn (5).
- A course's lessons all have its student and its tutor, and a booking never joins or leaves a course.

The database takes the server's word for who canceled and when, and doesn't stop someone who can truncate or alter its tables. Nor does it stop a credit from being added to a pack that's already issued, which no route does.

**Only tested:** sign-in and who may see, cancel, move or issue what (6), the report and its pages (7), that a query stops a course's cancellation, that a replaced token is refused (8), the quota, what it counts and that it never stops a cancellation or a preview, the lists and the credits' states that they show, and that the lookups give no reason to refuse a valid request. The tests compare the server with a plain model of the school, try every route as every role, retry through crashes and lost replies, hold up the database under a crowd of requests, race two real copies of the server on one database, and time its reads among 20,000 students and 300,000 bookings. They also play scenes with and without a secret, to see that no reply gives away a student's other pack or who booked a slot. But ids count up, so their gaps show how many accounts, packs, credits, bookings and courses the school has, and how large a pack is.
