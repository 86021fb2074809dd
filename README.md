# Lesson pack credit service

This is an HTTP service for a tutoring school, and it keeps its data in Postgres. The administrator issues packs of lesson credits that expire. Tutors offer times, which are called slots, and students book them for one credit each. The service chooses which credit pays, decides what becomes of it when a lesson is canceled or moved, and reports whose credits are about to expire.

## Try it

You need Stet, an installed Postgres, curl 7.82 or later, jq, openssl and GNU date. Run these in one shell, in this folder. `stet run` builds the server and starts a development database for it, which can take a few minutes the first time. If it doesn't come up, server.log says why.

    export ADMIN_TOKEN=$(openssl rand -hex 16)
    stet run > server.log 2>&1 &
    until curl -sf 127.0.0.1:8080/healthz; do sleep 1; done

    api() { curl -s "127.0.0.1:8080$2" -H "Authorization: Bearer $1" -w '\n' "${@:3}"; }
    in_days() { date -u -d "+$1 days" +%FT%TZ; }

The administrator adds a student and a tutor, and gives the student five credits that expire in 30 days.

    ANN_ID=$(api $ADMIN_TOKEN /accounts --json '{"name": "Ann", "role": "student"}' | jq .id)
    TOM_ID=$(api $ADMIN_TOKEN /accounts --json '{"name": "Tom", "role": "tutor"}' | jq .id)
    ANN=$(api $ADMIN_TOKEN /accounts/$ANN_ID/token -X POST | jq -r .token)
    TOM=$(api $ADMIN_TOKEN /accounts/$TOM_ID/token -X POST | jq -r .token)
    PACK=$(api $ADMIN_TOKEN /packs \
      --json '{"student_id": '$ANN_ID', "size": 5, "expires_at": "'$(in_days 30)'"}' | jq .id)

Tom offers a slot, Ann books it, and Tom cancels. Her pack then has one credit that outlives the others by 14 days.

    SLOT=$(api $TOM /slots --json '{"starts_at": "'$(in_days 3)'", "minutes": 60}' | jq .id)
    LESSON=$(api $ANN /bookings --json '{"slot_id": '$SLOT'}' | jq .id)
    api $TOM /bookings/$LESSON/cancel -X POST
    api $ANN /packs/$PACK

Tom offers a term of four weekly slots. Ann previews the first three, and books them as a course.

    TERM_SLOTS=$(api $TOM /slots/weekly --json '{"first": "'$(date -d '+5 days' +%F)'T16:00",
      "zone": "America/New_York", "minutes": 60, "weeks": 4}' | jq -c '[.slots[].id]')
    WANTED=$(echo "$TERM_SLOTS" | jq -c '{slot_ids: .[:3]}')
    api $ANN /courses/preview --json "$WANTED"
    COURSE=$(api $ANN /courses --json "$WANTED" | jq .id)

Ann moves the course's first lesson to the fourth week, and it keeps its credit. The report then shows that one of her unused credits expires within 31 days, and that she last booked Tom.

    LESSON=$(api $ANN /courses/$COURSE | jq '.bookings[0].id')
    api $ANN /bookings/$LESSON/move --json "$(echo "$TERM_SLOTS" | jq -c '{slot_id: .[3]}')"
    api $ADMIN_TOKEN '/reports/expiring-credits?within_days=31'
    kill $!    # This stops the server.

## The school's rules

- A booking takes the student's soonest-expiring credit that's still valid when the lesson starts, and the oldest of any that tie.
- A student who cancels **at least 24 hours** ahead gets the credit back, in its own pack and with its expiration unchanged. Any later, it's forfeited. Either way the slot reopens.
- If the tutor cancels, the credit comes back with **14 days** added to its expiration, and the slot is withdrawn. The rest of the pack isn't extended.
- With the same 24 hours' notice, a student can **move** a lesson to another of its tutor's slots, in one step. Its credit carries over, unless that has expired by the new time, or an unused one that's valid then expires sooner. In those cases the move takes the soonest-expiring valid credit, like any booking, and gives the old one back. If none is valid, it gets `no_credit`.
- A cancellation or a move is judged at the instant that its **whole request reached the service**, which is shown as `canceled_at`. The time that it takes to send counts against the caller, and the service's own delay doesn't.
- A tutor can offer a **term** of weekly slots, and a student can preview and book several slots as a **course**. Each is saved whole or not at all, and a course's lessons follow the same rules as single ones.

## Running it for a school

`stet release` proves, tests and builds the program, and writes it to out/main. It needs Postgres 14 or later, and creates its own tables. Any number of copies can share the database.

Set `DATABASE_URL` to the database's address, such as `postgres://app:secret@localhost/school`, and `ADMIN_TOKEN` to a secret of at least 16 bytes. The server listens on 127.0.0.1:8080, unless you set `HOST` and `PORT`. If it's called by a domain name, list that in `HOSTS`.

## Routes

| Route | Who | What it does |
|-|-|-|
| `POST /accounts` | admin | Adds `{name, role}`, where the role is `student` or `tutor` |
| `POST /accounts/:id/token` | admin | Makes a token, which is shown once, and ends the last one |
| `GET /accounts?role=` | all | Lists the tutors, and the students that the caller may see |
| `GET /me` | student, tutor | Shows the caller's account |
| `POST /packs` | admin | Issues `{student_id, size, expires_at}` |
| `GET /packs?student_id=` | its student, admin | Lists packs, with how many credits are `available` |
| `GET /packs/:id` | its student, admin | Shows each credit's expiration and state: `available`, `spent`, `forfeited` or `expired` |
| `POST /slots` | tutor | Offers `{starts_at, minutes}` |
| `POST /slots/weekly` | tutor | Offers a term, `{first, zone, minutes, weeks, skip}`, and replies with `{slots}` |
| `GET /slots?tutor_id=&from=` | all | Lists open slots, soonest first |
| `DELETE /slots/:id` | its tutor | Withdraws a slot that isn't booked |
| `POST /bookings` | student | Books `{slot_id}` |
| `GET /bookings?student_id=&tutor_id=&course_id=&from=`, `GET /bookings/:id` | either side, admin | Shows bookings, with their `course_id`, which is null for a single one, and their status: `booked`, `canceled_with_notice`, `canceled_late` or `canceled_by_tutor` |
| `POST /bookings/:id/cancel` | either side | Cancels a lesson that hasn't started |
| `POST /bookings/:id/move` | its student | Moves a lesson to `{slot_id}`. The old booking becomes `canceled_with_notice`, and the reply is a new one, with the same `course_id`. It's refused if that course already has 500 bookings, counting canceled ones |
| `POST /courses` | student | Books `{slot_ids}`, which are 1 to 52 of one tutor's slots, in order of start. It replies with `{id, student_id, tutor_id, bookings}` |
| `POST /courses/preview` | student | Takes the same, and saves nothing. Each of its `{lessons}` has the `pack_id` and `credit_id` that would pay, or else a `problem` |
| `GET /courses/:id` | either side, admin | Shows a course, with its canceled and moved lessons too, soonest first and then in the order they were made |
| `POST /courses/:id/cancel` | either side | Cancels the lessons that are still to come. The body `{}` cancels them all, and an optional `from` or `until` limits that to those that start at or after `from` and before `until`. Any query parameter gets `bad_query` |
| `GET /reports/expiring-credits?within_days=14&order=urgency` | admin | Lists the students whose unused credits expire within that time, each with the tutor they last booked. The most urgent are first, or with `order=student` they're by rising `student_id` |
| `GET /healthz` | anyone | Says that the server is up |

**To reach everyone in the report, read it with `order=student`.** Each page is read afresh, and a student's urgency changes with their credits. So by urgency, one can move onto a page that you've read and be missed, or appear twice. Their id never changes, so by student nobody appears twice, and nobody is missed who belongs in it from the first page to the last.

A term's `first` is a local date and time, such as `2027-03-02T16:00`, in an IANA `zone` such as `America/New_York`. It has a slot at that local time for 1 to 52 `weeks`, except on the dates in the optional list `skip`. A time that occurs twice means the earlier, and one that the clocks jump over moves later by the jump. The zones' rules are built into the program, so rebuild it with a newer Stet when a country changes its own.

Other times are RFC 3339, and every query parameter is optional. Unknown ones are ignored, except in a course's cancellation. A list is `{items, next}`, with up to 100 items or `limit`. Pass `next` as `after` for the following page, which is read afresh. To retry a write safely, send it with an `Idempotency-Key` header. For 24 hours, a retry of a write that was saved gets its first reply, even if the caller's quota is spent.

A refusal is `{error}`. The school's own also have a `code`: `bad_expiry`, `bad_start`, `bad_zone`, `bad_skip`, `bad_query` or `mixed_tutors` with a 400, and `no_credit`, `slot_taken`, `student_busy`, `tutor_busy`, `started`, `already_canceled`, `too_late`, `too_many_moves` or `nothing_to_cancel` with a 409. A term or a course gets the refusal of its earliest slot that has one. A move is refused first for its lesson (404, `already_canceled`, `started`, `too_late`, `too_many_moves`), then for a missing slot or `mixed_tutors`, and then as any booking is.

## Limits

NOTES.md has the limits on sizes, and the daily quota of writes.

A request that the service can't carry out in 30 seconds gets a 5xx. A request that wasn't saved doesn't count as notice, and its retry is judged at its own arrival. The administrator can issue another credit.

The service can't always tell when a request arrived:
- While 64 or more requests are waiting to sign in, others may be queued unseen. So one that turns up as that crowd clears, or within a second after, is dated when the crowd formed. That favors the caller, by 30 seconds at most.
- It doesn't see a request that's still in a proxy, or pipelined behind another on its connection. Nor does it while its process is paused or starved of CPU, or has run out of connections or memory. It has no earlier time to go by then.

## What's proved and what's tested

The numbers below are those of the rules in NOTES.md. The database's checks run at each commit, and aren't proofs. Only what's listed as proved is proved, and every proof has these limits:
- It can't see into SQL. "Found" means what a lookup returned, and "saved" means handed to the function that writes it. That the right rows are read and written is checked by the database or tested.
- It trusts sign-in, the clock and the time that a request is said to have arrived.
- Any request can still fail from a panic, the CPU limit or a database error.

**1. No credit is spent twice.**
- *Proved:* A request for a single lesson saves one booking at most, for the caller and the slot that they asked for, before it starts, and replies with it. No credit pays for two lessons of a course.
- *Checked by the database:* No credit is spent twice, or once it's forfeited, or by another student. A booking begins as booked, and is never deleted or given another credit or slot.
- *Only tested:* The credits' states are shown correctly.

**2. The soonest-expiring credit pays.**
- *Proved:* A booking, a course's lesson or a move takes the soonest-expiring valid credit that's left, of those that were found for the student. A move keeps its own if that's valid and no valid one expires sooner. A single booking is only refused if the slot isn't on offer, has started or is taken, the student is busy, or no such credit is valid.
- *Checked by the database:* A new booking has the soonest-expiring unused credit that's valid. A tie goes to the oldest, or to a moved lesson's own.
- *Only tested:* The lookups give no reason to refuse a valid request.

**3. A student's cancellation goes by its notice.**
- *Proved:* A lesson that's found for the caller is canceled exactly if it's booked and hasn't started. The outcome is saved once, and is the reply. A student's cancellation is late exactly if it gives under 24 hours' notice, and leaves the expiration alone.
- *Checked by the database:* A cancellation is final, is dated before the lesson, and is late exactly if a student gave under 24 hours' notice. A credit never changes pack or is deleted.
- *Only tested:* The slot reopens, and the credit can be used again unless it was forfeited.

**4. A tutor's cancellation extends the credit.**
- *Proved:* A tutor's cancellation is never late, and adds exactly 14 days to any expiration before the year 10000. The slot is withdrawn exactly if it's the tutor who cancels. No cancellation shortens a credit's life, and a credit that was valid for the lesson hasn't expired when it's canceled.
- *Checked by the database:* A credit's expiration is its pack's, plus 14 days for each of its lessons that a tutor canceled. A pack never changes.
- *Only tested:* The credit can be used again.

**5. Lessons don't clash.**
- *Checked by the database:* Nobody has two lessons at once, and no slot is both booked and withdrawn.
- *Only tested:* Whoever loses a race gets the right refusal.

**6. Only the right people have access.**
- *Proved:* A student's or a tutor's write is saved as the person, and in the role, that the token's check found.
- *Checked by the database:* A course's lessons have its student and its tutor, and never join or leave it.
- *Only tested:* Only the right people can see, cancel, move or issue anything.

**7. The report is complete.**
- *Only tested:* The report and its pages have the right students.

**8. A replaced token stops working.**
- *Proved:* A student's or a tutor's write is only saved once their token has passed a check in the same transaction.
- *Only tested:* That check, and sign-in, refuse a replaced token.

**9. A term, a course or a move is whole.**
- *Proved:* A term only succeeds with as many slots saved as it has weeks that aren't skipped. A course saves nothing unless its plan pays for every lesson, and only succeeds once all are saved. A move only succeeds with one cancellation and one booking saved, and a refused one has saved neither, unless saving the booking failed.
- *Only tested:* Each stays whole through races and failures. A valid term or course is accepted, and a term's times are right.

**10. A course is like its single lessons.**
- *Proved:* Each lesson is saved with the soonest-expiring valid credit that's left of those that were found, and only gets `no_credit` if there's none. One with another problem takes no credit. A course's cancellation covers just the lessons that were found and asked for, as if singly. Once its query and body are accepted, it's only refused if there's no such course or lesson, or canceling one fails.
- *Only tested:* Lessons are planned soonest first, their other problems are right, and so is the order of credits that tie. A query stops a course's cancellation.

**11. A preview changes nothing.**
- *Proved:* A preview shows the plan that booking would follow. The compiler checks that it can't write.
- *Only tested:* A valid preview is accepted, and booking the lessons that it allows takes the credits that it showed.

**12. A move costs no credit.**
- *Proved:* A move only cancels the caller's booked lesson, with at least 24 hours' notice, and leaves that credit unchanged. It books the slot that was asked for, before it starts, with the same tutor and course, and never in a course that was found to have 500 bookings. It's only refused for one of the reasons under Routes.
- *Only tested:* Its refusals come in the right order. A course's bookings are counted correctly, and the limit holds when moves race.

**13. The service's delay doesn't make a request late.**
- *Proved:* A cancellation or a move is judged and dated at the request's arrival. The allowance for a crowd never dates a request later than it was seen, or over 30 seconds earlier.
- *Only tested:* A request is seen once its last byte has come, and before any wait for the database. The allowance is made at the right times.

**14. A retry isn't refused for the quota.**
- *Proved:* A request is only charged from inside the function that answers retries.
- *Only tested:* That function finds a saved write, and charges nothing for it. The quota counts what it should, and never stops a cancellation or a preview.

The lists, and the status and code of each refusal, are also only tested. The tests compare the server with a plain model of the school, try every route as every role, retry through crashes, try to break each of the database's checks, race two real copies of the server, and time it among 20,000 students and 300,000 bookings. They also look for replies that give away a student's other pack, or who booked a slot. But ids count up, so their gaps show how many accounts, packs, credits, bookings and courses the school has, and how large a pack is.

The compiler checks that only the functions that src/main.stet lists write to the school's tables, that only the proved handlers save a booking or a cancellation, and that statements take their tables from src/access.stet. The database takes the server's word for who canceled and when. It doesn't stop someone who can truncate or alter its tables, or add a credit to a pack that's already issued, which no route does.
