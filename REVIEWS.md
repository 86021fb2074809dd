# Reviews

## 2027-01-06, at b620ec5

**No new bug found.** Four gaps that the notes already name could hurt a user, and are listed below.

### What I tried
All of it was on the built server and a real Postgres.
- 22,000 random offers, withdrawals, bookings, courses, moves and cancellations, with many ties, against a model of my own. Refusals, credits, previews, paged lists and the report all agreed.
- A lesson at its credit's expiration and a microsecond before it, and waiting for the 24 hours' notice, a lesson's start and an expiration to pass.
- Odd names, times, ids, queries and JSON. Other people's packs, bookings and courses, wrong tokens, and one that's replaced while its request is being sent.
- An `Idempotency-Key` sent eight times at once, and with another body, route or caller. A student's whole quota, spent on moves.
- 100 callers at once, offering, booking and canceling 52 weeks each, and moving a lesson. A second copy of the server killed 15 times while eight students retried courses, moves and cancellations. Nothing was lost or done twice.
- Two years of terms in 598 zones, against Python's. 13 names in Canada, Cuba, Morocco and Western Sahara differ by an hour. The program's rules are newer (2026f, against 2025b), so I couldn't check those.
- Lists, the report and other students' writes among 640,000 bookings. Each took under half a second.

### For the owner to decide, worst first
1. **A student can grow a course until its tutor can't see or cancel it, and sooner than NOTES.md says.** The notes put that at some 300,000 bookings. I made real moves, and then copied their canceled bookings by SQL. `GET /courses/:id` worked at 75,000, and got 500 (the CPU limit) on every try at 100,000, which is 20 days of one student's quota. At 150,000, the tutor's `POST /courses/:id/cancel` worked on one course, but on another it got 500 and canceled nothing. Listing its lessons and canceling one still worked at 600,000. Only someone who meant to would get there. Should moves be limited, or the reply have pages?
2. **A moved lesson doesn't always keep its credit, though the ticket says that it does.** Ann books 01-12 with a credit that expires on 06-01, is issued one that expires on 02-01, and moves to 01-14. The new booking has the 02-01 credit. And if no credit of hers lasts until the new time, the move gets `no_credit`. That follows SPEC.md, and is the notes' first open question.
3. **The report can miss a student, with no warning, while it's read in pages.** Bob's unused credit expires in 5 days, and Ann's in 10. Once the administrator has read the page with Bob, Ann cancels a lesson and gets back a credit that expires in 3. She's then on none of the pages, though she belonged in the report throughout (rule 7). Reading it again shows her.
4. **A retry can get 429 for a write that was saved.** With two writes left in her quota, Ann books a course of two lessons with an `Idempotency-Key`, and gets 201. The same request again gets 429. If the first reply was lost, she could think that she has no lessons, and miss them.

## 2027-01-06, second review, at 49472c8

**One bug found.** It costs a student a credit, but only in the last seconds of the notice period, while the service is busy.

### The bug: a cancellation that's sent with enough notice can forfeit the credit
- **Input:** 300 other students each book a 12-week course at once, with other tutors. Meanwhile Ann sends `POST /bookings/:id/cancel`, 24 hours and 2 seconds before her lesson.
- **Right answer:** `canceled_with_notice`, with her credit `available`. SPEC.md gives the credit back to a student who cancels with enough notice, and README.md puts that at 24 hours. Her whole request was sent in time, and the delay was the service's.
- **What it did:** after about 4 seconds, it replied 200 with `canceled_late`, and her credit was `forfeited`. That happened to 5 of 12 such cancellations, on one copy of the release build and a local Postgres, with no fault added. It can't be undone, except by issuing another pack.
- **To see it without the crowd:** run `begin; lock table account; select pg_sleep(5); commit` in psql, and cancel a second later, with the same 2 seconds to spare. `POST /courses/:id/cancel` forfeits the credit too, and a move gets `too_late`. Without the lock, all three are right.

### What else I tried
All of it was on the built server and a real Postgres, and went right unless it says otherwise.
- 900 races on two copies: a move against a tutor's cancellation, a withdrawal, a course's cancellation and an overlapping move, and a course against a withdrawal and a new pack. A student who keeps moving a lesson can't hold up the tutor's cancellation of its course.
- The link to the database cut 1,243 times, often at a commit, while packs, terms, courses, moves and cancellations were retried with keys. Nothing was lost or done twice. Hanging up on a term neither splits it nor gets around the quota.
- Upgrading from the build before courses while it still ran, going back to that and to the one before moves, a dump and restore, and README.md's example.
- A database with another time zone, date style, string or byte escaping, or default isolation.
- Some 30 misspelled or malformed requests to cancel part of a course, odd local times and zones' aliases, far-off dates in filters, and one list's `next` on another.
- A student with 100,000 credits and 4,680 booked lessons. Nothing took over 3 seconds.
- Up to 500 students booking courses at once. That takes about as long as one after another, even when they share no slot. With the database 2.6 ms away, and that large student in it, 22 of 100 twelve-week courses got 503 by 30 seconds. That didn't recur on a fresh database, so I don't count it.

### For the owner to decide, worst first
The first review's four are still open, and NOTES.md still has the figure of 300,000. These are new:
1. **A tutor who's locked out can still be booked.** NOTES.md says to lock someone out by replacing their token. After that, Tom's slots were still listed, and Ann booked one that was 5 hours away. The administrator got 403 for canceling it and for withdrawing the slot, and Ann's own cancellation was late. The only way to clear them is to act as Tom with his new token, which the notes don't mention.
2. **A pack that's issued by mistake can't be taken back.** NOTES.md says that packs can't be edited or deleted. So 100 credits in place of 10, or a pack for the wrong student, can be spent until it expires.
3. **A range in the query cancels the whole course.** `POST /courses/:id/cancel?from=…` with the body `{}` gets 200, and cancels the lessons before `from` too. The range belongs in the body, so that's the caller's slip. But the lists take `?from=`, a misspelled name in the body gets 400, and a cancellation is final.
4. **After a late cancellation, taking the same slot back needs a second credit.** Ann cancels 3 hours ahead, changes her mind at once, and gets `no_credit` for the lesson that she has paid for. Her credit also stays forfeited when Tom then withdraws the slot, as NOTES.md says.
