# Reviews

## 2027-01-06, at b620ec5

**No new bug found.** Four gaps that the notes already name could hurt a user, and are listed below.

### What I tried
All of it was on the built server and a real Postgres.
- 22,000 random offers, withdrawals, bookings, courses, moves and cancellations, with many ties, against a model of my own. Refusals, credits, previews, paged lists and the report all agreed.
- A lesson at its credit's expiration and a microsecond before it, and waiting for the 24 hours' notice, a lesson's start and an expiration to pass.
- Odd names, times, ids, queries and JSON. Other people's packs, bookings and courses, wrong tokens, and one that's replaced while its request is being sent.
- An `Idempotency-Key` sent eight times at once, and with another body, route or caller. A student's whole quota, spent on moves.
- 100 callers at once, offering, booking and canceling 52 weeks each, and moving a lesson. A second copy of the server killed 15 times while eight students retried courses, moves and cancellations. Nothing was lost or done twice.
- Two years of terms in 598 zones, against Python's. 13 names in Canada, Cuba, Morocco and Western Sahara differ by an hour. The program's rules are newer (2026f, against 2025b), so I couldn't check those.
- Lists, the report and other students' writes among 640,000 bookings. Each took under half a second.

### For the owner to decide, worst first
1. **A student can grow a course until its tutor can't see or cancel it, and sooner than NOTES.md says.** The notes put that at some 300,000 bookings. I made real moves, and then copied their canceled bookings by SQL. `GET /courses/:id` worked at 75,000, and got 500 (the CPU limit) on every try at 100,000, which is 20 days of one student's quota. At 150,000, the tutor's `POST /courses/:id/cancel` worked on one course, but on another it got 500 and canceled nothing. Listing its lessons and canceling one still worked at 600,000. Only someone who meant to would get there. Should moves be limited, or the reply have pages?
2. **A moved lesson doesn't always keep its credit, though the ticket says that it does.** Ann books 01-12 with a credit that expires on 06-01, is issued one that expires on 02-01, and moves to 01-14. The new booking has the 02-01 credit. And if no credit of hers lasts until the new time, the move gets `no_credit`. That follows SPEC.md, and is the notes' first open question.
3. **The report can miss a student, with no warning, while it's read in pages.** Bob's unused credit expires in 5 days, and Ann's in 10. Once the administrator has read the page with Bob, Ann cancels a lesson and gets back a credit that expires in 3. She's then on none of the pages, though she belonged in the report throughout (rule 7). Reading it again shows her.
4. **A retry can get 429 for a write that was saved.** With two writes left in her quota, Ann books a course of two lessons with an `Idempotency-Key`, and gets 201. The same request again gets 429. If the first reply was lost, she could think that she has no lessons, and miss them.
