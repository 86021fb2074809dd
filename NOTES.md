# Notes

## Rules that must always hold
1. No credit is spent twice, and no lesson is booked without one of the student's own credits.
2. A booking takes my soonest-expiring credit that's still valid when the lesson starts. If I have such a credit, I'm not told that I have none.
3. If I cancel with enough notice, my credit goes back to its pack with its expiration unchanged. If I cancel late, I lose that credit and no other.
4. If my tutor cancels, I get the credit back with a longer life. The rest of its pack isn't extended.
5. Nobody is booked for two lessons at once, or for a slot that's withdrawn.
6. Only the administrator issues credits. Other students can't see my packs, lessons or courses, and only my tutor and I can cancel a lesson. Only I can move it.
7. The administrator's report has every student whose unused credits are about to expire, and nobody else. Read by student, it shows everyone who belongs in it throughout exactly once, whatever changes between pages.
8. Once my token has been replaced, the old one can't sign in, or finish sending a write.
9. Offering a term, booking or canceling a course and moving a lesson each happen as asked, whole or not at all, whatever else happens at the same time. So a move never leaves me with both lessons or with neither.
10. A course leaves my credits exactly as booking its lessons singly, soonest first, or canceling them singly would.
11. A preview changes nothing, and tells me what booking would do.
12. A move never forfeits a credit, or changes when one expires.
13. If my whole request reaches the service with 24 hours' notice, its own delay never makes my cancellation or my move late.
14. If my write was saved, its retry is never refused because of my quota.

## Other rules

### Credits
- An expiration is an instant. A credit is valid for a lesson that starts before it, even if the lesson ends after it.
- A credit keeps an extension if the student later cancels with notice, and each cancellation by a tutor adds another, with no cap. An expiration past the year 9999 is shown as `+010003-…`, which isn't RFC 3339.
- A booking keeps its credit even if one that expires sooner is issued or returned later.
- A credit that was forfeited stays so, even if the tutor then withdraws the slot. If the student books that slot again, it takes another credit.

### Slots and lessons
- A slot can be booked until it starts, even with under 24 hours to go. One lesson may start at the instant that another ends.
- A move's new booking is dated, and its new slot judged, at the request's arrival. So a move that was kept waiting can book a slot that has started since.

### Terms and courses
- A term's zone is checked first, then its `skip`, and then its slots. The date in a slot's refusal is the local one, which is the one to skip. A date may be skipped twice, and a zone's name is case-sensitive.
- A term's slots are fixed instants. They don't move if the zone's rules change later.
- If a course's lesson is canceled and its slot is booked again, the new booking is outside the course.
- A course's cancellation that has a query is refused before the course or the body is looked at. One with no body gets 400, and one whose `until` isn't after its `from` gets `nothing_to_cancel`.
- A course from before the limit may have over 500 bookings. From some 100,000, showing or canceling it can get 500, but its lessons can still be listed by `GET /bookings?course_id=`, and canceled singly.

### The report
- A credit counts as spent from the moment that it's booked, so the report leaves it out.
- A student's "last" booking is the one that they made most recently, even if it was canceled. Of those that were booked together as a course, that's the latest lesson. A move makes a booking too.
- A `next` from one of the report's orders gets 400 in the other.

### Accounts
- A tutor sees the names of the students who have ever booked them, and is shown nothing of their packs but the ids on a booking. A student sees no other student. Someone else's pack, booking or course gets 404.
- The administrator has no account. Accounts and packs can't be edited or deleted, so a pack that's issued by mistake can't be taken back.
- Tokens don't expire, so to lock someone out, replace theirs. A write that's already being saved may still finish. A tutor's slots stay on offer, and the administrator can clear them by using the new token.

### Sizes and the quota
- A name has 1 to 100 characters. A pack has 1 to 1,000 credits, and expires in the next 100 years. A slot lasts 5 to 480 minutes, and starts in the next two years. The report looks 1 to 36,525 days ahead.
- A student or a tutor may make 5,000 writes in 24 hours, and then gets 429. Each slot or booking that's saved counts as one, and so does a move, a withdrawal or a refused request. Previews and cancellations don't count, and never get 429. Each copy of the server counts for itself, and forgets when it restarts.
- A term or a course that's larger than what's left of the quota gets 429 and saves nothing, unless it has another refusal, which comes first. An account's counted writes wait for a term or a course of its own that's being saved, and get 503 after 20 seconds.
- A retry of a saved write doesn't count. One that's sent while its first try is running waits for it, and gets 503 after 10 seconds. But if it reaches another copy of the server before the first try has begun to save, it's counted and refused like a new write.
