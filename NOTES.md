# Notes

## Open questions about the spec
- **Should a timely cancellation that the service failed to save still count?** If the database is down or held up for over 30 seconds, or the server stops, the request gets a 5xx or no reply, and may not be saved. Its retry is judged at its own arrival, so it can be late, against the spirit of rule 14. The administrator can then issue another credit. The alternative is to keep a record of arrivals outside the database, which every copy of the server would have to share.

## Rules that must always hold
1. No credit is spent twice, and no lesson is booked without one of the student's own credits.
2. A booking takes my soonest-expiring credit that's still valid when the lesson starts. If I have such a credit, I'm not told that I have none.
3. If I cancel with enough notice, my credit goes back to its pack with its expiration unchanged. If I cancel late, I lose that credit and no other.
4. If my tutor cancels, I get the credit back with a longer life. The rest of its pack isn't extended.
5. Nobody is booked for two lessons at once, or for a slot that's withdrawn.
6. Only the administrator issues credits. Other students can't see my packs, lessons or courses, and only my tutor and I can cancel a lesson. Only I can move it.
7. The administrator's report has every student whose unused credits are about to expire, and nobody else.
8. Once my token has been replaced, the old one can't sign in, or finish sending a write.
9. A term is offered, and a course is booked or canceled as asked, whole or not at all, whatever else happens at the same time.
10. A course leaves my credits exactly as booking its lessons singly, soonest first, or canceling them singly would.
11. A preview changes nothing, and tells me what booking would do.
12. A move happens whole or not at all. It never leaves me with both lessons or with neither, whatever else happens at the same time.
13. A move never forfeits a credit, or changes when one expires.
14. If my whole request reaches the service with 24 hours' notice, its own delay never makes my cancellation or my move late.
15. If my write was saved, its retry is never refused because of my quota.
16. Read by student, the report shows everyone who belongs in it throughout exactly once, whatever changes between pages.

## Other rules
- An expiration is an instant that the administrator gives. A credit is valid for a lesson that starts before it, even if the lesson ends after it.
- A move takes the soonest-expiring valid credit, as any booking does. If that isn't the lesson's own, its own goes back to its pack unchanged. If none is valid, it gets `no_credit`.
- Of credits that expire at the same instant, the one that was issued first is used first. But a moved lesson keeps its own credit rather than take one that ties with it.
- A credit keeps an extension if the student later cancels with notice, and each cancellation by a tutor adds another, with no cap. An expiration past the year 9999 is shown as `+010003-…`, which isn't RFC 3339. A pack's own `expires_at` never changes.
- A credit counts as spent from the moment that it's booked, so the report leaves it out. Existing bookings aren't moved to a sooner-expiring credit that's issued or returned later.
- In the report, a student's "last" booking is the one that they made most recently, even if it was canceled. Of those that were booked together as a course, that's the latest lesson. A move makes a booking too.
- Each page of a list is read afresh. A `next` from one of the report's orders gets 400 in the other.
- A credit that was forfeited stays so, even if the tutor then withdraws the slot. If the student books that slot again, it takes another credit.
- A slot can be booked until it starts. If that's under 24 hours away, the student can't cancel without forfeiting the credit.
- A move's new booking is dated, and its new slot judged, at the request's arrival too. So a move that was kept waiting can book a slot that has started since.
- Nobody can cancel a lesson once it has started, even if the tutor doesn't turn up.
- One lesson may start at the instant that another ends.
- A term's zone is checked first, then its `skip`, and then its slots. The date in a slot's refusal is the local one, which is the one to skip. A date may be skipped twice, and a zone's name is case-sensitive.
- A term's slots are fixed instants. They don't move if the zone's rules change later.
- A lesson stays in its course once it's canceled. If its slot is booked again, that's a new booking, outside the course. A booking that's made by a move is in the same course as the one that it replaces, so a course can show more than 52.
- A course that had over 500 bookings before there was a limit keeps them. From some 100,000, showing or canceling it can get 500, but its lessons can still be listed by `GET /bookings?course_id=`, and canceled singly.
- To cancel all that's left of a course, send `{}`. A query is refused before the course or the body is looked at. A request with no body gets 400, and one whose `until` isn't after its `from` gets `nothing_to_cancel`.
- A tutor sees the names of the students who have ever booked them, and is shown nothing of their packs but the ids on a booking. A student sees no other student. Someone else's pack, booking or course gets 404.
- The administrator has no account, and can't book or cancel. Accounts and packs can't be edited or deleted, so a pack that's issued by mistake can't be taken back. Tokens don't expire, so to lock someone out, replace theirs. A write that's still being sent is then refused, though one that's already being saved may finish.
- Replacing a tutor's token doesn't withdraw their slots, so students can still book them. The administrator can clear them by using the new token.
- A name has 1 to 100 characters. A pack has 1 to 1,000 credits, and expires in the next 100 years. A slot lasts 5 to 480 minutes, and starts in the next two years. The report looks 1 to 36,525 days ahead.
- A student or a tutor may make 5,000 writes in 24 hours, and then gets 429. Each slot or booking that's saved counts as one, and so does a move, a withdrawal or a refused request. A term or a course that's larger than what's left gets 429 and saves nothing, unless it has another refusal, which comes first. Previews and cancellations don't count, and never get 429. An account's counted writes wait for a term or a course of its own that's being saved, and get 503 after 20 seconds. Each copy of the server counts for itself, and forgets when it restarts.
- A retry of a saved write doesn't count. One that's sent while its first try is running waits for it, and gets 503 after 10 seconds. But if it reaches another copy of the server before the first try has begun to save, it's counted and refused like a new write.
