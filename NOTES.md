# Notes

## Open questions about the spec
- **Is an "expiration date" a day or an instant?** The spec names no time zone, so it's an instant that the administrator gives. A credit is valid for a lesson that starts before it, even if the lesson ends after it.
- **Which booking is the "last" one?** The report takes the one that the student made most recently, even if it was canceled, and shows its status.
- **What if a tutor doesn't turn up?** Nobody can cancel a lesson once it has started. The administrator can make up for it with a pack of one credit.
- **Is there a limit to extensions?** There's none, so a tutor who keeps canceling keeps a credit alive. A student and a tutor who work together can add a century a day, and an expiration past the year 9999 is shown as `+010003-…`, which isn't RFC 3339. The alternative is a cap, past which a tutor's cancellation would return the credit without extending it.
- **May a tutor see which pack paid for a lesson?** A booking shows both sides its `pack_id` and `credit_id`, and ids count up. So a tutor can tell that a student has started another pack, can often work out a pack's size from the gap between two credits' ids, and can narrow down its expiration from which lessons it paid for. The alternative is to leave both fields out for tutors.
- **Should there be a quota?** The spec has none. The one below can hold up an honest tutor who offers over 5,000 slots in a day, or a student whose app keeps asking for a taken slot. The alternative is to count only the writes that are saved, or to drop it.

## Rules that must always hold
1. No credit is spent twice, and no lesson is booked without one of the student's own credits.
2. A booking takes my soonest-expiring credit that's still valid when the lesson starts. If I have such a credit, I'm not told that I have none.
3. If I cancel with enough notice, my credit goes back to its pack with its expiration unchanged. If I cancel late, I lose that credit and no other.
4. If my tutor cancels, I get the credit back with a longer life. The rest of its pack isn't extended.
5. Nobody is booked for two lessons at once, or for a slot that's withdrawn.
6. Only the administrator issues credits. Other students can't see my packs or lessons, and only my tutor and I can cancel a lesson.
7. The administrator's report has every student whose unused credits are about to expire, and nobody else.
8. Once my token has been replaced, the old one can't sign in, or finish sending a write.

## Other rules
- Of credits that expire at the same instant, the one that was issued first is used first.
- A credit keeps an extension if the student later cancels with notice, and each cancellation by a tutor adds another. A pack's own `expires_at` never changes.
- A credit counts as spent from the moment that it's booked, so the report leaves it out. Existing bookings aren't moved to a sooner-expiring credit that's issued or returned later.
- Each page of a list is read afresh. A student whose credits change while the administrator pages through the report can appear twice, or be missed.
- A credit that was forfeited stays so, even if the tutor then withdraws the slot.
- A slot can be booked until it starts. If that's under 24 hours away, the student can't cancel without forfeiting the credit.
- One lesson may start at the instant that another ends.
- A tutor sees the names of the students who have ever booked them, and is shown nothing of their packs but the ids on a booking. A student sees no other student. Someone else's pack or booking gets 404.
- The administrator has no account, and can't book or cancel. Accounts and packs can't be edited or deleted. Tokens don't expire, so to lock someone out, replace theirs. A write that's still being sent is then refused, though one that's already being saved may finish.
- A name has 1 to 100 characters. A pack has 1 to 1,000 credits, and expires in the next 100 years. A slot lasts 5 to 480 minutes, and starts in the next two years. The report looks 1 to 36,525 days ahead.
- A student or a tutor may send 5,000 writes in 24 hours, counting those that are refused, and then gets 429. Cancellations don't count, and never get it. Each copy of the server counts for itself, and forgets when it restarts.
