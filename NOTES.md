# Notes

## Open questions about the spec
- **Is an "expiration date" a day or an instant?** The spec names no time zone, so it's an instant that the administrator gives. A credit is valid for a lesson that starts before it, even if the lesson ends after it.
- **Which booking is the "last" one?** The report takes the one that the student made most recently, even if it was canceled, and shows its status.
- **What if a tutor doesn't turn up?** Nobody can cancel a lesson once it has started. The administrator can make up for it with a pack of one credit.
- **Is there a limit to extensions?** There's none, so a tutor who keeps canceling keeps a credit alive.

## Rules that must always hold
1. No credit is spent twice, and no lesson is booked without one of the student's own credits.
2. A booking takes my soonest-expiring credit that's still valid when the lesson starts. If I have such a credit, I'm not told that I have none.
3. If I cancel with enough notice, my credit goes back to its pack with its expiration unchanged. If I cancel late, I lose that credit and no other.
4. If my tutor cancels, I get the credit back with a longer life. The rest of its pack isn't extended.
5. Nobody is booked for two lessons at once.
6. Only the administrator issues credits. Other students can't see my packs or lessons, and only my tutor and I can cancel a lesson.
7. The administrator's report has every student whose unused credits are about to expire, and nobody else.
