// The school's rules about credits. They use no database and no clock, so they can be proved.
import sql { Row }

pub data Credit { id: Int, pack_id: Int, expires_at: Moment }
pub Credit is Row

// Chooses which of a student's unused credits pays for a lesson.
pub fn credit_for(unused: [Credit], lesson_starts_at: Moment) -> Credit? {
  // A student is only turned away if all of their credits will have expired.
  claim (result is none) == unused.all(credit => credit.expires_at <= lesson_starts_at)
  claim if result is some(chosen) { unused.has(chosen) and lesson_starts_at < chosen.expires_at }

  // No credit that could have paid is left to expire before the one that did.
  claim if result is some(chosen) {
    not unused.any(credit => lesson_starts_at < credit.expires_at < chosen.expires_at)
  }

  unused.filter(credit => lesson_starts_at < credit.expires_at).min_by(credit => credit.expires_at)
}
