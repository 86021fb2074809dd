# Lesson pack credit service

An HTTP service on Postgres, where students book tutors with lesson credits that expire.
