const start = Moment.from_seconds(1_800_000_000)
const booked = Lesson { status: :booked, starts_at: start, credit_expires_at: start + 1h }

expect cancel(booked, :student, start - 24h).status == :canceled_with_notice
expect cancel(booked, :student, start - 24h + 1us).status == :canceled_late
expect cancel(booked, :tutor, start - 1us).credit_expires_at == start + 337h
expect cancel(booked, each(Side.all), start) fails :started

fn credit(id: Int, life: Duration) -> Credit { Credit { id, pack_id: 1, expires_at: start + life } }

expect move(booked, each(none, 0, 499), start - 24h)
  == Lesson { ..booked, status: :canceled_with_notice }

expect move(booked, each(500, 501), start - 24h) fails :too_many_moves
expect move(booked, each(none, 0, 500), start - each(24h - 1us, 1us)) fails :too_late
expect move(booked, each(none, 0, 500), start) fails :started

expect move(
  Lesson { ..booked, status: :canceled_late },
  each(none, 0, 500),
  start,
) fails :already_canceled

expect credit_for_move(credit(2, 3h), [credit(1, each(0h, 3h, 4h))], start) == credit(2, 3h)
expect credit_for_move(credit(1, each(0h, 4h)), [credit(2, 3h)], start) == credit(2, 3h)
expect credit_for_move(credit(1, 0h), [], start) is none

fn wanted(after: Duration, obstacle: BookingRefusal? = none) -> Wanted {
  Wanted { starts_at: start + after, obstacle }
}

test "a plan spends each credit once, the first of any that tie, and none on a refusal" {
  (late, early, twin) = (credit(1, 9h), credit(2, 3h), credit(3, 3h))
  lessons = [wanted(0h, :slot_taken), wanted(1h), wanted(3h), wanted(4h), wanted(5h, :student_busy)]
  expect plan([late, early, twin], lessons) == [
    :refused(:slot_taken),
    :paid_with(early),
    :paid_with(late),
    :refused(:no_credit),
    :refused(:student_busy),
  ]
}

expect plan([], [wanted(0h)]) == [:refused(:no_credit)]
