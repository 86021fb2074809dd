const start = Moment.from_seconds(1_800_000_000)
const booked = Lesson { status: :booked, starts_at: start, credit_expires_at: start + 1h }

expect cancel(booked, :student, start - 24h).status == :canceled_with_notice
expect cancel(booked, :student, start - 24h + 1us).status == :canceled_late
expect cancel(booked, :tutor, start - 1us).credit_expires_at == start + 337h
expect cancel(booked, each(Side.all), start) fails :started
