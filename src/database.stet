// The tables, and the rules that the database keeps whichever route writes to them.
import server/db
import server/db_rules
import server/idempotency_sql

pub type Migrations {}

// At startup the server runs any of these that it hasn't run before. To change a table, add a step
// at the end, and never edit one that has run.
pub Migrations is db.Schema {
  steps = [
    // Another app has another id, so neither starts on the other's database.
    db.app_id("02ca919d9c1d109b"),
    idempotency_sql.create_table,
    db.step(
      "create_account",
      """
        create table account (
          id bigserial primary key,
          name text not null,
          role text not null check (role in ('student', 'tutor')),
          token_hash bytea unique)
        """,
    ),
    db.step(
      "create_pack",
      """
        create table pack (
          id bigserial primary key,
          student_id bigint not null references account,
          issued_at timestamptz not null,
          expires_at timestamptz not null,
          unique (student_id, id));
        create table credit (
          id bigserial primary key,
          pack_id bigint not null,
          student_id bigint not null,
          expires_at timestamptz not null,
          foreign key (student_id, pack_id) references pack (student_id, id),
          unique (student_id, pack_id, id));
        create index credit_by_pack on credit (pack_id)
        """,
    ),
    // An id is compared as a range of one number, so that the constraint needs no extension.
    db.step(
      "create_slot",
      """
        create table slot (
          id bigserial primary key,
          tutor_id bigint not null references account,
          starts_at timestamptz not null,
          ends_at timestamptz not null check (ends_at > starts_at),
          is_withdrawn boolean not null default false,
          unique (id, tutor_id, starts_at, ends_at),
          constraint tutor_in_one_place exclude using gist (
            int8range(tutor_id, tutor_id, '[]') with &&,
            tstzrange(starts_at, ends_at) with &&) where (not is_withdrawn));
        create index slot_by_start on slot (starts_at, id);
        create index slot_by_tutor on slot (tutor_id, starts_at, id)
        """,
    ),
    // A credit doesn't record that it's spent. It's spent if a booking holds it, so the two can't
    // disagree.
    db.step(
      "create_booking",
      """
        create table booking (
          id bigserial primary key,
          slot_id bigint not null,
          student_id bigint not null,
          tutor_id bigint not null,
          starts_at timestamptz not null,
          ends_at timestamptz not null,
          pack_id bigint not null,
          credit_id bigint not null,
          status text not null default 'booked' check (
            status in ('booked', 'canceled_with_notice', 'canceled_late', 'canceled_by_tutor')),
          holds_credit boolean not null
            generated always as (status in ('booked', 'canceled_late')) stored,
          booked_at timestamptz not null,
          canceled_at timestamptz check ((canceled_at is null) = (status = 'booked')),
          foreign key (slot_id, tutor_id, starts_at, ends_at)
            references slot (id, tutor_id, starts_at, ends_at),
          constraint paid_with_own_credit foreign key (student_id, pack_id, credit_id)
            references credit (student_id, pack_id, id),
          constraint student_in_one_place exclude using gist (
            int8range(student_id, student_id, '[]') with &&,
            tstzrange(starts_at, ends_at) with &&) where (status = 'booked'));
        create unique index credit_spent_once on booking (credit_id) where holds_credit;
        create unique index slot_booked_once on booking (slot_id) where status = 'booked';
        create index booking_by_start on booking (starts_at, id);
        create index booking_by_student on booking (student_id, starts_at, id);
        create index booking_by_tutor on booking (tutor_id, starts_at, id)
        """,
    ),
    db_rules.on_insert(
      "credit_valid_at_lesson",
      "booking",
      "new.starts_at < (select expires_at from credit where id = new.credit_id)",
    ),
    db_rules.on_update("cancellation_is_final", "booking", "old.status = 'booked'"),
    db_rules.on_update(
      "credit_keeps_pack_and_life",
      "credit",
      "new.pack_id = old.pack_id and new.expires_at >= old.expires_at",
    ),
    db.step(
      "index_for_expiring_credits",
      """
        create index credit_by_expiry on credit (expires_at);
        create index booking_in_order_made on booking (student_id, id)
        """,
    ),
    // The steps that are `ignorable` only enforce what every earlier build already does.
    //
    // Only slots that are on offer are kept from overlapping, so it takes this rule too to keep a
    // tutor from having two lessons at once.
    db_rules.always(
      "booked_slot_is_offered",
      "slot",
      """
        not is_withdrawn
          or not exists (select 1 from booking where slot_id = slot.id and status = 'booked')
        """,
    ).ignorable(),
    // Either of these would free a credit that's spent or forfeited.
    db_rules.on_delete("booking_is_kept", "booking", "false").ignorable(),
    db_rules.on_update(
      "booking_keeps_its_terms",
      "booking",
      """
        (new.id, new.slot_id, new.student_id, new.credit_id, new.booked_at)
          = (old.id, old.slot_id, old.student_id, old.credit_id, old.booked_at)
        """,
    ).ignorable(),
    // A pack can't be deleted either, since its credits refer to it.
    db_rules.on_delete("credit_is_kept", "credit", "false").ignorable(),
    db_rules.on_update("pack_never_changes", "pack", "false").ignorable(),
    // The next two have the notice period and the extension that rules.stet has. To change either,
    // replace its rule too. They count in hours, since Postgres's days follow its time zone.
    db_rules.on_update(
      "cancellation_goes_by_notice",
      "booking",
      """
        new.canceled_at < new.starts_at and (new.status = 'canceled_by_tutor'
          or (new.status = 'canceled_late') = (new.starts_at - new.canceled_at < interval '24 hours'))
        """,
    ).ignorable(),
    db.step(
      "index_booking_by_credit",
      "create index concurrently if not exists booking_by_credit on booking (credit_id)",
    ),
    db_rules.always(
      "credit_extended_by_tutors_only",
      "credit",
      """
        expires_at = (select expires_at from pack where pack.id = credit.pack_id)
          + interval '336 hours' * (
            select count(*) from booking where credit_id = credit.id and status = 'canceled_by_tutor')
        """,
    ).ignorable(),
    db.step(
      "index_credit_by_student",
      """
        create index concurrently if not exists credit_by_student
          on credit (student_id, expires_at, id)
        """,
    ),
    // This is only about the moment of booking. A credit that expires sooner may turn up later.
    db_rules.on_insert(
      "soonest_credit_first",
      "booking",
      """
        new.credit_id = (
          select id from credit
          where student_id = new.student_id and expires_at > new.starts_at and not exists (
            select 1 from booking where credit_id = credit.id and holds_credit and id <> new.id)
          order by expires_at, id limit 1)
        """,
    ).ignorable(),
    // So that every cancellation is an update, which `cancellation_goes_by_notice` checks.
    db_rules.on_insert("booking_begins_booked", "booking", "new.status = 'booked'").ignorable(),
    // A build from before courses can ignore these too. It takes their lessons for single ones.
    db.step(
      "create_course",
      """
        create table course (
          id bigserial primary key,
          student_id bigint not null references account,
          tutor_id bigint not null references account,
          unique (id, student_id, tutor_id))
        """,
    ).ignorable(),
    db.step(
      "add_booking_course",
      """
        alter table booking add column course_id bigint,
          add constraint in_own_course foreign key (course_id, student_id, tutor_id)
            references course (id, student_id, tutor_id) not valid
        """,
    ).ignorable(),
    db.step("validate_booking_course", "alter table booking validate constraint in_own_course")
      .ignorable(),
    db.step(
      "index_booking_by_course",
      """
        create index concurrently if not exists booking_by_course
          on booking (course_id, starts_at, id) where course_id is not null
        """,
    ),
    db_rules.on_update(
      "booking_keeps_its_course",
      "booking",
      "new.course_id is not distinct from old.course_id",
    ).ignorable(),
    // This replaces `soonest_credit_first`, so that a moved lesson can keep a credit that ties with
    // an older one. A move cancels with notice, and books the same tutor, at one instant.
    db_rules.on_insert(
      "soonest_credit_first_or_kept_in_a_tie",
      "booking",
      """
        exists (
          select 1 from (
            select id, expires_at from credit
            where student_id = new.student_id and expires_at > new.starts_at and not exists (
              select 1 from booking where credit_id = credit.id and holds_credit and id <> new.id)
            order by expires_at, id limit 1) soonest
          where soonest.id = new.credit_id or (
            soonest.expires_at = (select expires_at from credit where id = new.credit_id)
            and exists (
              select 1 from booking
              where credit_id = new.credit_id and status = 'canceled_with_notice'
                and canceled_at = new.booked_at and tutor_id = new.tutor_id)))
        """,
    ).ignorable(),
    db_rules.drop("soonest_credit_first").ignorable(),
  ]
}
