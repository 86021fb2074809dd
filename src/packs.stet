// The administrator issues packs of credits, and students see what's left of theirs.
import error
import format
import json { Json }
import sql { Row }
import server/db { Page, Tx }
import server/http { Created }
import server/owned
import server/row
import server/verbs { Verbs }
import ./access { Admin, Credits, User }

pub fn add_routes(edit router: http.Router<Text>) {
  router.change("POST /packs", issue_pack)
  router.query("GET /packs", list_packs)
  router.query("GET /packs/:id", show_pack)
}

type State = available | expired

// A credit starts with its pack's expiration, but has its own, so that it can be extended alone.
data Credit is Json, Row { id: Int, pack_id: Int, expires_at: Moment, state: State }
data Pack is Json, Row { id: Int, student_id: Int, issued_at: Moment, expires_at: Moment }

fn with_states(credits: sql.Rows<Credits>, now: Moment) -> sql.Rows<Credit> {
  """
    select id, pack_id, expires_at,
      case when expires_at <= {now} then 'expired' else 'available' end as state
    from {credits}
    """
}

data PackDetails is Json { pack: format.Flat<Pack>, credits: List<Credit> }

fn details(edit tx: Tx, take pack: Pack, credits: sql.Rows<Credits>, now: Moment) -> PackDetails {
  in_pack = with_states(credits.where("pack_id = {pack.id}"), now)
  PackDetails {
    pack: format.Flat(pack),
    credits: tx.all<Credit>("select * from {in_pack} credit order by id"),
  }
}

const longest_life = 24h * 36_525

type PackSize = Int where 1 <= it <= 1_000
data NewPack is Json { student_id: Int, size: PackSize, expires_at: Moment }

fn issue_pack(admin: Admin, edit tx: Tx, new: NewPack) -> Created<PackDetails> {
  now = Clock.now()
  error.check(
    now < new.expires_at <= now + longest_life,
    "A pack has to expire in the next 100 years.",
    code: "bad_expiry",
  )
  students = access.all_accounts(admin).where("role = 'student'")
  if tx.one<Int>("select id from {students} where id = {new.student_id}") is none {
    fail error.not_found("There's no such student.")
  }

  pack = row.required(tx.execute_one<Pack>("""
    insert into {access.all_packs(admin)} (student_id, issued_at, expires_at)
    values ({new.student_id}, {now}, {new.expires_at})
    returning *
    """))
  credits = access.all_credits(admin)
  credit = NewCredit { pack_id: pack.id, student_id: pack.student_id, expires_at: pack.expires_at }
  _ = tx.insert_all(credits, List.filled(new.size, credit))
  Created(details(edit tx, pack, credits.read_only(), now))
}

data NewCredit is Row { pack_id: Int, student_id: Int, expires_at: Moment }

fn show_pack(user: User, edit tx: Tx, id: Int) -> PackDetails {
  pack = error.found(tx.find<Pack>(access.visible_packs(user), id))
  details(edit tx, pack, access.visible_credits(user), Clock.now())
}

data Filter is http.Query { student_id: Int? = none }

data PackSummary is Json, Row {
  id: Int,
  student_id: Int,
  issued_at: Moment,
  expires_at: Moment,
  size: Int,
  available: Int,
}

fn list_packs(
  user: User,
  edit tx: Tx,
  filter: Filter,
  paging: owned.Wanted<100>,
) -> Page<PackSummary> {
  var packs = access.visible_packs(user)
  if filter.student_id is some(id) { packs = packs.where("student_id = {id}") }
  credits = with_states(access.visible_credits(user), Clock.now())
  summaries: sql.Rows<PackSummary> = """
    select pack.id, pack.student_id, pack.issued_at, pack.expires_at, counts.size, counts.available
    from {packs} cross join lateral (
      select count(*) as size, count(*) filter (where credit.state = 'available') as available
      from {credits} credit where credit.pack_id = pack.id) counts
    """
  tx.page<PackSummary>(summaries, "id", paging.page())
}
