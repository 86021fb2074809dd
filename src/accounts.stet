// The administrator adds students and tutors, and hands out their tokens.
import error
import json { Json }
import sql { Row }
import server/auth
import server/db { Page, Tx }
import server/http { Created }
import server/owned
import server/row
import server/row_ids { Id }
import server/verbs { Verbs }
import ./access { Accounts }
import ./callers { Admin, Role, User }

pub fn add_routes(edit router: http.Router<callers.Identity>) {
  router.change("POST /accounts", add_account)
  router.read("GET /accounts", list_accounts)
  router.query("GET /me", show_own_account)

  // A token is never stored, so a retry can't be sent the same one. It gets a new one.
  router.change("POST /accounts/:id/token", replace_token, key: :ignored)
}

data Account is Json, Row { id: Id<Accounts>, name: Text, role: Role }

type Name = Text where not it.is_blank() and it.char_count() <= 100, "must have 1 to 100 characters"

type AccountRole = student | tutor
AccountRole is Row

data NewAccount is Json { name: Name, role: AccountRole }

fn add_account(admin: Admin, edit tx: Tx, new: NewAccount) -> Created<Account> {
  Created(row.required(tx.execute_one<Account>("""
    insert into {access.all_accounts(admin)} (name, role) values ({new.name}, {new.role})
    returning *
    """)))
}

data Filter is http.Query { role: AccountRole? = none }

fn list_accounts(user: User, filter: Filter, paging: owned.Wanted<100>) -> Page<Account> {
  var accounts = access.visible_accounts(user)
  if filter.role is some(role) { accounts = accounts.where("role = {role}") }
  db.page<Account>(accounts, "id", paging.page())
}

fn show_own_account(user: User, edit tx: Tx) -> Account {
  match user.who {
    :student(id) | :tutor(id) => row.required(tx.find<Account>(access.visible_accounts(user), id))
    :admin => fail error.not_found("The administrator has no account.")
  }
}

// The account's last token stops working.
fn replace_token(admin: Admin, edit tx: Tx, id: Int) -> http.Response {
  token = auth.new_token()
  tx.must_change(
    "update {access.all_accounts(admin)} set token_hash = {token.hash} where id = {id}"
  )
  http.json_with_token(201, "token", token)
}
