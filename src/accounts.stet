// The administrator adds students and tutors.
import json { Json }
import sql { Row }
import server/db { Tx }
import server/http { Created }
import server/row
import server/row_ids { Id }
import server/verbs { Verbs }
import ./access { Accounts, Admin, Role }

pub fn add_routes(edit router: http.Router<Text>) { router.change("POST /accounts", add_account) }

data Account is Json, Row { id: Id<Accounts>, name: Text, role: Role }

type Name = Text where not it.is_blank() and it.char_count() <= 100, "must have 1 to 100 characters"

type AccountRole = student | tutor
AccountRole is Row

data NewAccount is Json { name: Name, role: AccountRole }

fn add_account(admin: Admin, edit tx: Tx, new: NewAccount) -> Created<Account> {
  Created(row.required(tx.execute_one<Account>("""
    insert into {access.all_accounts(admin)} (name, role) values ({new.name}, {new.role})
    returning *
    """)))
}
