// The operator adds accounts, and hands out their tokens.
import json { Json }
import sql { Row }
import uuid { Uuid }
import server/auth
import server/db { Tx }
import server/http { Created }
import server/row
import server/verbs { Verbs }
import ./access { Household, Operator, Role }

pub fn add_routes(edit router: http.Router<Text>) {
  router.change("POST /accounts", add_account)
  router.read("GET /household", show_household)

  // A token is never stored, so a retry can't be sent the same one. It gets a new one.
  router.change("POST /accounts/:id/token", replace_token, key: :ignored)
}

pub type Name = Text where 1 <= it.char_count() <= 100

// A device gets its account when it's added, and the operator needs none.
type NewRole = household | support
NewRole is Row

data NewAccount is Json { name: Name, role: NewRole }
pub data Added is Json, Row { id: Uuid }

fn add_account(operator: Operator, edit tx: Tx, new: NewAccount) -> Created<Added> {
  Created(row.required(tx.execute_one<Added>("""
    insert into {access.all_accounts(operator)} (name, role) values ({new.name}, {new.role})
    returning id
    """)))
}

// The account's last token stops working.
fn replace_token(operator: Operator, edit tx: Tx, id: Uuid) -> http.Response {
  token = auth.new_token()
  tx.must_change(
    "update {access.all_accounts(operator)} set token_hash = {token.hash} where id = {id}"
  )
  http.json_with_token(201, "token", token)
}

data Account is Json, Row { id: Uuid, name: Text }

// A buyer finds the id to give a seller here.
fn show_household(home: Household) -> Account {
  row.required(db.one<Account>("select id, name from {access.own_account(home)}"))
}
