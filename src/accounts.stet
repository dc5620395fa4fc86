// The operator adds accounts.
import error
import json { Json }
import sql { Row }
import uuid { Uuid }
import server/db { Tx }
import server/http { Created }
import server/row
import server/verbs { Verbs }
import ./access { Operator, Role }

pub fn add_routes(edit router: http.Router<Text>) { router.change("POST /accounts", add_account) }

pub type Name = Text where 1 <= it.char_count() <= 100

data NewAccount is Json { name: Name, role: Role }
data Added is Json, Row { id: Uuid }

fn add_account(operator: Operator, edit tx: Tx, new: NewAccount) -> Created<Added> {
  error.check(new.role is :household | :support, "The role must be household or support.")
  Created(row.required(tx.execute_one<Added>("""
    insert into {access.all_accounts(operator)} (name, role) values ({new.name}, {new.role})
    returning id
    """)))
}
