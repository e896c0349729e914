// Sends statements straight to a scene's database, as no route would.
import sql
import server/db
import server/test_db
import ./database { Rule }

// Returns why the transaction was refused, so that a test can't pass on a typo or on another rule.
pub fn refusal(statements: [Sql]) -> Text? {
  with db.Pool = db.new_pool(), db.Db = test_db.of_scene() {
    db.transaction(
      tx => for statement in statements { tx.execute(db.unchecked(statement)) }
    ) catch e {
      return "{e.detail()}"
    }
  }

  none
}

const between_names = ascii_set_where(byte => byte is not 'a'..='z' | '_')

// It has to be the whole name, since one rule's often begins with that of the rule that it
// replaced.
pub fn mentions(why: Str, rule: Str) -> Bool { why.split_in(between_names).has(rule) }

expect mentions(`breaks "moves_add_up".`, "moves_add_up")
expect not mentions("breaks moves_add_up_in_each_whole", "moves_add_up")

pub fn expect_broken(rule: Rule, statements: [Sql]) {
  expect mentions(refusal(statements) else "it was accepted", rule.name)
}
