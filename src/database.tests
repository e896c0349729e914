// No route should be able to break these rules, so the statements go straight to the database.
import keys
import server/scenarios
import server/test_db
import ./scene { agreed_job, with_server }

with scenarios, keys.Keys, KeyChecks = scene.server_keys()

fn is_refused(statements: [Sql]) -> Bool {
  with db.Pool = db.new_pool(), db.Db = test_db.of_scene() {
    db.transaction(
      tx => for statement in statements { tx.execute(db.unchecked(statement)) }
    ) catch _ {
      return true
    }
  }

  false
}

const bill_north: Sql = "update comparison_group set invoiced = 100 where area = 'north'"

test "the database refuses a write that would break a rule" {
  with_server(() => {
    job = agreed_job()
    _ = job.invoice("I-1", [("north", 50)])
    expect is_refused(["update comparison_group set price = price + 0.01"])
    expect is_refused(["update line set area = 'kitchen' where ref = 'C2'"])
    expect is_refused(["update line set area = 'north' where ref = 'C2'"])
    expect is_refused(["delete from line where ref = 'C3'"])
    expect is_refused(["update comparison_group set insurer_offer = null"])
    expect is_refused(["update comparison_group set version = version + 1"])
    expect is_refused(["update task set name = 'Other'"])
    expect is_refused([bill_north])
    expect is_refused([
      "update comparison_group set invoiced = 5500.01 where area = 'north'",
      "update invoice_item set amount = 5500.01",
    ])

    expect not is_refused([bill_north, "update invoice_item set amount = 100"])
  })
}
