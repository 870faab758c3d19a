import keys
import server/scenarios
import server/test_db
import ./scene { test_keys, with_two_offices }

with scenarios
with Keys, keys.KeyChecks = test_keys()

fn is_refused_by(rule: Str, write: fn(edit db.Tx)) -> Bool {
  db.transaction(tx => write(edit tx)) catch e { return "{e.detail()}".contains(rule) }
  false
}

test "the database itself refuses a write that breaks a rule" {
  with_two_offices((north, _) => {
    job = north.advertise(["medical"])
    _ = north.advertise(["medical"])
    _ = north.offer(north.ready(job, "amina"))
    _ = north.ready(job, "bilal")

    with db.Pool = db.new_pool(), db.Db = test_db.of_scene() {
      expect is_refused_by("one_application_per_vacancy", tx => {
        tx.execute("update application set contact = 'amina@example.org'")
      })

      expect is_refused_by("one_live_offer", tx => {
        tx.execute("insert into offer (application_id) values (1)")
      })

      expect is_refused_by("offers_fit_openings", tx => {
        tx.execute("insert into offer (application_id, status) values (2, 'accepted')")
      })

      expect is_refused_by("no_offer_is_stranded", tx => {
        tx.execute("update vacancy set state = 'cancelled'")
      })

      expect is_refused_by("merge_leaves_nobody_behind", tx => {
        tx.execute("update offer set status = 'declined'")
        tx.execute("update vacancy set state = 'merged', merged_into = 2 where id = 1")
      })
    }
  })
}
