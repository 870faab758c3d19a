// Recruiters assign panel members to candidates.
import error
import server/db { Tx }
import server/http
import server/verbs { Verbs }
import ./access { AccountId, ApplicationId, Recruiter }
import ./accounts { Account }

pub fn add_routes(edit router: http.Router<access.Credential>) {
  router.change("PUT /applications/:id/panel/:member_id", assign)
  router.change("DELETE /applications/:id/panel/:member_id", unassign)
}

fn assign(recruiter: Recruiter, edit tx: Tx, id: ApplicationId, member_id: AccountId) {
  locked = recruiter.user.lock_vacancy_of(edit tx, id)
  locked.vacancy.check_open()
  member = error.found(tx.find<Account>(recruiter.accounts(), member_id))
  error.check(member.role is :panel_member, "that account isn't a panel member's")
  tx.execute("""
    insert into {locked.assignments()} (application_id, member_id) values ({id}, {member_id})
    on conflict (application_id, member_id) do nothing
    """)
}

// This works in a cancelled vacancy too, so that access can always be taken away.
fn unassign(recruiter: Recruiter, edit tx: Tx, id: ApplicationId, member_id: AccountId) {
  locked = recruiter.user.lock_vacancy_of(edit tx, id)
  tx.must_change(
    "delete from {locked.assignments()} where application_id = {id} and member_id = {member_id}"
  )
}
