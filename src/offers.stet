// Recruiters make offers, and record how each is settled.
import json
import server/db { Tx }
import server/http { Created }
import server/row
import server/verbs { Verbs }
import ./access { ApplicationId, Locked, OfferId, Recruiter }
import ./loading
import ./rules/offer { Offer, OfferCounts, OfferStatus }

pub fn add_routes(edit router: http.Router<access.Credential>) {
  router.change("POST /applications/:id/offers", make_offer)
  router.change("PATCH /applications/:id/offers/:offer_id", settle_offer)
}

pub fn count(edit tx: Tx, locked: Locked) -> OfferCounts {
  row.required(tx.one<OfferCounts>("""
    select
      count(*) filter (where status = 'outstanding') as outstanding,
      count(*) filter (where status = 'accepted') as accepted
    from {locked.offers()}
    """))
}

fn make_offer(recruiter: Recruiter, edit tx: Tx, id: ApplicationId) -> Created<Offer> {
  (locked, found) = loading.lock(edit tx, recruiter.user, id)
  found.check_can_be_offered(locked.vacancy.steps.value)
  locked.vacancy.check_can_offer(count(edit tx, locked))
  Created(
    row.required(
      tx.execute_one<Offer>(
        "insert into {locked.offers()} (application_id) values ({id}) returning *"
      )
    )
  )
}

data Settlement is json.Json { status: OfferStatus }

// This works in a cancelled vacancy too, whose hires may still drop out.
fn settle_offer(
  recruiter: Recruiter,
  edit tx: Tx,
  id: ApplicationId,
  offer_id: OfferId,
  settlement: Settlement,
) -> Offer {
  (locked, found) = loading.lock(edit tx, recruiter.user, id)
  settled = found.settled_offer(locked.vacancy.steps.value, offer_id, settlement.status)
  tx.must_change("update {locked.offers()} set status = {settled.status} where id = {settled.id}")
  settled
}
