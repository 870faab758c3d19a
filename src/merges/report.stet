// What a merge, or its preview, replies with.
import json { Json }
import server/db { Tx }
import ../access { ApplicationId, User }
import ../batches
import ../loading
import ../planner { ByIndex }
import ../rules/application { Standing }
import ../rules/offer { OfferStatus }
import ../rules/pair { name_words }
import ../rules/people { Group }
import ../rules/vacancy { Vacancy }
import ../saving { United }

pub data Placement is Json {
  application_id: ApplicationId,
  standing: Standing,
  offer: OfferStatus?,
}

pub data Report is Json {
  survivor: Vacancy,
  united: List<United>,
  placements: List<Placement>,
  lookalikes: List<Group>,
}

// This covers the survivor's own candidates too, since the merge may have given them a new check.
pub fn Report.new(
  edit tx: Tx,
  by_index: ByIndex,
  user: User,
  survivor: Vacancy,
  take united: List<United>,
) -> Report {
  var placements = List<Placement>(), by_name = Map<Text, Group>()
  batches.each_batch(edit tx, by_index, user, loading.to_vacancy(user, survivor.id), (_, batch) => {
    for each in batch {
      by_name.get_or_insert(name_words(each.name).join(" "), []).push(each.id)
    }

    placements.append(batch.map(each => Placement {
      application_id: each.id,
      standing: each.standing(survivor.steps.value),
      offer: each.live_offer()?.status,
    }))
  })

  // The batches came in order of id, so these are sorted.
  lookalikes = by_name.values().filter(ids => ids.size > 1)
  Report { survivor, united, placements, lookalikes }
}
