// A coordinator unites two applications to one vacancy.
import error
import json { Json }
import server/db { Tx }
import server/http
import server/verbs { Verbs }
import ./access { ApplicationId, Coordinator }
import ./applications { View }
import ./batches
import ./loading
import ./planner
import ./rules/application { Application }
import ./rules/union
import ./saving

pub fn add_routes(edit router: http.Router<access.Credential>) {
  // Earlier merges may have left the two with many results and aliases.
  router.with(batches.long_request, group => group.change("POST /applications/:id/unite", unite))
}

data UnionRequest is Json { duplicate_id: ApplicationId }

fn unite(coordinator: Coordinator, edit tx: Tx, id: ApplicationId, request: UnionRequest) -> View {
  error.check(id != request.duplicate_id, "an application can't be united with itself")
  user = coordinator.recruiter.user

  // A later merge on this connection may reuse the plans of these statements.
  by_index = planner.use_indexes(edit tx)
  (locked, kept) = loading.lock(edit tx, user, id)
  duplicate = error.found(tx.find<Application>(user.applications(), request.duplicate_id))
  if duplicate.vacancy_id != kept.vacancy_id {
    fail error.conflict("the applications are to different vacancies", code: "different_vacancies")
  }

  locked.vacancy.check_open()
  group = [kept] + loading.with_details(edit tx, user, [duplicate])
  transfer = coordinator.transfer_within(locked)
  saving.save(edit tx, by_index, transfer, [union.unite(group)], saving.removals(group))
  applications.view(edit tx, user, id)
}
