// Which of a merge's applications are one person's. This only keeps ids, so that it can hold all of
// a large merge at once.
import error
import graph { UnionFind }
import json { Json }
import sql { Row }
import ../access { ApplicationId }
import ./pair { Pair }

// A pair that an application is known by.
pub data Known is Row { application_id: ApplicationId, pair: Pair }

// Two applications that have a contact in common, and whether they have a name in common with it.
pub data SharedContact { one: ApplicationId, other: ApplicationId, is_same_name: Bool }

// Each side is from one vacancy, so a contact has one application there.
pub fn shared_contacts(ours: [Known], theirs: [Known]) -> List<SharedContact> {
  owners = Map.of(theirs, each => (each.pair.contact, each.application_id))
  keys = Set.of(theirs.map(each => (each.application_id, each.pair.key())))
  ours.filter_map(each => {
    other = try owners.get(each.pair.contact)
    SharedContact {
      one: each.application_id,
      other,
      is_same_name: keys.has((other, each.pair.key())),
    }
  })
}

pub data Entrant is Row { id: ApplicationId, holds_opening: Bool }

pub type ClashCode = names_differ | two_offers
pub data Clash is Json { code: ClashCode, application_ids: List<ApplicationId> }

// One person's applications.
pub type Group = List<ApplicationId>

// A group's ids are in the order that the entrants were given.
pub data People { groups: List<Group>, clashes: List<Clash> }

// `same_people` has the groups that a coordinator vouches for.
pub fn People.new(entrants: [Entrant], shared: [SharedContact], same_people: [Group]) -> People {
  ids = entrants.map(each => each.id)
  links = shared.filter(each => each.is_same_name).map(each => (each.one, each.other))
    + same_people.flat_map(group => group.map(id => (group[0], id)))
  person_of = number_people(ids, links)
  clashes = name_clashes(shared, person_of) + offer_clashes(entrants, person_of)
  People {
    groups: ids.group_by(id => person_of[id]).values(),
    clashes: clashes.sorted_by(each => each.application_ids),
  }
}

pub fn check_same_people(entrants: [Entrant], same_people: [Group]) {
  ids = Set.of(entrants.map(each => each.id))
  error.check(
    same_people.all(group => group.any(id => id != group[0]) and group.all(id => ids.has(id))),
    "each list in same_people needs two or more different applications to these vacancies",
  )
}

// Gives two applications the same number if they're linked, directly or through others.
fn number_people(
  ids: [ApplicationId],
  links: [(ApplicationId, ApplicationId)],
) -> Map<ApplicationId, Size> {
  var position = Map<ApplicationId, Size>(), sets = UnionFind()
  for at, id in ids { position[id] = at }
  for (one, other) in links { _ = sets.union(position[one], position[other]) }
  roots = sets.labels(ids.size)
  Map.of(ids, id => (id, roots[position[id]]))
}

fn name_clashes(shared: [SharedContact], person_of: Map<ApplicationId, Size>) -> List<Clash> {
  apart = shared.filter(each => person_of[each.one] != person_of[each.other])
  ordered = Set.of(apart.map(each => (min(each.one, each.other), max(each.one, each.other))))
  ordered.keys().map(((low, high)) => Clash { code: :names_differ, application_ids: [low, high] })
}

fn offer_clashes(entrants: [Entrant], person_of: Map<ApplicationId, Size>) -> List<Clash> {
  holders = entrants.filter(each => each.holds_opening).map(each => each.id).sorted()
  crowded = holders.group_by(id => person_of[id]).values().filter(ids => ids.size > 1)
  crowded.map(application_ids => Clash { code: :two_offers, application_ids })
}
