// Which of a merge's applications are one person's. This only keeps ids, so that it can hold all of
// a large merge at once.
import error
import graph { UnionFind }
import json { Json }
import sql { Row }
import ../access { ApplicationId }
import ./pair { OwnedPair }

// Two applications that have a contact in common, and whether they have a name in common with it.
pub data SharedContact { one: ApplicationId, other: ApplicationId, is_same_name: Bool }

// Each side is from one vacancy, so a contact has one application there.
pub fn shared_contacts(ours: [OwnedPair], theirs: [OwnedPair]) -> List<SharedContact> {
  claim every found in result {
    any one in ours {
      any other in theirs {
        found.one == one.application_id
          and found.other == other.application_id
          and one.pair.contact == other.pair.contact
          and found.is_same_name == (one.pair.key() == other.pair.key())
      }
    }
  }

  owners = Map.of(theirs, each => (each.pair.contact, each.application_id))
  keys = Set.of(theirs.map(each => (each.application_id, each.pair.key())))
  ours.filter_map(each => {
    other = try owners.get(each.pair.contact)
    SharedContact {
      one: each.application_id,
      other,
      is_same_name: keys.has((other, each.pair.key())),
    }
  })
}

pub data Entrant is Row { id: ApplicationId, holds_opening: Bool }

pub type ClashCode = names_differ | two_offers
pub data Clash is Json { code: ClashCode, application_ids: List<ApplicationId> }

// One person's applications.
pub type Group = List<ApplicationId>

// A group's ids are in the order that the entrants were given.
pub data People { groups: List<Group>, clashes: List<Clash> }

// `same_people` has the groups that a coordinator vouches for.
pub fn People.new(entrants: [Entrant], shared: [SharedContact], same_people: [Group]) -> People {
  claim every each in entrants {
    any group in result.groups { group.has(each.id) }
  }

  // Unless there's a clash, no contact is left with two applications.
  claim if result.clashes.is_empty() {
    every each in shared {
      every group in result.groups {
        if group.has(each.one) and entrants.any(entrant => entrant.id == each.other) {
          group.has(each.other)
        }
      }
    }
  }

  // If neither a pair nor a list ties someone's applications to anyone else's, no group does.
  claim every theirs: Set<ApplicationId> {
    if is_apart(theirs, shared, same_people) {
      every group in result.groups { is_all_in_or_out(group, theirs) }
    }
  }

  ids = entrants.map(each => each.id)
  links = shared.filter(each => each.is_same_name).map(each => (each.one, each.other))
    + same_people.flat_map(group => group.map(id => (group[0], id)))
  prove every theirs: Set<ApplicationId> {
    if is_apart(theirs, shared, same_people) { no_link_leaves(theirs, links) }
  }

  person_of = number_people(ids, links)
  clashes = name_clashes(shared, person_of) + offer_clashes(entrants, person_of)
  People {
    groups: by_person(ids, person_of),
    clashes: clashes.sorted_by(each => each.application_ids),
  }
}

spec fn is_apart(ids: Set<ApplicationId>, shared: [SharedContact], same_people: [Group]) -> Bool {
  (every each in shared {
    if each.is_same_name { ids.has(each.one) == ids.has(each.other) }
  }) and every group in same_people { is_all_in_or_out(group, ids) }
}

spec fn is_all_in_or_out(group: [ApplicationId], ids: Set<ApplicationId>) -> Bool {
  every one in group {
    every other in group { ids.has(one) == ids.has(other) }
  }
}

pub fn check_same_people(entrants: [Entrant], same_people: [Group]) {
  ids = Set.of(entrants.map(each => each.id))
  error.check(
    same_people.all(group => group.any(id => id != group[0]) and group.all(id => ids.has(id))),
    "each list in same_people needs two or more different applications to these vacancies",
  )
}

// Gives two applications the same number if they're linked, directly or through others.
fn number_people(
  ids: [ApplicationId],
  links: [(ApplicationId, ApplicationId)],
) -> Map<ApplicationId, Size> {
  claim every id in ids { result.has(id) }
  claim every link in links { result.get(link.0) == result.get(link.1) }
  claim every theirs: Set<ApplicationId> {
    if no_link_leaves(theirs, links) {
      every one in ids {
        every other in ids {
          if result[one] == result[other] { theirs.has(one) == theirs.has(other) }
        }
      }
    }
  }

  var position = Map<ApplicationId, Size>(), sets = UnionFind()
  for at, id in ids {
    invariant every known, place in position { place < ids.size and ids[place] == known }

    invariant every done in ids[..at] { position.has(done) }

    position[id] = at
  }

  for at, (one, other) in links {
    invariant every link in links[..at] {
      position.has(link.0)
        and position.has(link.1)
        and sets.smallest_in_set(position[link.0]) == sets.smallest_in_set(position[link.1])
    }

    invariant every theirs: Set<ApplicationId> {
      if no_link_leaves(theirs, links) {
        every place in 0..ids.size {
          theirs.has(ids[place]) == theirs.has(ids[sets.smallest_in_set(place)])
        }
      }
    }

    _ = sets.union(position[one], position[other])
  }

  roots = sets.labels(ids.size)
  numbers = Map.of(ids, id => (id, roots[position[id]]))
  prove every id in ids {
    position.has(id) and numbers[id] == sets.smallest_in_set(position[id])
  }

  prove every id in ids { position[id] < ids.size and ids[position[id]] == id }
  numbers
}

spec fn no_link_leaves(ids: Set<ApplicationId>, links: [(ApplicationId, ApplicationId)]) -> Bool {
  every link in links { ids.has(link.0) == ids.has(link.1) }
}

fn by_person(ids: [ApplicationId], person_of: Map<ApplicationId, Size>) -> List<Group> {
  claim every id in ids {
    any group in result { group.has(id) }
  }

  claim every group in result {
    every one in group {
      every other: ApplicationId {
        group.has(other) == (ids.has(other) and person_of.get(one) == person_of.get(other))
      }
    }
  }

  groups = ids.group_by(id => person_of[id])
  prove every person, group in groups {
    every id in group { ids.has(id) and person_of.get(id) == person }
  }

  groups.values()
}

fn name_clashes(shared: [SharedContact], person_of: Map<ApplicationId, Size>) -> List<Clash> {
  claim result.is_empty()
    == every each in shared { person_of.get(each.one) == person_of.get(each.other) }

  apart = shared.filter(each => person_of[each.one] != person_of[each.other])
  ordered = Set.of(apart.map(each => (min(each.one, each.other), max(each.one, each.other))))
  ordered.keys().map(((low, high)) => Clash { code: :names_differ, application_ids: [low, high] })
}

fn offer_clashes(entrants: [Entrant], person_of: Map<ApplicationId, Size>) -> List<Clash> {
  claim every one in entrants {
    every other in entrants {
      if one.id != other.id
          and one.holds_opening
          and other.holds_opening
          and person_of.get(one.id) == person_of.get(other.id) {
        any clash in result {
          clash.application_ids.has(one.id) and clash.application_ids.has(other.id)
        }
      }
    }
  }

  claim every clash in result {
    clash.application_ids.size > 1 and every id in clash.application_ids {
      entrants.has(Entrant { id, holds_opening: true })
        and person_of.get(id) == person_of.get(clash.application_ids[0])
    }
  }

  holders = entrants.filter(each => each.holds_opening).map(each => each.id).sorted()
  prove every each in entrants {
    if each.holds_opening { holders.has(each.id) }
  }

  crowded = by_person(holders, person_of).filter(ids => ids.size > 1)
  prove every one in holders {
    every other in holders {
      if one != other and person_of.get(one) == person_of.get(other) {
        any ids in crowded { ids.has(one) and ids.has(other) }
      }
    }
  }

  crowded.map(application_ids => Clash { code: :two_offers, application_ids })
}
