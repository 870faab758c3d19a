import random
import ../access { VacancyId }
import ./contact { Contact }
import ./pair { Pair }

// A pair's name and contact are numbers, so that the plain answers needn't compare text.
data Sample { id: Int, is_source: Bool, holds_opening: Bool, pairs: List<(Int, Int)> = [] }

// Each contact has at most one application in each vacancy, but may have two names there.
fn draw_samples(edit rng: random.Rng) -> List<Sample> {
  var samples = List.filled_by(8, at => {
    Sample { id: at + 1, is_source: at % 2 == 0, holds_opening: rng.below(3) == 0 }
  })

  for number in 0..rng.below(9) {
    for side in 0..2 {
      edit owner = samples[2 * rng.below(4) + side]
      for _ in 0..rng.below(3) { owner.pairs.push((rng.below(3), number)) }
    }
  }

  rng.shuffle(edit samples)
  samples
}

fn owned_pairs(samples: [Sample], is_source: Bool) -> List<OwnedPair> {
  samples.filter(each => each.is_source == is_source).flat_map(each => {
    each.pairs.map(((name, number)) => {
      address = Contact.read("{number}@example.org") else panic("it's an address")
      typed = if is_source { "Rai, {name}" } else { "{name} rai" }
      OwnedPair {
        application_id: ApplicationId(each.id),
        vacancy_id: VacancyId(if is_source { 1 } else { 2 }),
        pair: Pair { name: typed, contact: address },
      }
    })
  })
}

// Spreads from one application for as many rounds as there are applications.
fn plain_group(start: Sample, samples: [Sample], lists: [List<Int>]) -> List<Sample> {
  var group: List<Sample> = [start]
  for _ in samples {
    group = samples.filter(one => group.any(other => {
      one.id == other.id
        or one.pairs.any(given => other.pairs.has(given))
        or lists.any(list => list.has(one.id) and list.has(other.id))
    }))
  }

  group
}

fn ids_of(samples: [Sample]) -> Group { samples.map(each => ApplicationId(each.id)) }

test "groups and clashes agree with a plain search" {
  for seed in 0..1_000 {
    var rng = random.new(u64(seed))
    samples = draw_samples(edit rng)
    lists =
      List.filled_by(rng.below(3), _ => List.filled_by(2 + rng.below(2), _ => 1 + rng.below(8)))

    var groups = List<Group>(), clashes = List<Clash>()
    for one in samples {
      group = plain_group(one, samples, lists)
      groups.push_unique(ids_of(group))
      holders = ids_of(group.filter(each => each.holds_opening)).sorted()
      if holders.size > 1 {
        clashes.push_unique(Clash { code: :two_offers, application_ids: holders })
      }

      for other in samples {
        is_shared = one.pairs.any(ours => other.pairs.any(theirs => ours.1 == theirs.1))
        if is_shared and one.id < other.id and not group.has(other) {
          clashes.push(Clash { code: :names_differ, application_ids: ids_of([one, other]) })
        }
      }
    }

    found = People(
      samples.map(each => Entrant {
        id: ApplicationId(each.id),
        holds_opening: each.holds_opening,
      }),
      shared_contacts(owned_pairs(samples, true), owned_pairs(samples, false)),
      lists.map(list => list.map(id => ApplicationId(id))),
    )
    expect found.groups == groups
    expect found.clashes == clashes.sorted_by(each => each.application_ids.map(id => Int(id)))
  }
}
