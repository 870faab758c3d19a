// Runs random histories on the server and on a plain model of NOTES.md, which shares no code with
// it.
import json
import keys
import random
import server/scenarios
import ./scene { admin, record, test_keys, try_merge, with_two_offices }

with scenarios
with Keys, keys.KeyChecks = test_keys()

const people: List<Text> = ["amina", "bilal", "chen"]
const step_names: List<Text> = ["essay", "exam", "medical", "safeguarding"]

fn is_check(step: Str) -> Bool { step == "medical" or step == "safeguarding" }

data Result { id: Int, steps: List<Text>, is_pass: Bool }
data Held { id: Int, is_accepted: Bool }
data Entry { id: Int, results: List<Result> = [], offer: Held? = none, is_withdrawn: Bool = false }
data Job { id: Int, steps: List<Text>, openings: Int, entries: Map<Text, Entry> = Map() }

fn Entry.has(self, step: Text, is_pass: Bool) -> Bool {
  @results.any(result => result.is_pass == is_pass and result.steps.has(step))
}

fn Entry.lacks(self, steps: [Text]) -> List<Text> {
  steps.filter(step => not @has(step, true) or @has(step, false))
}

fn Entry.status(self, steps: [Text]) -> Text {
  if @is_withdrawn { return "withdrawn" }
  if steps.any(step => @has(step, false)) { return "failed" }
  if not @lacks(steps).is_empty() { return "in_progress" }
  held = @offer else return "ready"
  if held.is_accepted { "hired" } else { "offered" }
}

fn Job.offers(self) -> Int { @entries.count((_, entry) => entry.offer is not none) }

fn Job.act(edit self, edit rng: random.Rng) {
  person = people[rng.below(people.size)]
  if not @entries.has(person) or rng.below(8) == 0 {
    id = admin().post("/vacancies/{@id}/applications", scene.candidate(person)).int_at("id")
    @entries.get_or_insert(person, Entry { id }).is_withdrawn = false
    return
  }

  has_room = @offers() < @openings
  edit entry = @entries[person]
  (path, status, lacking) = ("/applications/{entry.id}", entry.status(@steps), entry.lacks(@steps))
  match rng.below(16) {
    0..=6 => {
      step = if rng.below(5) > 0 and lacking.size > 0 {
        lacking[0]
      } else {
        step_names[rng.below(4)]
      }

      is_pass = rng.below(7) > 0
      reply = record(admin(), entry.id, step, if is_pass { "passed" } else { "failed" })
      expect reply.status()
        == if status == "in_progress" and lacking[0] == step { 201 } else { 409 }
      if reply.status() == 201 {
        entry.results.push(Result { id: reply.int_at("id"), steps: [step], is_pass })
      }
    }
    7..=10 => {
      reply = admin().post("{path}/offers", "")
      expect reply.status() == if status == "ready" and has_room { 201 } else { 409 }
      if reply.status() == 201 {
        entry.offer = Held { id: reply.int_at("id"), is_accepted: false }
      }
    }
    11 | 12 => if edit entry.offer is some(held) {
      reply = admin().patch("{path}/offers/{held.id}", `{"status":"accepted"}`)
      expect reply.status() == if lacking.is_empty() { 200 } else { 409 }
      if lacking.is_empty() { held.is_accepted = true }
    }
    13 => if entry.offer.take() is some(held) {
      expect admin().patch("{path}/offers/{held.id}", `{"status":"declined"}`).status() == 200
    }
    14 => {
      entry.is_withdrawn = entry.offer is none
      expect admin().post("{path}/withdraw", "").status()
        == if entry.is_withdrawn { 200 } else { 409 }
    }
    else => if entry.results.pop() is some(result) {
      expect admin().post("{path}/assessments/{result.id}/void", "").status() == 200
    }
  }
}

// Returns whether the merge was made.
fn Job.absorb(edit self, source: Job, edit rng: random.Rng) -> Bool {
  openings = 1 + rng.below(3)
  (step, counts_as) = (source.steps[rng.below(source.steps.size)], @steps[rng.below(@steps.size)])
  is_declared = rng.below(3) > 0
  equivalent: List<(Str, Str)> = if is_declared { [(step, counts_as)] } else { [] }
  has_two_offers = source.entries.any((person, entry) => {
    entry.offer is not none and @entries.get(person)?.offer is not none
  })

  expected = if is_declared and is_check(counts_as) {
    400
  } else if has_two_offers or @offers() + source.offers() > openings {
    409
  } else {
    200
  }

  expect try_merge(source.id, @id, openings, equivalent).status() == expected
  if expected != 200 { return false }

  @openings = openings
  for name in source.steps {
    if is_check(name) { @steps.push_unique(name) }
  }

  for person, moved in source.entries {
    edit entry = @entries.get_or_insert(person, Entry { id: moved.id, is_withdrawn: true })
    if not moved.is_withdrawn { entry.is_withdrawn = false }
    if moved.offer is not none { entry.offer = moved.offer }
    for result in moved.results {
      var carried = result
      if is_declared and result.steps.has(step) { carried.steps.push(counts_as) }
      entry.results.push(carried)
    }
  }

  true
}

fn Job.compare(self) {
  listed = json.parse(admin().get("/applications?vacancy_id={@id}").body)
  expect listed.at("items").items().count() == @entries.size
  for shown in listed.at("items").items() {
    entry = @entries[shown.at("name").text()]
    expect shown.at("id").int() == entry.id
    expect shown.at("standing").at("status").text() == entry.status(@steps)
    expect shown.at("standing").at("next_step").opt_text() == entry.lacks(@steps).first()
  }
}

test "the server agrees with the model, as three vacancies are merged into one" {
  set_time_limit(5m)
  var rng = random.new(u64(each(0..24)))
  with_two_offices((north, _) => {
    var jobs = List<Job>()
    for _ in 0..3 {
      var steps = copy step_names
      rng.shuffle(edit steps)
      steps.truncate(1 + rng.below(2))
      openings = 1 + rng.below(2)
      jobs.push(Job { id: north.advertise(steps.map(step => step[..]), openings), steps, openings })
    }

    for turn in 0..150 {
      at = rng.below(jobs.size)
      jobs[at].act(edit rng)
      jobs[at].compare()
      if turn >= 60 and turn % 10 == 0 and jobs.size > 1 {
        if jobs[0].absorb(copy jobs[1], edit rng) {
          jobs[0].compare()
          jobs.remove(1)
          jobs.reverse()  // The survivor is the next source, so credit is carried twice.
        }
      }
    }
  })
}
