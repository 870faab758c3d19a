// Runs random histories on the server and on a plain model of NOTES.md, which shares no code with
// it.
import json
import keys
import random
import server/scenarios { Reply }
import ./scene { admin, test_keys, try_merge, with_two_offices }

with scenarios
with Keys, keys.KeyChecks = test_keys()

const people: List<Text> = ["amina", "bilal", "chen"]
const step_names: List<Text> = ["essay", "exam", "medical", "safeguarding"]

fn is_check(step: Str) -> Bool { step == "medical" or step == "safeguarding" }

data Result { id: Int, steps: List<Text>, is_pass: Bool }
data Held { id: Int, is_accepted: Bool }

data Entry {
  id: Int,
  name: Text,
  results: List<Result> = [],
  offer: Held? = none,
  is_withdrawn: Bool = false,
  panel: Set<Int> = Set(),
}

data Job {
  id: Int,
  steps: List<Text>,
  openings: Int,
  state: Text = "open",
  entries: Map<Text, Entry> = Map(),  // By whose address they gave, which may not be their own.
}

fn Entry.has(self, step: Text, is_pass: Bool) -> Bool {
  @results.any(result => result.is_pass == is_pass and result.steps.has(step))
}

fn Entry.lacks(self, steps: [Text]) -> List<Text> {
  steps.filter(step => not @has(step, true) or @has(step, false))
}

fn Entry.status(self, steps: [Text]) -> Text {
  if @is_withdrawn { return "withdrawn" }
  if steps.any(step => @has(step, false)) { return "failed" }
  if not @lacks(steps).is_empty() { return "in_progress" }
  held = @offer else return "ready"
  if held.is_accepted { "hired" } else { "offered" }
}

fn Job.offers(self) -> Int { @entries.count((_, entry) => entry.offer is not none) }

fn Job.is_open(self) -> Bool { @state == "open" }

// Returns whether the request was granted, which has to be just when the model allows it.
fn is_granted(reply: Reply, is_allowed: Bool, status: Int = 200) -> Bool {
  expect reply.status() == if is_allowed { status } else { 409 }
  is_allowed
}

// Now and then it's a relative who gives someone's address.
fn draw_candidate(edit rng: random.Rng, person: Text) -> (Text, Text) {
  name = if rng.below(16) == 0 { "relative" } else { person }
  (name, json.object().put("name", name).put("contact", "{person}@example.org").finish())
}

fn Job.apply(edit self, edit rng: random.Rng, person: Text) {
  (name, body) = draw_candidate(edit rng, person)
  is_same_person = (@entries.get(person)?.name else name) == name
  reply = admin().post("/vacancies/{@id}/applications", body)
  if is_granted(reply, @is_open() and is_same_person) {
    @entries.get_or_insert(person, Entry { id: reply.int_at("id"), name }).is_withdrawn = false
  }
}

fn Job.correct(edit self, edit rng: random.Rng, person: Text) {
  other = if rng.below(2) == 0 { person } else { people[rng.below(people.size)] }
  (name, body) = draw_candidate(edit rng, other)
  reply = admin().put("/applications/{@entries[person].id}/candidate", body)
  if is_granted(reply, @is_open() and (other == person or not @entries.has(other))) {
    corrected = Entry { ..@entries[person], name }
    _ = @entries.swap_remove(person)
    @entries[other] = corrected
  }
}

fn Job.assess(edit self, edit rng: random.Rng, person: Text) {
  entry = @entries[person]
  lacking = entry.lacks(@steps)
  step = if rng.below(5) > 0 and lacking.size > 0 { lacking[0] } else { step_names[rng.below(4)] }
  is_pass = rng.below(7) > 0
  body = json.object().put("step", step).put("outcome", if is_pass { "passed" } else { "failed" })
  reply = admin().post("/applications/{entry.id}/assessments", body.finish())
  is_next = entry.status(@steps) == "in_progress" and lacking[0] == step
  if is_granted(reply, @is_open() and is_next, 201) {
    @entries[person].results.push(Result { id: reply.int_at("id"), steps: [step], is_pass })
  }
}

fn Job.void(edit self, edit rng: random.Rng, person: Text) {
  entry = @entries[person]
  id = rng.choice(entry.results)?.id else return
  reply = admin().post("/applications/{entry.id}/assessments/{id}/void", "")
  if is_granted(reply, @is_open()) { @entries[person].results.retain(result => result.id != id) }
}

fn Job.offer(edit self, person: Text) {
  entry = @entries[person]
  reply = admin().post("/applications/{entry.id}/offers", "")
  if is_granted(
    reply,
    @is_open() and entry.status(@steps) == "ready" and @offers() < @openings,
    201,
  ) {
    @entries[person].offer = Held { id: reply.int_at("id"), is_accepted: false }
  }
}

fn Job.settle(edit self, person: Text, status: Str) {
  entry = @entries[person]
  held = entry.offer else return
  body = json.object().put("status", status).finish()
  reply = admin().patch("/applications/{entry.id}/offers/{held.id}", body)
  is_accepted = status == "accepted"
  if is_granted(reply, not is_accepted or entry.lacks(@steps).is_empty()) {
    @entries[person].offer = if is_accepted { Held { ..held, is_accepted } } else { none }
  }
}

fn Job.withdraw(edit self, person: Text) {
  entry = @entries[person]
  reply = admin().post("/applications/{entry.id}/withdraw", "")
  if is_granted(reply, @is_open() and entry.offer is none) { @entries[person].is_withdrawn = true }
}

fn Job.assign(edit self, person: Text, member: Int) {
  reply = admin().put("/applications/{@entries[person].id}/panel/{member}", "")
  if is_granted(reply, @is_open(), 204) { @entries[person].panel.add(member) }
}

fn Job.unassign(edit self, person: Text, member: Int) {
  entry = @entries[person]
  reply = admin().delete("/applications/{entry.id}/panel/{member}")
  expect reply.status() == if entry.panel.has(member) { 204 } else { 404 }
  _ = @entries[person].panel.swap_remove(member)
}

fn Job.set_openings(edit self, openings: Int) {
  reply = admin().patch("/vacancies/{@id}", json.object().put("openings", openings).finish())
  if is_granted(reply, @is_open() and @offers() <= openings) { @openings = openings }
}

fn Job.cancel(edit self) {
  is_waiting = @entries.any((_, entry) => entry.offer is some(held) and not held.is_accepted)
  reply = admin().post("/vacancies/{@id}/cancel", "")
  if is_granted(reply, @is_open() and not is_waiting) { @state = "cancelled" }
}

fn Job.act(edit self, edit rng: random.Rng, members: [Int]) {
  (person, member) = (people[rng.below(people.size)], members[rng.below(members.size)])
  if not @entries.has(person) { return @apply(edit rng, person) }
  match rng.below(23) {
    0..=6 => @assess(edit rng, person)
    7..=10 => @offer(person)
    11 | 12 => @settle(person, "accepted")
    13 => @settle(person, if rng.below(2) == 0 { "declined" } else { "withdrawn" })
    14 => @withdraw(person)
    15 => @void(edit rng, person)
    16 | 17 => @apply(edit rng, person)
    18 => @correct(edit rng, person)
    19 | 20 => @assign(person, member)
    21 => @unassign(person, member)
    else => @set_openings(1 + rng.below(2))
  }
}

// Returns whether the merge was made.
fn Job.absorb(edit self, source: Job, edit rng: random.Rng) -> Bool {
  openings = 1 + rng.below(3)
  (step, counts_as) = (source.steps[rng.below(source.steps.size)], @steps[rng.below(@steps.size)])
  is_declared = rng.below(3) > 0
  equivalent: List<(Str, Str)> = if is_declared { [(step, counts_as)] } else { [] }
  has_two_offers = source.entries.any((person, entry) => {
    entry.offer is not none and @entries.get(person)?.offer is not none
  })

  has_two_names = source.entries.any((person, entry) => {
    @entries.get(person) is some(own) and own.name != entry.name
  })

  expected = if is_declared and is_check(counts_as) {
    400
  } else if not @is_open() or not source.is_open() {
    409
  } else if has_two_offers or has_two_names or @offers() + source.offers() > openings {
    409
  } else {
    200
  }

  expect try_merge(source.id, @id, openings, equivalent).status() == expected
  if expected != 200 { return false }

  @openings = openings
  for name in source.steps {
    if is_check(name) { @steps.push_unique(name) }
  }

  for person, moved in source.entries {
    edit entry =
      @entries.get_or_insert(person, Entry { id: moved.id, name: moved.name, is_withdrawn: true })
    entry.panel.add_all(moved.panel)
    if not moved.is_withdrawn { entry.is_withdrawn = false }
    if moved.offer is not none { entry.offer = moved.offer }
    for result in moved.results {
      var carried = result
      if is_declared and result.steps.has(step) { carried.steps.push(counts_as) }
      entry.results.push(carried)
    }
  }

  Job { ..source, state: "merged", entries: Map() }.compare()
  true
}

fn Job.compare(self) {
  vacancy = json.parse(admin().get("/vacancies/{@id}").body)
  expect vacancy.at("state").text() == @state and vacancy.at("openings").int() == @openings
  expect vacancy.at("steps").items().map(step => step.at("name").text()) == @steps

  listed = json.parse(admin().get("/applications?vacancy_id={@id}").body)
  expect listed.at("items").items().count() == @entries.size
  for shown in listed.at("items").items() {
    entry = @entries[shown.at("contact").text().trim_suffix("@example.org")]
    expect shown.at("id").int() == entry.id and shown.at("name").text() == entry.name
    expect shown.at("panel").items().map(member => member.int()) == entry.panel.keys().sorted()
    expect shown.at("standing").at("status").text() == entry.status(@steps)
    expect shown.at("standing").at("next_step").opt_text() == entry.lacks(@steps).first()
  }
}

test "the server agrees with the model, as three vacancies are merged into one" {
  set_time_limit(5m)
  var rng = random.new(u64(each(0..32)))
  with_two_offices((north, _) => {
    var jobs = List<Job>()
    for _ in 0..3 {
      var steps = copy step_names
      rng.shuffle(edit steps)
      steps.truncate(1 + rng.below(2))
      openings = 1 + rng.below(2)
      jobs.push(Job { id: north.advertise(steps.map(step => step[..]), openings), steps, openings })
    }

    members = ["pat", "quinn"].map(name => scene.new_panel_member(name).id)
    for turn in 0..220 {
      at = rng.below(jobs.size)
      jobs[at].act(edit rng, members)

      // Little can follow a cancellation, so most of them come late.
      if rng.below(if turn < 180 { 500 } else { 12 }) == 0 { jobs[at].cancel() }
      jobs[at].compare()
      if turn >= 80 and turn % 10 == 0 and jobs.size > 1 {
        if jobs[0].absorb(copy jobs[1], edit rng) {
          jobs[0].compare()
          jobs.remove(1)
          jobs.reverse()  // The survivor is the next source, so credit is carried twice.
        }
      }
    }
  })
}
