// Runs random histories on the server and on a plain model of NOTES.md, which shares no code with
// it.
import json
import keys
import random
import server/scenarios { Reply, TestClient }
import ./scene { Office, admin, test_keys, with_two_offices }

with scenarios
with Keys, keys.KeyChecks = test_keys()

const people: List<Text> = ["amina", "bilal", "chen"]
const step_names: List<Text> = ["essay", "exam", "medical", "safeguarding"]

fn is_check(step: Str) -> Bool { step == "medical" or step == "safeguarding" }

data Result { id: Int, steps: List<Text>, is_pass: Bool }
data Held { id: Int, is_accepted: Bool }

// What was typed, and whose name it is.
data Name { typed: Text, owner: Text }

data Entry {
  id: Int,
  name: Name,
  results: List<Result> = [],
  offer: Held? = none,
  is_withdrawn: Bool = false,
  panel: Set<Int> = Set(),
}

data Job {
  id: Int,
  office: Int,
  steps: List<Text>,
  openings: Int,
  state: Text = "open",
  absorbed_steps: List<Text> = [],
  entries: Map<Text, Entry> = Map(),  // By whose address they gave, which may not be their own.
}

fn Entry.has(self, step: Text, is_pass: Bool) -> Bool {
  @results.any(result => result.is_pass == is_pass and result.steps.has(step))
}

fn Entry.lacks(self, steps: [Text]) -> List<Text> {
  steps.filter(step => not @has(step, true) or @has(step, false))
}

fn Entry.status(self, steps: [Text]) -> Text {
  if @is_withdrawn { return "withdrawn" }
  if steps.any(step => @has(step, false)) { return "failed" }
  if not @lacks(steps).is_empty() { return "in_progress" }
  held = @offer else return "ready"
  if held.is_accepted { "hired" } else { "offered" }
}

fn Job.offers(self) -> Int { @entries.count((_, entry) => entry.offer is not none) }

fn Job.is_open(self) -> Bool { @state == "open" }

// ## Who may do what

type Post = coordinator | recruiter(office: Int) | panel_member(id: Int)
data Caller { post: Post, client: TestClient }

fn coordinator() -> Caller { Caller { post: :coordinator, client: admin() } }

// Who may send a request, apart from a coordinator. None shuts out the whole role.
data Allowed { office: Int? = none, panel: Set<Int>? = none }

const coordinators_only = Allowed {}
fn Job.recruiters(self) -> Allowed { Allowed { office: @office } }
fn Job.panel_of(self, entry: Entry) -> Allowed { Allowed { office: @office, panel: entry.panel } }

fn Caller.refusal(self, allowed: Allowed) -> Int? {
  is_theirs = match @post {
    :coordinator => true
    :recruiter(office) => office == (allowed.office else return 403)
    :panel_member(id) => (allowed.panel else return 403).has(id)
  }

  if is_theirs { none } else { 404 }
}

data Staff { everyone: List<Caller>, member_ids: List<Int>, rng: random.Rng }

fn Staff.new(seed: u64, offices: [Office]) -> Staff {
  members = ["pat", "quinn"].map(name => scene.new_panel_member(name))
  everyone = offices.map(each => Caller { post: :recruiter(each.id), client: each.client })
    + members.map(each => Caller { post: :panel_member(each.id), client: each.client })
    + [coordinator()]
  Staff { everyone, member_ids: members.map(each => each.id), rng: random.new(seed) }
}

fn Staff.anyone(edit self) -> Caller { @everyone[@rng.below(@everyone.size)] }

// People try the request at random, until one who may has sent it. The others have to be refused.
fn Staff.send(edit self, allowed: Allowed, method: Str, path: Str, body: Str = "") -> Reply {
  loop {
    caller = @anyone()
    reply = caller.client.call(method, path, body)
    refusal = caller.refusal(allowed) else return reply
    expect reply.status() == refusal
  }
}

// ## Actions

// Returns whether the request was granted, which has to be just when the model allows it.
fn is_granted(reply: Reply, is_allowed: Bool, status: Int = 200) -> Bool {
  expect reply.status() == if is_allowed { status } else { 409 }
  is_allowed
}

// Now and then it's a relative who gives someone's address.
fn draw_candidate(edit rng: random.Rng, person: Text) -> (Name, Text) {
  name = match rng.below(32) {
    0 => Name { typed: "relative", owner: "relative" }
    1 => Name { typed: "rai {person}", owner: "{person}'s father" }
    2..=9 => Name { typed: "Rai, {person}", owner: person }
    else => Name { typed: "{person} rai", owner: person }
  }

  (name, json.object().put("name", name.typed).put("contact", "{person}@example.org").finish())
}

fn Job.apply(edit self, edit staff: Staff, person: Text) {
  (name, body) = draw_candidate(edit staff.rng, person)
  is_same_person = (@entries.get(person)?.name else name).owner == name.owner
  reply = staff.send(@recruiters(), "POST", "/vacancies/{@id}/applications", body)
  if is_granted(reply, @is_open() and is_same_person) {
    @entries.get_or_insert(person, Entry { id: reply.int_at("id"), name }).is_withdrawn = false
  }
}

fn Job.correct(edit self, edit staff: Staff, person: Text) {
  other = if staff.rng.below(2) == 0 { person } else { people[staff.rng.below(people.size)] }
  (name, body) = draw_candidate(edit staff.rng, other)
  reply =
    staff.send(coordinators_only, "PUT", "/applications/{@entries[person].id}/candidate", body)
  if is_granted(reply, @is_open() and (other == person or not @entries.has(other))) {
    corrected = Entry { ..@entries[person], name }
    _ = @entries.swap_remove(person)
    @entries[other] = corrected
  }
}

fn Job.assess(edit self, edit staff: Staff, person: Text) {
  entry = @entries[person]
  lacking = entry.lacks(@steps)
  step = if staff.rng.below(5) > 0 and lacking.size > 0 {
    lacking[0]
  } else {
    step_names[staff.rng.below(4)]
  }

  is_pass = staff.rng.below(7) > 0
  body = json.object().put("step", step).put("outcome", if is_pass { "passed" } else { "failed" })
  reply =
    staff.send(@panel_of(entry), "POST", "/applications/{entry.id}/assessments", body.finish())
  is_next = entry.status(@steps) == "in_progress" and lacking[0] == step
  if is_granted(reply, @is_open() and is_next, 201) {
    @entries[person].results.push(Result { id: reply.int_at("id"), steps: [step], is_pass })
  }
}

fn Job.void(edit self, edit staff: Staff, person: Text) {
  entry = @entries[person]
  id = staff.rng.choice(entry.results)?.id else return
  reply = staff.send(coordinators_only, "POST", "/applications/{entry.id}/assessments/{id}/void")
  if is_granted(reply, @is_open()) { @entries[person].results.retain(result => result.id != id) }
}

fn Job.offer(edit self, edit staff: Staff, person: Text) {
  entry = @entries[person]
  reply = staff.send(@recruiters(), "POST", "/applications/{entry.id}/offers")
  if is_granted(
    reply,
    @is_open() and entry.status(@steps) == "ready" and @offers() < @openings,
    201,
  ) {
    @entries[person].offer = Held { id: reply.int_at("id"), is_accepted: false }
  }
}

fn Job.settle(edit self, edit staff: Staff, person: Text, status: Str) {
  entry = @entries[person]
  held = entry.offer else return
  body = json.object().put("status", status).finish()
  reply = staff.send(@recruiters(), "PATCH", "/applications/{entry.id}/offers/{held.id}", body)
  is_accepted = status == "accepted"
  if is_granted(reply, not is_accepted or entry.lacks(@steps).is_empty()) {
    @entries[person].offer = if is_accepted { Held { ..held, is_accepted } } else { none }
  }
}

fn Job.withdraw(edit self, edit staff: Staff, person: Text) {
  entry = @entries[person]
  reply = staff.send(@recruiters(), "POST", "/applications/{entry.id}/withdraw")
  if is_granted(reply, @is_open() and entry.offer is none) { @entries[person].is_withdrawn = true }
}

fn Job.assign(edit self, edit staff: Staff, person: Text, member: Int) {
  reply = staff.send(@recruiters(), "PUT", "/applications/{@entries[person].id}/panel/{member}")
  if is_granted(reply, @is_open(), 204) { @entries[person].panel.add(member) }
}

fn Job.unassign(edit self, edit staff: Staff, person: Text, member: Int) {
  entry = @entries[person]
  reply = staff.send(@recruiters(), "DELETE", "/applications/{entry.id}/panel/{member}")
  expect reply.status() == if entry.panel.has(member) { 204 } else { 404 }
  _ = @entries[person].panel.swap_remove(member)
}

fn Job.set_openings(edit self, edit staff: Staff, openings: Int) {
  reply = staff.send(
    @recruiters(),
    "PATCH",
    "/vacancies/{@id}",
    json.object().put("openings", openings).finish(),
  )
  if is_granted(reply, @is_open() and @offers() <= openings) { @openings = openings }
}

fn Job.cancel(edit self, edit staff: Staff) {
  is_waiting = @entries.any((_, entry) => entry.offer is some(held) and not held.is_accepted)
  is_unfinished =
    @entries.any((_, entry) => entry.offer is not none and entry.status(@steps) != "hired")
  reply = staff.send(@recruiters(), "POST", "/vacancies/{@id}/cancel")
  if is_granted(reply, @is_open() and not is_waiting and not is_unfinished) {
    @state = "cancelled"
  } else if @is_open() {
    expect reply.text_at("code") == if is_waiting { "outstanding_offer" } else { "steps_lacking" }
  }
}

fn Job.act(edit self, edit staff: Staff) {
  person = people[staff.rng.below(people.size)]
  member = staff.member_ids[staff.rng.below(staff.member_ids.size)]
  if not @entries.has(person) { return @apply(edit staff, person) }
  match staff.rng.below(23) {
    0..=6 => @assess(edit staff, person)
    7..=10 => @offer(edit staff, person)
    11 | 12 => @settle(edit staff, person, "accepted")
    13 => @settle(
      edit staff,
      person,
      if staff.rng.below(2) == 0 { "declined" } else { "withdrawn" },
    )
    14 => @withdraw(edit staff, person)
    15 => @void(edit staff, person)
    16 | 17 => @apply(edit staff, person)
    18 => @correct(edit staff, person)
    19 | 20 => @assign(edit staff, person, member)
    21 => @unassign(edit staff, person, member)
    else => @set_openings(edit staff, 1 + staff.rng.below(2))
  }
}

// Returns whether the merge was made.
fn Job.absorb(edit self, edit staff: Staff, source: Job) -> Bool {
  openings = 1 + staff.rng.below(3)
  declarable = source.steps + source.absorbed_steps
  choices = if staff.rng.below(6) == 0 { copy step_names } else { copy declarable }
  (step, counts_as) = (choices[staff.rng.below(choices.size)], @steps[staff.rng.below(@steps.size)])
  is_declared = staff.rng.below(3) > 0
  equivalent: List<(Str, Str)> = if is_declared { [(step, counts_as)] } else { [] }
  has_two_offers = source.entries.any((person, entry) => {
    entry.offer is not none and @entries.get(person)?.offer is not none
  })

  has_two_names = source.entries.any((person, entry) => {
    @entries.get(person) is some(own) and own.name.owner != entry.name.owner
  })

  expected = if is_declared and (is_check(counts_as) or not declarable.has(step)) {
    400
  } else if not @is_open() or not source.is_open() {
    409
  } else if has_two_offers or has_two_names or @offers() + source.offers() > openings {
    409
  } else {
    200
  }

  body = scene.merge_request(source.id, @id, openings, equivalent)
  expect staff.send(coordinators_only, "POST", "/merges", body).status() == expected
  if expected != 200 { return false }

  @openings = openings
  @absorbed_steps.extend(declarable)
  for name in source.steps {
    if is_check(name) { @steps.push_unique(name) }
  }

  for person, moved in source.entries {
    edit entry =
      @entries.get_or_insert(person, Entry { id: moved.id, name: moved.name, is_withdrawn: true })
    entry.panel.add_all(moved.panel)
    if not moved.is_withdrawn { entry.is_withdrawn = false }
    if moved.offer is not none { entry.offer = moved.offer }
    for result in moved.results {
      var carried = result
      if is_declared and result.steps.has(step) { carried.steps.push(counts_as) }
      entry.results.push(carried)
    }
  }

  Job { ..source, state: "merged", entries: Map() }.compare(staff.everyone)
  true
}

// ## Comparing

// Each viewer has to see all that the model lets them, and nothing else.
fn Job.compare(self, viewers: [Caller]) {
  for viewer in viewers {
    reply = viewer.client.get("/vacancies/{@id}")
    expect reply.status() == (viewer.refusal(@recruiters()) else 200)
    if reply.status() == 200 {
      vacancy = json.parse(reply.body)
      expect vacancy.at("state").text() == @state and vacancy.at("openings").int() == @openings
      expect vacancy.at("steps").items().map(step => step.at("name").text()) == @steps
    }

    visible = @entries.values().filter(entry => viewer.refusal(@panel_of(entry)) is none)
    listed = json.parse(viewer.client.get("/applications?vacancy_id={@id}").body)
    expect listed.at("items").items().map(shown => shown.at("id").int())
      == visible.map(entry => entry.id).sorted()
    for shown in listed.at("items").items() { @compare_application(shown) }
  }
}

fn Job.compare_application(self, shown: json.Node) {
  entry = @entries[shown.at("contact").text().trim_suffix("@example.org")]
  expect shown.at("id").int() == entry.id and shown.at("name").text() == entry.name.typed
  expect shown.at("panel").items().map(member => member.int()) == entry.panel.keys().sorted()
  expect shown.at("standing").at("status").text() == entry.status(@steps)
  expect shown.at("standing").at("next_step").opt_text() == entry.lacks(@steps).first()
}

fn Job.new(edit rng: random.Rng, office: Office) -> Job {
  var steps = copy step_names
  rng.shuffle(edit steps)
  steps.truncate(1 + rng.below(2))
  openings = 1 + rng.below(2)
  id = office.advertise(steps.map(step => step[..]), openings)
  Job { id, office: office.id, steps, openings }
}

test "the server agrees with the model, as three vacancies are merged into one" {
  set_time_limit(5m)
  seed = u64(each(0..32))
  with_two_offices((north, south) => {
    var staff = Staff(seed, [north, south])
    var jobs = List<Job>()
    for office in [north, south, south] { jobs.push(Job(edit staff.rng, office)) }
    staff.rng.shuffle(edit jobs)

    for turn in 0..220 {
      edit job = jobs[staff.rng.below(jobs.size)]
      job.act(edit staff)

      // Little can follow a cancellation, so most of them come late.
      if staff.rng.below(if turn < 180 { 500 } else { 12 }) == 0 { job.cancel(edit staff) }
      job.compare([coordinator(), staff.anyone()])
      if turn >= 80 and turn % 10 == 0 and jobs.size > 1 {
        if jobs[0].absorb(edit staff, copy jobs[1]) {
          jobs[0].compare(staff.everyone)
          jobs.remove(1)
          jobs.reverse()  // The survivor is the next source, so credit is carried twice.
        }
      }
    }
  })
}
