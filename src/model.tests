// Runs random histories on the server and on a plain model of the rules in README.md and NOTES.md,
// which shares no code with it.
import json
import keys
import random
import server/scenarios { Reply, TestClient }
import ./scene { Given, Office, admin, test_keys, with_two_offices }

with scenarios
with Keys, keys.KeyChecks = test_keys()

// Amina has two addresses.
const mailboxes: List<Text> = ["amina", "amina2", "bilal", "chen"]
const step_names: List<Text> = ["essay", "exam", "medical", "safeguarding"]

fn is_check(step: Str) -> Bool { step == "medical" or step == "safeguarding" }

data Result { id: Int, steps: List<Text>, is_pass: Bool }
data Held { id: Int, is_accepted: Bool }

// The name that was typed, whose name it is, and the address that they gave with it.
data Pair { typed: Text, owner: Text, mailbox: Text }

fn Pair.matches(self, other: Pair) -> Bool { @owner == other.owner and @mailbox == other.mailbox }
fn Pair.given(self) -> Given { Given { name: @typed, contact: "{@mailbox}@example.org" } }

data Entry {
  id: Int,
  pairs: List<Pair>,  // Its own, and then its aliases.
  old_ids: List<Int> = [],
  results: List<Result> = [],
  offer: Held? = none,
  is_withdrawn: Bool = false,
  panel: Set<Int> = Set(),
}

data Job {
  id: Int,
  office: Int,
  steps: List<Text>,
  openings: Int,
  state: Text = "open",
  absorbed_steps: List<Text> = [],
  entries: Map<Int, Entry> = Map(),
}

fn Entry.uses_mailbox(self, mailbox: Text) -> Bool { @pairs.any(own => own.mailbox == mailbox) }
fn Entry.answers_to(self, pair: Pair) -> Bool { @pairs.any(own => own.matches(pair)) }

fn Entry.learn(edit self, pairs: [Pair]) {
  for pair in pairs {
    if not @answers_to(pair) { @pairs.push(pair) }
  }
}

fn Entry.absorb(edit self, other: Entry) {
  @learn(other.pairs)
  @old_ids.extend(other.old_ids + [other.id])
  @results.extend(other.results)
  @panel.add_all(other.panel)
  if not other.is_withdrawn { @is_withdrawn = false }
  if other.offer is not none { @offer = other.offer }
}

fn Entry.has(self, step: Text, is_pass: Bool) -> Bool {
  @results.any(result => result.is_pass == is_pass and result.steps.has(step))
}

fn Entry.lacks(self, steps: [Text]) -> List<Text> {
  steps.filter(step => not @has(step, true) or @has(step, false))
}

fn Entry.status(self, steps: [Text]) -> Text {
  if @is_withdrawn { return "withdrawn" }
  if steps.any(step => @has(step, false)) { return "failed" }
  if not @lacks(steps).is_empty() { return "in_progress" }
  held = @offer else return "ready"
  if held.is_accepted { "hired" } else { "offered" }
}

fn Job.offers(self) -> Int { @entries.count((_, entry) => entry.offer is not none) }

fn Job.is_open(self) -> Bool { @state == "open" }

fn Job.owner_of(self, mailbox: Text) -> Int? {
  @entries.values().first_where(entry => entry.uses_mailbox(mailbox))?.id
}

// ## Who may do what

type Post = coordinator | recruiter(office: Int) | panel_member(id: Int)
data Caller { post: Post, client: TestClient }

fn coordinator() -> Caller { Caller { post: :coordinator, client: admin() } }

// Who may send a request, apart from a coordinator. None shuts out the whole role.
data Allowed { office: Int? = none, panel: Set<Int>? = none }

const coordinators_only = Allowed {}
fn Job.recruiters(self) -> Allowed { Allowed { office: @office } }
fn Job.panel_of(self, entry: Entry) -> Allowed { Allowed { office: @office, panel: entry.panel } }

fn Caller.refusal(self, allowed: Allowed) -> Int? {
  is_theirs = match @post {
    :coordinator => true
    :recruiter(office) => office == (allowed.office else return 403)
    :panel_member(id) => (allowed.panel else return 403).has(id)
  }

  if is_theirs { none } else { 404 }
}

data Staff { everyone: List<Caller>, member_ids: List<Int>, rng: random.Rng }

fn Staff.new(seed: u64, offices: [Office]) -> Staff {
  members = ["pat", "quinn"].map(name => scene.new_panel_member(name))
  everyone = offices.map(each => Caller { post: :recruiter(each.id), client: each.client })
    + members.map(each => Caller { post: :panel_member(each.id), client: each.client })
    + [coordinator()]
  Staff { everyone, member_ids: members.map(each => each.id), rng: random.new(seed) }
}

fn Staff.anyone(edit self) -> Caller { @everyone[@rng.below(@everyone.size)] }

// People try the request at random, until one who may has sent it. The others have to be refused.
fn Staff.send(edit self, allowed: Allowed, method: Str, path: Str, body: Str = "") -> Reply {
  loop {
    caller = @anyone()
    reply = caller.client.call(method, path, body)
    refusal = caller.refusal(allowed) else return reply
    expect reply.status() == refusal
  }
}

// ## Actions

// Returns whether the request was granted, which has to be just when the model allows it.
fn is_granted(reply: Reply, is_allowed: Bool, status: Int = 200) -> Bool {
  expect reply.status() == if is_allowed { status } else { 409 }
  is_allowed
}

// Now and then it's a relative who gives someone's address.
fn draw_pair(edit rng: random.Rng, mailbox: Text) -> Pair {
  person = mailbox.trim_suffix("2")
  match rng.below(32) {
    0 => Pair { typed: "relative", owner: "relative", mailbox }
    1 => Pair { typed: "rai {person}", owner: "{person}'s father", mailbox }
    2..=9 => Pair { typed: "Rai, {person}", owner: person, mailbox }
    else => Pair { typed: "{person} rai", owner: person, mailbox }
  }
}

fn draw_mailbox(edit rng: random.Rng) -> Text { mailboxes[rng.below(mailboxes.size)] }

fn Job.apply(edit self, edit staff: Staff, mailbox: Text) {
  pair = draw_pair(edit staff.rng, mailbox)
  earlier = @owner_of(mailbox)
  is_relative = earlier is some(id) and not @entries[id].answers_to(pair)
  reply =
    staff.send(@recruiters(), "POST", "/vacancies/{@id}/applications", json.encode(pair.given()))
  if is_granted(reply, @is_open() and not is_relative) {
    id = reply.int_at("id")
    expect if earlier is none { not @entries.has(id) } else { earlier == id }
    @entries.get_or_insert(id, Entry { id, pairs: [pair] }).is_withdrawn = false
  }
}

fn Job.correct(edit self, edit staff: Staff, id: Int) {
  var corrected = @entries[id]
  mailbox = if staff.rng.below(2) == 0 {
    corrected.pairs[0].mailbox
  } else {
    draw_mailbox(edit staff.rng)
  }

  own = draw_pair(edit staff.rng, mailbox)
  var aliases = copy corrected.pairs[1..]
  var body = json.object().put("name", own.typed).put("contact", own.given().contact)
  if staff.rng.below(2) == 0 {
    aliases.clear()
    for other in mailboxes {
      if staff.rng.below(5) == 0 { aliases.push(draw_pair(edit staff.rng, other)) }
    }

    body = body.put("aliases", aliases.map(each => each.given()))
  }

  corrected.pairs = [own]
  corrected.learn(aliases)
  is_free = corrected.pairs.all(pair => (@owner_of(pair.mailbox) else id) == id)
  reply = staff.send(coordinators_only, "PUT", "/applications/{id}/candidate", body.finish())
  if is_granted(reply, @is_open() and is_free) { @entries[id] = corrected }
}

fn Job.unite(edit self, edit staff: Staff, id: Int) {
  duplicate = @entries.values()[staff.rng.below(@entries.size)]
  body = json.object().put("duplicate_id", duplicate.id).finish()
  reply = staff.send(coordinators_only, "POST", "/applications/{id}/unite", body)
  if duplicate.id == id {
    expect reply.status() == 400
  } else if is_granted(
    reply,
    @is_open() and (duplicate.offer is none or @entries[id].offer is none),
  ) {
    @entries[id].absorb(duplicate)
    _ = @entries.swap_remove(duplicate.id)
  }
}

fn Job.assess(edit self, edit staff: Staff, id: Int) {
  entry = @entries[id]
  lacking = entry.lacks(@steps)
  step = if staff.rng.below(5) > 0 and lacking.size > 0 {
    lacking[0]
  } else {
    step_names[staff.rng.below(4)]
  }

  is_pass = staff.rng.below(7) > 0
  body = json.object().put("step", step).put("outcome", if is_pass { "passed" } else { "failed" })
  reply =
    staff.send(@panel_of(entry), "POST", "/applications/{entry.id}/assessments", body.finish())
  is_next = entry.status(@steps) == "in_progress" and lacking[0] == step
  is_failed_check = not is_pass and is_check(step) and @steps.has(step)
  is_due = if is_failed_check { not entry.has(step, false) } else { is_next }
  if is_granted(reply, @is_open() and is_due, 201) {
    @entries[id].results.push(Result { id: reply.int_at("id"), steps: [step], is_pass })
  }
}

fn Job.void(edit self, edit staff: Staff, id: Int) {
  entry = @entries[id]
  taken = staff.rng.choice(entry.results)?.id else return
  reply = staff.send(coordinators_only, "POST", "/applications/{id}/assessments/{taken}/void")
  if is_granted(reply, @is_open()) { @entries[id].results.retain(result => result.id != taken) }
}

fn Job.offer(edit self, edit staff: Staff, id: Int) {
  entry = @entries[id]
  reply = staff.send(@recruiters(), "POST", "/applications/{entry.id}/offers")
  if is_granted(
    reply,
    @is_open() and entry.status(@steps) == "ready" and @offers() < @openings,
    201,
  ) {
    @entries[id].offer = Held { id: reply.int_at("id"), is_accepted: false }
  }
}

fn Job.settle(edit self, edit staff: Staff, id: Int, status: Str) {
  entry = @entries[id]
  held = entry.offer else return
  body = json.object().put("status", status).finish()
  reply = staff.send(@recruiters(), "PATCH", "/applications/{entry.id}/offers/{held.id}", body)
  is_accepted = status == "accepted"
  if is_granted(reply, not is_accepted or entry.lacks(@steps).is_empty()) {
    @entries[id].offer = if is_accepted { Held { ..held, is_accepted } } else { none }
  }
}

fn Job.withdraw(edit self, edit staff: Staff, id: Int) {
  entry = @entries[id]
  reply = staff.send(@recruiters(), "POST", "/applications/{entry.id}/withdraw")
  if is_granted(reply, @is_open() and entry.offer is none) { @entries[id].is_withdrawn = true }
}

fn Job.assign(edit self, edit staff: Staff, id: Int, member: Int) {
  reply = staff.send(@recruiters(), "PUT", "/applications/{id}/panel/{member}")
  if is_granted(reply, @is_open(), 204) { @entries[id].panel.add(member) }
}

fn Job.unassign(edit self, edit staff: Staff, id: Int, member: Int) {
  entry = @entries[id]
  reply = staff.send(@recruiters(), "DELETE", "/applications/{entry.id}/panel/{member}")
  expect reply.status() == if entry.panel.has(member) { 204 } else { 404 }
  _ = @entries[id].panel.swap_remove(member)
}

fn Job.set_openings(edit self, edit staff: Staff, openings: Int) {
  reply = staff.send(
    @recruiters(),
    "PATCH",
    "/vacancies/{@id}",
    json.object().put("openings", openings).finish(),
  )
  if is_granted(reply, @is_open() and @offers() <= openings) { @openings = openings }
}

// Most lists keep the checks, or few would be granted.
fn Job.set_steps(edit self, edit staff: Staff) {
  checks = @steps.filter(step => is_check(step))
  var steps = step_names.filter(step => staff.rng.below(if is_check(step) { 8 } else { 2 }) == 0)
  if staff.rng.below(4) > 0 {
    for name in checks { steps.push_unique(name) }
  }

  staff.rng.shuffle(edit steps)
  body = json.object().put("steps", steps).finish()
  reply = staff.send(@recruiters(), "PATCH", "/vacancies/{@id}", body)
  if steps.is_empty() {
    expect reply.status() == 400
  } else if is_granted(reply, @is_open() and checks.all(name => steps.has(name))) {
    @steps = steps
  } else {
    expect reply.text_at("code") == if @is_open() { "required_check" } else { "vacancy_removed" }
  }
}

fn Job.cancel(edit self, edit staff: Staff) {
  is_waiting = @entries.any((_, entry) => entry.offer is some(held) and not held.is_accepted)
  is_unfinished =
    @entries.any((_, entry) => entry.offer is not none and entry.status(@steps) != "hired")
  reply = staff.send(@recruiters(), "POST", "/vacancies/{@id}/cancel")
  if is_granted(reply, @is_open() and not is_waiting and not is_unfinished) {
    @state = "cancelled"
  } else if @is_open() {
    expect reply.text_at("code") == if is_waiting { "outstanding_offer" } else { "steps_lacking" }
  }
}

fn Job.act(edit self, edit staff: Staff) {
  mailbox = draw_mailbox(edit staff.rng)
  member = staff.member_ids[staff.rng.below(staff.member_ids.size)]
  id = @owner_of(mailbox) else return @apply(edit staff, mailbox)
  match staff.rng.below(26) {
    0..=6 => @assess(edit staff, id)
    7..=10 => @offer(edit staff, id)
    11 | 12 => @settle(edit staff, id, "accepted")
    13 => @settle(edit staff, id, if staff.rng.below(2) == 0 { "declined" } else { "withdrawn" })
    14 => @withdraw(edit staff, id)
    15 => @void(edit staff, id)
    16 | 17 => @apply(edit staff, mailbox)
    18 => @correct(edit staff, id)
    19 | 20 => @assign(edit staff, id, member)
    21 => @unassign(edit staff, id, member)
    22 => @unite(edit staff, id)
    23 | 24 => @set_steps(edit staff)
    else => @set_openings(edit staff, 1 + staff.rng.below(2))
  }
}

fn are_linked(one: Entry, other: Entry, same_people: [List<Int>]) -> Bool {
  one.pairs.any(pair => other.answers_to(pair))
    or same_people.any(list => list.has(one.id) and list.has(other.id))
}

// Each person's entries, in the order given.
fn people_among(entries: [Entry], same_people: [List<Int>]) -> List<List<Entry>> {
  var people = List<List<Entry>>()
  for start in entries {
    var group: List<Entry> = [start]
    for _ in entries {
      group = entries.filter(one => group.any(other => are_linked(one, other, same_people)))
    }

    people.push_unique(group)
  }

  people
}

data Clash is json.Json { code: Text, application_ids: List<Int> }

fn clashes_among(people: [List<Entry>]) -> List<Clash> {
  var clashes = List<Clash>()
  for group in people {
    holders = group.filter(entry => entry.offer is not none).map(entry => entry.id).sorted()
    if holders.size > 1 {
      clashes.push(Clash { code: "two_offers", application_ids: holders })
    }

    for other in people.filter(each => each != group).flat_map(each => each) {
      for one in group {
        if one.id < other.id and one.pairs.any(pair => other.uses_mailbox(pair.mailbox)) {
          clashes.push(Clash { code: "names_differ", application_ids: [one.id, other.id] })
        }
      }
    }
  }

  clashes.sorted_by(clash => clash.application_ids)
}

fn Job.in_order(self) -> List<Entry> { @entries.values().sorted_by(entry => entry.id) }

// Returns whether the merge was made.
fn Job.absorb(edit self, edit staff: Staff, source: Job) -> Bool {
  openings = 1 + staff.rng.below(3)
  declarable = source.steps + source.absorbed_steps
  choices = if staff.rng.below(6) == 0 { copy step_names } else { copy declarable }
  (step, counts_as) = (choices[staff.rng.below(choices.size)], @steps[staff.rng.below(@steps.size)])
  is_declared = staff.rng.below(3) > 0
  equivalent: List<(Str, Str)> = if is_declared { [(step, counts_as)] } else { [] }
  everyone = @in_order() + source.in_order()
  same_people = List.filled_by(max(staff.rng.below(6) - 3, 0), _ => {
    List.filled_by(2 + staff.rng.below(2), _ => everyone[staff.rng.below(everyone.size)].id)
  })

  people = people_among(everyone, same_people)
  clashes = clashes_among(people)
  expected = if is_declared and (is_check(counts_as) or not declarable.has(step)) {
    400
  } else if same_people.any(list => Set.of(list).size < 2) {
    400
  } else if not @is_open() or not source.is_open() or @offers() + source.offers() > openings {
    409
  } else {
    200
  }

  body = scene.merge_request(source.id, @id, openings, equivalent, same_people)
  reply = staff.send(coordinators_only, "POST", "/merges", body)
  if expected == 200 and clashes.first() is some(first) {
    expect scene.is_conflict(reply, first.code) and reply.json_at("clashes") == json.encode(clashes)
    return false
  }

  expect reply.status() == expected and not reply.contains("clashes")
  if expected != 200 { return false }

  @openings = openings
  @absorbed_steps.extend(declarable)
  for name in source.steps {
    if is_check(name) { @steps.push_unique(name) }
  }

  @entries = Map()
  for group in people {
    var carried = copy group
    for edit entry in carried {
      for edit result in entry.results {
        if is_declared and source.entries.has(entry.id) and result.steps.has(step) {
          result.steps.push(counts_as)
        }
      }
    }

    edit kept = @entries.get_or_insert(carried[0].id, carried[0])
    for other in carried[1..] { kept.absorb(other) }
  }

  namesakes = @in_order().group_by(entry => entry.pairs[0].owner).values()
  lookalikes = namesakes.filter(group => group.size > 1).map(group => group.map(entry => entry.id))
  expect reply.json_at("lookalikes") == json.encode(lookalikes)

  Job { ..source, state: "merged", entries: Map() }.compare(staff.everyone)
  true
}

// ## Comparing

// Each viewer has to see all that the model lets them, and nothing else.
fn Job.compare(self, viewers: [Caller]) {
  for viewer in viewers {
    reply = viewer.client.get("/vacancies/{@id}")
    expect reply.status() == (viewer.refusal(@recruiters()) else 200)
    if reply.status() == 200 {
      vacancy = json.parse(reply.body)
      expect vacancy.at("state").text() == @state and vacancy.at("openings").int() == @openings
      expect vacancy.at("steps").items().map(step => step.at("name").text()) == @steps
    }

    visible = @entries.values().filter(entry => viewer.refusal(@panel_of(entry)) is none)
    listed = json.parse(viewer.client.get("/applications?vacancy_id={@id}").body)
    expect listed.at("items").items().map(shown => shown.at("id").int())
      == visible.map(entry => entry.id).sorted()
    for shown in listed.at("items").items() { @compare_application(shown) }
  }
}

fn Job.compare_old_ids(self, viewers: [Caller]) {
  for _, entry in @entries {
    for old_id in entry.old_ids {
      for viewer in viewers {
        reply = viewer.client.get("/applications/{old_id}")
        expect reply.status() == (viewer.refusal(@panel_of(entry)) else 200)
        if reply.status() == 200 { expect reply.int_at("id") == entry.id }
      }
    }
  }
}

fn Job.compare_application(self, shown: json.Node) {
  entry = @entries[shown.at("id").int()]
  own = Given { name: shown.at("name").text(), contact: shown.at("contact").text() }
  expect [own] + shown.at("aliases").decode<List<Given>>() == entry.pairs.map(pair => pair.given())
  expect shown.at("panel").items().map(member => member.int()) == entry.panel.keys().sorted()
  expect shown.at("standing").at("status").text() == entry.status(@steps)
  expect shown.at("standing").at("next_step").opt_text() == entry.lacks(@steps).first()

  // Every result, credit and live offer is still there, whatever the steps now are.
  counted = shown.at("assessments").items().filter(taken => taken.at("voided_by").opt_int() is none)
  expect counted.map(taken => taken.at("id").int()) == entry.results.map(each => each.id).sorted()
  for at, result in entry.results.sorted_by(each => each.id) {
    credits = counted[at].at("credited_as").decode<List<Text>>()
    expect Set.of(credits + [counted[at].at("step").text()]) == Set.of(result.steps)
  }

  if entry.offer is some(held) {
    status: Str = if held.is_accepted { "accepted" } else { "outstanding" }
    expect shown.at("offers")
      .items()
      .any(made => made.at("id").int() == held.id and made.at("status").text() == status)
  }
}

// A cancelled vacancy only competes for the people who accepted its offers.
fn Job.competes_for(self, entry: Entry) -> Bool {
  not entry.is_withdrawn and (@is_open() or entry.offer is some(held) and held.is_accepted)
}

data Rival is json.Json { id: Int, name: Text, vacancy_id: Int }
data Contest is json.Json { contact: Text, applications: List<Rival> }

fn contest_for(mailbox: Text, jobs: [Job]) -> Contest {
  rivals = jobs.sorted_by(job => job.id).filter_map(job => {
    entry = job.entries[try job.owner_of(mailbox)]
    if not job.competes_for(entry) { return none }
    given = try entry.pairs.first_where(pair => pair.mailbox == mailbox)
    Rival { id: entry.id, name: given.typed, vacancy_id: job.id }
  })

  Contest { contact: "{mailbox}@example.org", applications: rivals }
}

fn compare_competition(jobs: [Job], only: Int?) {
  filter = only.map(id => "vacancy_id={id}&") else ""
  var listed = List<Contest>(), after = ""
  loop {
    page = json.parse(admin().get("/competition?{filter}limit=2&after={after}").body)
    listed.append(page.at("items").decode<List<Contest>>())
    after = page.at("next").opt_text() else break
  }

  contests = mailboxes.map(mailbox => contest_for(mailbox, jobs)).filter(each => {
    each.applications.size > 1
      and (only is none or each.applications.any(rival => rival.vacancy_id == only))
  })

  expect listed == contests.sorted_by(each => each.contact)
}

fn Job.new(edit rng: random.Rng, office: Office) -> Job {
  var steps = copy step_names
  rng.shuffle(edit steps)
  steps.truncate(1 + rng.below(2))
  openings = 1 + rng.below(2)
  id = office.advertise(steps.map(step => step[..]), openings)
  Job { id, office: office.id, steps, openings }
}

test "the server agrees with the model, as three vacancies are merged into one" {
  set_time_limit(5m)
  seed = u64(each(0..32))
  with_two_offices((north, south) => {
    var staff = Staff(seed, [north, south])
    var jobs = List<Job>()
    for office in [north, south, south] { jobs.push(Job(edit staff.rng, office)) }
    staff.rng.shuffle(edit jobs)

    for turn in 0..240 {
      edit job = jobs[staff.rng.below(jobs.size)]
      job.act(edit staff)

      // Little can follow a cancellation, so most of them come late.
      if staff.rng.below(if turn < 200 { 500 } else { 12 }) == 0 { job.cancel(edit staff) }
      job.compare([coordinator(), staff.anyone()])
      if turn % 20 == 19 { job.compare_old_ids(staff.everyone) }
      if turn % 10 == 9 {
        for only in [none, some(jobs[0].id)] { compare_competition(jobs, only) }
      }

      if turn >= 80 and turn % 10 == 0 and jobs.size > 1 {
        if jobs[0].absorb(edit staff, copy jobs[1]) {
          jobs[0].compare(staff.everyone)
          jobs.remove(1)
          jobs.reverse()  // The survivor is the next source, so credit is carried twice.
        }
      }
    }
  })
}
