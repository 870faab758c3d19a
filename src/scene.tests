// What the scenes share. They run the real server beside an empty database.
//
// Where a helper has two forms, the one with `try_` returns any reply, and the other expects its
// request to be granted. An Office's helpers act as its recruiter, and most others as the admin.
import json
import keys { FakeKeys }
import sql
import tasks
import server/db { Schema }
import server/scenarios { Reply, TestClient, as_user }
import server/test_db
import ./database
import ./main

const admin_token: Str = "the admin's token for tests"

// The test database accepts any client, so its password is empty.
pub fn test_keys() -> FakeKeys {
  FakeKeys.with_keys([("DATABASE_URL", "".bytes), ("ADMIN_TOKEN", admin_token.bytes)])
}

pub fn with_server(scene: fn()) { test_db.run(main.main, database.Migrations.steps, scene) }

// This goes round the routes, as another program would.
pub fn send_sql(statement: sql.Statement) {
  with db.Pool = db.new_pool(), db.Db = test_db.of_scene() {
    db.transaction(tx => tx.execute(statement))
  }
}

pub fn with_token(name: Str, token: Str) -> TestClient {
  as_user(name).with_header("authorization", "Bearer {token}")
}

pub fn admin() -> TestClient { with_token("admin", admin_token) }

// An id that no row has.
pub const unknown_id = 9_999

pub fn is_conflict(reply: Reply, code: Str) -> Bool {
  reply.status() == 409 and reply.text_at("code") == code
}

// ## Races

// Sends requests 0 to `count - 1` at once, and returns their replies in that order. The test is run
// again with each of them going first.
pub fn race_all(count: Int, send: fn(Int) -> Reply) -> List<Reply> {
  first = each(0..count)
  replies = tasks.map_index(count, turn => send((first + turn) % count))
  replies[count - first..] + replies[..count - first]
}

// Races two requests, and returns their statuses from the lowest.
pub fn race(one: fn() -> Reply, other: fn() -> Reply) -> List<Int> {
  sorted_statuses(race_all(2, at => if at == 0 { one() } else { other() }))
}

// From the lowest.
pub fn sorted_statuses(replies: [Reply]) -> List<Int> {
  replies.map(reply => reply.status()).sorted()
}

// ## Offices and accounts

pub fn new_office(name: Str) -> Int {
  admin().post("/offices", json.object().put("name", name).finish()).int_at("id")
}

pub data Person { id: Int, client: TestClient }

fn new_account(name: Str, body: Str) -> Person {
  id = admin().post("/accounts", body).int_at("id")
  token = admin().post("/accounts/{id}/token", "").text_at("token")
  Person { id, client: with_token(name, token) }
}

pub fn new_recruiter(name: Str, office: Int) -> TestClient {
  body = json.object().put("name", name).put("role", "recruiter").put("office_id", office)
  new_account(name, body.finish()).client
}

pub fn new_panel_member(name: Str) -> Person {
  new_account(name, json.object().put("name", name).put("role", "panel_member").finish())
}

pub fn new_coordinator(name: Str) -> Person {
  new_account(name, json.object().put("name", name).put("role", "coordinator").finish())
}

// An office, and its recruiter.
pub data Office { id: Int, client: TestClient }

pub fn staffed_office(name: Str) -> Office {
  id = new_office(name)
  Office { id, client: new_recruiter("{name} recruiter", id) }
}

// The same office's requests, from another caller.
pub fn Office.by(self, client: TestClient) -> Office { Office { id: @id, client } }

pub fn fill_catalog() {
  for name in ["screening", "essay", "exam", "interview", "safeguarding", "medical"] {
    is_check = name == "safeguarding" or name == "medical"
    body = json.object().put("name", name).put("is_required_check", is_check)
    expect admin().post("/steps", body.finish()).status() == 201
  }
}

pub fn with_catalog(scene: fn()) {
  with_server(() => {
    fill_catalog()
    scene()
  })
}

pub fn with_two_offices(scene: fn(Office, Office)) {
  with_catalog(() => scene(staffed_office("North"), staffed_office("South")))
}

// ## Vacancies

pub fn Office.try_advertise(self, steps: [Str], openings: Int = 1) -> Reply {
  body = json.object().put("office_id", @id).put("title", "Nurse").put("openings", openings)
  @client.post("/vacancies", body.put("steps", steps).finish())
}

pub fn Office.advertise(self, steps: [Str], openings: Int = 1) -> Int {
  @try_advertise(steps, openings).int_at("id")
}

pub fn steps_request(steps: [Str]) -> Text { json.object().put("steps", steps).finish() }

pub fn Office.try_set_steps(self, job: Int, steps: [Str]) -> Reply {
  @client.patch("/vacancies/{job}", steps_request(steps))
}

pub fn Office.set_steps(self, job: Int, steps: [Str]) {
  expect @try_set_steps(job, steps).status() == 200
}

pub fn Office.try_cancel(self, job: Int) -> Reply { @client.post("/vacancies/{job}/cancel", "") }
pub fn Office.cancel(self, job: Int) { expect @try_cancel(job).status() == 200 }

// ## Applications

// A name and a contact, as they're sent or shown.
pub data Given is json.Json { name: Text, contact: Text }

pub fn candidate(name: Str) -> Given { Given { name, contact: "{name}@example.org" } }

pub const dev_by_email = Given { name: "Dev Lama", contact: "dev@example.org" }
pub const dev_by_phone = Given { name: "Dev Lama", contact: "+9779800000001" }
pub const family_phone: Str = "+252615550100"

// Without a contact, they give an address that's made from their name.
pub fn Office.try_apply(self, job: Int, name: Str, contact: Str? = none) -> Reply {
  given = if contact is some(typed) { Given { name, contact: typed } } else { candidate(name) }
  @client.post("/vacancies/{job}/applications", json.encode(given))
}

pub fn Office.apply(self, job: Int, name: Str, contact: Str? = none) -> Int {
  @try_apply(job, name, contact).int_at("id")
}

pub fn Office.try_withdraw(self, id: Int) -> Reply {
  @client.post("/applications/{id}/withdraw", "")
}

pub fn Office.withdraw(self, id: Int) { expect @try_withdraw(id).status() == 200 }

data SentCorrection is json.Json { name: Text, contact: Text, aliases: List<Given>? }

pub fn try_correct(
  id: Int,
  own: Given,
  aliases: List<Given>? = none,
  by: TestClient? = none,
) -> Reply {
  body = json.encode(SentCorrection { name: own.name, contact: own.contact, aliases })
  (by else admin()).put("/applications/{id}/candidate", body)
}

pub fn aliases_of(id: Int) -> List<Given> {
  json.decode<List<Given>>(admin().get("/applications/{id}").json_at("aliases"))
}

// Two ways to type one name.
pub const respellings: List<(Text, Text)> = [
  ("Ayşe Yılmaz", "YILMAZ, Ayşe"),
  ("İpek Şahin", "ipek şahin"),
  ("Ali Çelik", "ALİ ÇELİK"),
  ("Sean O'Neil", "Sean O’Neil"),
]

pub fn Office.assign(self, id: Int, member: Person) {
  expect @client.put("/applications/{id}/panel/{member.id}", "").status() == 204
}

// ## Results and offers

pub fn record(client: TestClient, id: Int, step: Str, outcome: Str = "passed") -> Reply {
  body = json.object().put("step", step).put("outcome", outcome).finish()
  client.post("/applications/{id}/assessments", body)
}

pub fn pass(id: Int, steps: [Str]) {
  for step in steps { expect record(admin(), id, step).status() == 201 }
}

// The id of the application's first result that has this step and outcome.
pub fn result_of(id: Int, step: Str, outcome: Str = "passed") -> Int {
  results = json.parse(admin().get("/applications/{id}").json_at("assessments"))
  found = results.root().items().first_where(each => {
    each.at("step").text() == step and each.at("outcome").text() == outcome
  }) else panic("it has no such result")

  found.at("id").int()
}

pub fn try_void(id: Int, result: Int, by: TestClient? = none) -> Reply {
  (by else admin()).post("/applications/{id}/assessments/{result}/void", "")
}

pub fn void_result(id: Int, result: Int) { expect try_void(id, result).status() == 200 }

// As in "in_progress at interview", or "ready".
pub fn standing(id: Int) -> Text {
  shown = json.parse(admin().get("/applications/{id}").json_at("standing"))
  status = shown.at("status").text()
  if shown.at("next_step").opt_text() is some(step) { "{status} at {step}" } else { status }
}

// Adds a candidate who has passed these steps.
pub fn Office.ready(self, job: Int, name: Str, steps: [Str] = ["medical"]) -> Int {
  id = @apply(job, name)
  pass(id, steps)
  id
}

pub fn Office.try_offer(self, id: Int) -> Reply { @client.post("/applications/{id}/offers", "") }

// Returns the offer's path.
pub fn Office.offer(self, id: Int) -> Text {
  "/applications/{id}/offers/{@try_offer(id).int_at("id")}"
}

pub fn Office.settle(self, offer: Str, status: Str) -> Reply {
  @client.patch(offer, json.object().put("status", status).finish())
}

// Adds a candidate who has passed these steps and accepted an offer. Returns their id and its path.
pub fn Office.hire(self, job: Int, name: Str, steps: [Str]) -> (Int, Text) {
  id = @ready(job, name, steps)
  made = @offer(id)
  expect @settle(made, "accepted").status() == 200
  (id, made)
}

// ## Uniting and merging

pub fn try_unite(kept: Int, duplicate: Int, by: TestClient? = none) -> Reply {
  body = json.object().put("duplicate_id", duplicate).finish()
  (by else admin()).post("/applications/{kept}/unite", body)
}

data SentEquivalence is json.Json { step: Text, counts_as: Text }

pub fn merge_request(
  source: Int,
  survivor: Int,
  openings: Int,
  equivalent: [(Str, Str)],
  same_people: [List<Int>] = [],
) -> Text {
  body =
    json.object().put("source_id", source).put("survivor_id", survivor).put("openings", openings)
  equivalences = equivalent.map(((step, counts_as)) => SentEquivalence { step, counts_as })
  body.put("equivalences", equivalences).put("same_people", same_people).finish()
}

pub fn try_merge(
  source: Int,
  survivor: Int,
  openings: Int = 1,
  equivalent: [(Str, Str)] = [],
  by: TestClient? = none,
  same_people: [List<Int>] = [],
) -> Reply {
  (by else admin()).post(
    "/merges",
    merge_request(source, survivor, openings, equivalent, same_people),
  )
}

data ShownUnion is json.Json { removed_id: Int, kept_id: Int }

// A report's `united`, from each removed id and the id that was kept.
pub fn united_json(ids: [(Int, Int)]) -> Text {
  json.encode(ids.map(((removed_id, kept_id)) => ShownUnion { removed_id, kept_id }))
}

data ShownClash is json.Json { code: Text, application_ids: List<Int> }

// A refusal's `clashes`.
pub fn clashes_json(clashes: [(Str, List<Int>)]) -> Text {
  json.encode(clashes.map(((code, application_ids)) => ShownClash { code, application_ids }))
}
