// How much a page or a batch may hold.
import json
import keys
import server/scenarios
import ./scene { admin, send_sql, test_keys, with_two_offices }

with scenarios
with Keys, keys.KeyChecks = test_keys()

test count_that_fit {
  []                        => 0
  [1_000_000, 1_000_000, 0] => 3
  [1_000_000, 1_000_001, 0] => 1
  [0, 0, 2_000_001]         => 2
  [2_000_001]               => 1
  [2_000_001, 0]            => 1
}

test "a page has up to 100 items, and a limit or a place that it can't have gets 400" {
  with_two_offices((north, _) => {
    job = north.advertise(["exam"])
    for number in 0..102 { _ = north.apply(job, "candidate{number}") }
    path = "/applications?vacancy_id={job}"
    for limit in ["", "&limit=100"] {
      expect north.client.get("{path}{limit}").int_at("items.size") == 100
    }

    for query in ["limit=0", "limit=101", "after=x"] {
      expect north.client.get("{path}&{query}").status() == 400
      expect admin().get("/competition?{query}").status() == 400
    }
  })
}

// What can pile up in an application, as it's merged or made offers again and again.
type Bulk = notes | credits | results | offers | aliases

// Gives each application to this vacancy about 0.9 MB.
fn pile_up(bulk: Bulk, job: Int) {
  (count, notes, credits) = match bulk {
    :notes => (110, 2_000, 0)
    :credits => (270, 0, 50)
    :results => (5_000, 0, 0)
    :offers => return send_sql("""
      insert into offer (application_id, status)
      select id, 'declined' from application, generate_series(1, 10000) where vacancy_id = {job}
      """)
    :aliases => return send_sql("""
      insert into alias (application_id, position, vacancy_id, name, contact)
      select id, n, vacancy_id, repeat('🚑', 200), n || contact
      from application, generate_series(1, 1000) n where vacancy_id = {job}
      """)
  }

  send_sql("""
    insert into assessment (application_id, taken_for, step, outcome, assessor_id, notes, credited_as)
    select id, vacancy_id, 'exam', 'passed', 1, repeat('🚑', {notes}::int),
      array(select lpad(n::text, 60, '0') from generate_series(1, {credits}) n)
    from application, generate_series(1, {count}) where vacancy_id = {job}
    """)
}

test "whatever applications hold, their pages are small and list each of them once" {
  set_time_limit(5m)
  bulk = each(Bulk.all)
  with_two_offices((north, _) => {
    job = north.advertise(["exam"])
    ids = ["amina", "bilal", "chen", "dawa"].map(name => north.apply(job, name))
    pile_up(bulk, job)

    var listed = List<Int>(), after = ""
    loop {
      reply = north.client.get("/applications?after={after}")
      expect reply.status() == 200 and reply.body.size < 2_500_000
      page = json.parse(reply.body)
      listed.append(page.at("items").items().map(shown => shown.at("id").int()))
      after = page.at("next").opt_text() else break
    }

    expect listed == ids
  })
}
