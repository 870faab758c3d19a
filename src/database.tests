import error
import keys
import sql
import server/scenarios
import server/test_db
import ./main
import ./scene {
  Given, admin, dev_by_email, dev_by_phone, record, send_sql, standing, steps_request, test_keys,
  try_correct, try_merge, try_unite, void_result, with_two_offices,
}

with scenarios
with Keys, keys.KeyChecks = test_keys()

// Whether the database refuses this statement, and names this rule.
fn breaks(rule: Str, statement: sql.Statement) -> Bool {
  send_sql(statement) catch e { return "{e.detail()}".contains(rule) }
  false
}

test "the database itself refuses a write that breaks a rule" {
  with_two_offices((north, _) => {
    (job, other) = (north.advertise(["medical"]), north.advertise(["medical"]))
    (amina, bilal) = (north.ready(job, "amina"), north.ready(job, "bilal"))
    _ = north.offer(amina)

    expect breaks(
      "one_application_per_vacancy",
      "update application set contact = 'amina@example.org'",
    )
    expect breaks("one_live_offer", "insert into offer (application_id) values ({amina})")
    expect breaks(
      "offers_fit_openings",
      "insert into offer (application_id, status) values ({bilal}, 'accepted')",
    )
    expect breaks("no_offer_is_stranded", "update vacancy set state = 'cancelled'")

    send_sql("update offer set status = 'declined'")
    expect breaks(
      "merge_leaves_nobody_behind",
      "update vacancy set state = 'merged', merged_into = {other} where id = {job}",
    )
  })
}

test "the database counts an offer for its application's vacancy, however it got there" {
  with_two_offices((north, _) => {
    (first, full, cancelled) =
      (north.advertise(["medical"]), north.advertise(["medical"]), north.advertise(["medical"]))
    amina = north.ready(first, "amina")
    for id in [amina, north.ready(full, "bilal")] { _ = north.offer(id) }
    (chen, dawa) = (north.ready(full, "chen"), north.ready(cancelled, "dawa"))
    north.cancel(cancelled)

    targets = [("offers_fit_openings", full, chen), ("no_offer_is_stranded", cancelled, dawa)]
    for (rule, job, id) in targets {
      expect breaks(rule, "update application set vacancy_id = {job} where id = {amina}")
      expect breaks(rule, "update offer set application_id = {id} where application_id = {amina}")
      expect breaks(rule, "insert into offer (application_id, vacancy_id) values ({id}, {first})")
    }

    expect breaks("offer_shares_vacancy", "update offer set vacancy_id = {first}")
    expect breaks("offer_shares_vacancy", "update offer set vacancy_id = null")
  })
}

test "an offer from before offers had a vacancy still holds its opening" {
  old_rows: Sql = """
    insert into office (name) values ('North');
    insert into vacancy (office_id, title, openings, steps)
      select 1, 'Nurse', 1, '[]' from generate_series(1, 2);
    insert into application (vacancy_id, name, contact)
      values (1, 'amina', 'amina@example.org'), (1, 'bilal', 'bilal@example.org');
    insert into offer (application_id) values (1)
    """
  test_db.run(main.main, Migrations.steps[..19], inserts: [old_rows], () => {
    expect breaks("offers_fit_openings", "insert into offer (application_id) values (2)")
    expect breaks("no_offer_is_stranded", "update vacancy set state = 'cancelled'")
    expect try_merge(1, 2).text_at("placements.0.standing.status") == "offered"
    expect breaks("offers_fit_openings", "insert into offer (application_id) values (2)")
  })
}

// Ways not to have cleared a check.
type Lapse = not_taken | failed | voided | also_failed | only_credited

// Amina has passed one of her vacancy's two checks, and Bilal has passed both. She has an offer
// from before the second was added.
fn with_lapse(lapse: Lapse, run: fn(Int, Int) fails error.Error) {
  with_two_offices((north, _) => {
    job = north.advertise(["medical"])
    amina = north.ready(job, "amina")
    _ = north.offer(amina)
    expect try_merge(north.advertise(["safeguarding"]), job, openings: 2).status() == 200
    bilal = north.ready(job, "bilal", ["medical", "safeguarding"])
    match lapse {
      :not_taken => {}
      :failed => expect record(admin(), amina, "safeguarding", "failed").status() == 201
      :voided => {
        taken = record(admin(), amina, "safeguarding").int_at("id")
        void_result(amina, taken)
      }
      :also_failed => send_sql("""
        insert into assessment (application_id, taken_for, step, outcome, notes, assessor_id)
        select {amina}, {job}, 'safeguarding', unnest(array['passed', 'failed']), '', 1
        """)
      :only_credited => send_sql("update assessment set credited_as = array['safeguarding']")
    }

    run(amina, bilal)
  })
}

test "the database refuses an offer or a hire unless each required check is cleared" {
  with_lapse(each(Lapse.all), (amina, bilal) => {
    expect breaks("offer_follows_checks", "update offer set status = 'accepted'")
    send_sql("update offer set status = 'declined'")
    for status in ["outstanding", "accepted"] {
      expect breaks("offer_follows_checks", "update offer set status = {status}")
      expect breaks(
        "offer_follows_checks",
        "insert into offer (application_id, status) values ({amina}, {status})",
      )
    }

    send_sql("insert into offer (application_id) values ({bilal})")
    send_sql("update offer set status = 'accepted' where application_id = {bilal}")
    expect standing(bilal) == "hired"
  })
}

test "the database refuses to drop a check, a result or an offer" {
  with_two_offices((north, _) => {
    (strict, lax) = (north.advertise(["medical", "safeguarding"]), north.advertise(["medical"]))
    _ = north.offer(north.ready(lax, "amina"))
    expect breaks("vacancy_keeps_checks", "update vacancy set steps = steps - 1")
    expect breaks(
      "vacancy_keeps_checks",
      "update vacancy set steps = replace(steps::text, 'true', 'false')::jsonb",
    )
    expect breaks(
      "merge_keeps_checks",
      "update vacancy set state = 'merged', merged_into = {lax} where id = {strict}",
    )
    expect breaks("results_are_kept", "delete from assessment")
    expect breaks("offers_are_kept", "delete from offer")
  })
}

test "the database lets a vacancy drop any other step, until it's removed" {
  with_two_offices((north, _) => {
    job = north.advertise(["essay", "exam", "medical"])
    send_sql("update vacancy set steps = steps - 0")
    expect north.try_cancel(job).text_at("steps.0.name") == "exam"
    expect breaks("vacancy_keeps_checks", "update vacancy set steps = steps - 0")
  })
}

test "a vacancy from before steps could be dropped can drop one, but not a check" {
  old_rows: Sql = """
    insert into office (name) values ('North');
    insert into step values ('exam', false), ('medical', true);
    insert into vacancy (office_id, title, openings, steps)
      select 1, 'Nurse', 1, jsonb_agg(step order by name) from step;
    insert into application (vacancy_id, name, contact) values (1, 'amina', 'amina@example.org')
    """
  test_db.run(main.main, Migrations.steps[..33], inserts: [old_rows], () => {
    expect standing(1) == "in_progress at exam"
    expect admin().patch("/vacancies/1", steps_request(["medical"])).status() == 200
    expect standing(1) == "in_progress at medical"
    expect breaks("vacancy_keeps_checks", "update vacancy set steps = '[]'")
  })
}

test "the database gives a contact to one application in a vacancy, aliases included" {
  with_two_offices((north, _) => {
    (job, other) = (north.advertise(["exam"]), north.advertise(["exam"]))
    (dev, eli) = (north.apply(job, "dev"), north.apply(job, "eli"))
    outsider = north.apply(other, "fay")
    fay = Given { name: "fay", contact: "fay@example.org" }
    expect try_correct(dev, dev_by_email, [dev_by_phone]).status() == 200
    expect try_correct(outsider, fay, [dev_by_phone]).status() == 200

    rule: Str = "contact_has_one_owner"
    for taken in ["dev@example.org", "+9779800000001"] {
      expect breaks(rule, "insert into alias values ({eli}, 0, {job}, 'eli', {taken})")
    }

    expect breaks(rule, "update alias set contact = 'eli@example.org'")
    expect breaks(rule, "insert into application values (9, {job}, 'gus', '+9779800000001')")
    expect breaks(rule, "update application set contact = '+9779800000001' where id = {eli}")
    expect breaks(rule, "update application set vacancy_id = {job} where id = {outsider}")
    expect breaks("alias_shares_vacancy", "delete from application where id = {dev}")
  })
}

test "applications from before aliases can be united, and an id that was removed then gets 404" {
  old_rows: Sql = """
    insert into office (name) values ('North');
    insert into vacancy (office_id, title, openings, steps) values (1, 'Nurse', 1, '[]');
    insert into application (id, vacancy_id, name, contact)
      values (2, 1, 'amina', 'amina@example.org'), (3, 1, 'amina', '<amina@example.org>')
    """
  test_db.run(main.main, Migrations.steps[..30], inserts: [old_rows], () => {
    expect admin().get("/applications/1").status() == 404
    expect admin().get("/applications/2").json_at("aliases") == "[]"
    expect try_unite(2, 3).text_at("aliases.0.contact") == "<amina@example.org>"
  })
}
