// Which contacts are accepted, and which count as one. rules/contact.tests tries every character.
import keys
import server/scenarios
import ./scene {
  admin, candidate, record, send_sql, test_keys, try_correct, try_merge, with_two_offices,
}

with scenarios
with Keys, keys.KeyChecks = test_keys()

test "an address that's pasted with its punctuation doesn't give a second application" {
  with_two_offices((north, _) => {
    job = north.advertise(["medical"])
    _ = record(admin(), north.apply(job, "amina"), "medical", "failed")
    for pasted in ["<amina@example.org>", "mailto:amina@example.org", "amina@example.org;"] {
      expect north.try_apply(job, "amina", pasted).status() == 400
    }
  })
}

test "an address keeps its small letters, so one with ß isn't the one with ss" {
  with_two_offices((north, _) => {
    job = north.advertise(["exam"])
    anna = north.try_apply(job, "Anna Weiß", "Anna@Weiß.de")
    expect anna.text_at("contact") == "anna@weiß.de"
    expect north.apply(job, "ANNA WEISS", "anna@weiß.de") == anna.int_at("id")
    expect north.apply(job, "Anna Weiß", "anna@weiss.de") != anna.int_at("id")
    for typed in ["straße@b.org", "a@νίκος.gr", "a@faß.de", "a@fass.de"] {
      expect north.try_apply(job, "Anna Weiß", typed).text_at("contact") == typed
    }
  })
}

test "a stored contact that would now be refused can still be merged and corrected" {
  with_two_offices((north, _) => {
    (source, survivor) = (north.advertise(["medical"]), north.advertise(["medical"]))
    ids = [source, survivor].map(job => north.apply(job, "amina"))
    stored: Str = each("<amina@example.org>", "a@a")
    send_sql("update application set contact = {stored}")
    expect try_merge(source, survivor).int_at("united.size") == 1
    expect try_correct(ids[1], candidate("amina")).status() == 200
  })
}
