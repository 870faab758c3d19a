// Crediting a step of the source as one of the survivor's.
import keys
import server/scenarios
import ../scene {
  Office, admin, is_conflict, merge_request, pass, record, result_of, standing, test_keys,
  try_merge, void_result, with_two_offices,
}

with scenarios
with Keys, keys.KeyChecks = test_keys()

test "an equivalent step is credited, whether it was passed or failed" {
  with_two_offices((north, _) => {
    (source, survivor) = (north.advertise(["essay"]), north.advertise(["exam", "interview"]))
    amina = north.ready(source, "amina", ["essay"])
    (bilal, chen) = (north.apply(source, "bilal"), north.apply(source, "chen"))
    _ = record(admin(), bilal, "essay", "failed")
    expect try_merge(source, survivor, equivalent: [("essay", "exam")]).status() == 200
    expect standing(amina) == "in_progress at interview"
    expect standing(bilal) == "failed at exam"
    expect standing(chen) == "in_progress at exam"
  })
}

test "credit lasts through later merges, and ends if its assessment is voided" {
  with_two_offices((north, _) => {
    (first, second) = (north.advertise(["essay"]), north.advertise(["exam"]))
    third = north.advertise(["essay", "exam", "screening", "interview"])
    id = north.ready(first, "amina", ["essay"])
    _ = try_merge(first, second, equivalent: [("essay", "exam")])
    _ = try_merge(second, third, equivalent: [("exam", "screening")])
    expect standing(id) == "in_progress at interview"
    void_result(id, result_of(id, "essay"))
    pass(id, ["essay"])
    expect standing(id) == "in_progress at exam"
  })
}

test "nothing can be declared equivalent to a required check, or to a step that isn't there" {
  with_two_offices((north, _) => {
    source = north.advertise(["essay", "medical"])
    survivor = north.advertise(["exam", "safeguarding"])
    for pair in [
      ("essay", "safeguarding"),
      ("medical", "safeguarding"),
      ("essay", "medical"),
      ("essay", "interview"),
      ("interview", "exam"),
    ] {
      expect try_merge(source, survivor, equivalent: [pair]).status() == 400
    }
  })
}

test "a check's late failure isn't credited as the step that its pass was" {
  with_two_offices((north, south) => {
    (source, survivor) = (north.advertise(["medical"]), south.advertise(["exam"]))
    amina = north.ready(source, "amina")
    expect try_merge(source, survivor, equivalent: [("medical", "exam")]).status() == 200
    expect standing(amina) == "ready"
    expect record(admin(), amina, "medical", "failed").status() == 201
    expect standing(amina) == "failed at medical"
    shown = admin().get("/applications/{amina}")
    expect shown.json_at("assessments.0.credited_as") == `["exam"]`
    expect shown.json_at("assessments.1.credited_as") == "[]"
  })
}

// ## Steps from earlier merges

data Chain { source: Int, survivor: Int, gus: Int, ida: Int, jo: Int }

// Gus passed an essay and Ida failed it, two merges before the source. Jo applied to the survivor.
fn Chain.new(office: Office) -> Chain {
  first = office.advertise(["essay"])
  (second, source) = (office.advertise(["interview"]), office.advertise(["interview"]))
  survivor = office.advertise(["exam", "interview", "medical"])
  (gus, ida) = (office.ready(first, "gus", ["essay"]), office.apply(first, "ida"))
  expect record(admin(), ida, "essay", "failed").status() == 201
  expect try_merge(first, second).status() == 200 and try_merge(second, source).status() == 200
  Chain { source, survivor, gus, ida, jo: office.apply(survivor, "jo") }
}

fn Chain.try_merge(self, step: Str, counts_as: Str) -> scenarios.Reply {
  try_merge(@source, @survivor, equivalent: [(step, counts_as)])
}

test "a step that an earlier merge dropped can be credited, and isn't added" {
  with_two_offices((north, _) => {
    chain = Chain(north)
    steps = admin().get("/vacancies/{chain.survivor}").json_at("steps")
    expect chain.try_merge("essay", "exam").json_at("survivor.steps") == steps
    expect standing(chain.gus) == "in_progress at interview"
    expect standing(chain.ida) == "failed at exam"
    expect standing(chain.jo) == "in_progress at exam"
  })
}

test "a dropped step can't stand in for a check, and has to be from the source's side" {
  with_two_offices((north, south) => {
    chain = Chain(north)
    expect chain.try_merge("essay", "medical").status() == 400
    expect try_merge(south.advertise(["screening"]), chain.survivor).status() == 200
    expect chain.try_merge("screening", "exam").status() == 400

    // It's enough that any one of the vacancies merged into the source had it.
    expect try_merge(south.advertise(["screening"]), chain.source).status() == 200
    expect chain.try_merge("screening", "exam").status() == 200
  })
}

test "a dropped step earns nothing for a result that's on the survivor's side" {
  with_two_offices((north, south) => {
    (chain, other) = (Chain(north), south.advertise(["essay"]))
    _ = south.ready(other, "jo", ["essay"])
    expect try_merge(other, chain.survivor).int_at("united.size") == 1
    expect chain.try_merge("essay", "exam").status() == 200
    expect standing(chain.jo) == "in_progress at exam"
  })
}

test "a step of a vacancy that was merged into the source still starts one, whatever it drops" {
  with_two_offices((north, _) => {
    chain = Chain(north)
    for step in ["essay", "screening"] { north.set_steps(chain.source, [step]) }
    expect chain.try_merge("essay", "exam").status() == 200
    expect standing(chain.gus) == "in_progress at interview"
  })
}

// ## Changed steps

test "credit counts again when its step is put back, and a merged vacancy's steps are final" {
  with_two_offices((north, south) => {
    (survivor, source) = (north.advertise(["exam"]), south.advertise(["essay"]))
    fay = south.ready(source, "fay", ["essay"])
    expect try_merge(source, survivor, equivalent: [("essay", "exam")]).status() == 200
    expect standing(fay) == "ready"
    north.set_steps(survivor, ["interview"])
    expect standing(fay) == "in_progress at interview"
    north.set_steps(survivor, ["exam"])
    expect standing(fay) == "ready"
    late = south.by(admin()).try_set_steps(source, ["exam"])
    expect is_conflict(late, "vacancy_removed")
  })
}

test "credit outlasts the step that earned it, for a pass or a failure" {
  with_two_offices((north, south) => {
    (survivor, source) = (north.advertise(["essay", "exam"]), south.advertise(["essay"]))
    (fay, ida) = (south.ready(source, "fay", ["essay"]), south.apply(source, "ida"))
    expect record(admin(), ida, "essay", "failed").status() == 201
    expect try_merge(source, survivor, equivalent: [("essay", "exam")]).status() == 200
    north.set_steps(survivor, ["exam"])
    expect standing(fay) == "ready" and standing(ida) == "failed at exam"
  })
}

test "a step that the source has dropped can't start an equivalence until it's put back" {
  with_two_offices((north, south) => {
    (source, survivor) = (north.advertise(["essay", "interview"]), south.advertise(["exam"]))
    gus = north.ready(source, "gus", ["essay"])
    north.set_steps(source, ["interview"])
    body = merge_request(source, survivor, 1, [("essay", "exam")])
    expect admin().post("/merges/preview", body).status() == 400
    north.set_steps(source, ["interview", "essay"])
    expect admin().post("/merges", body).status() == 200
    expect standing(gus) == "ready"
  })
}
