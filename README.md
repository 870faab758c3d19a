# Emergency Vacancy Consolidation

After a disaster, several field offices often advertise the same job and interview the same people. This HTTP service keeps their vacancies, applications, results and offers in Postgres. A coordinator can merge two vacancies into one, so that nobody has to repeat a step that they've passed, and nobody skips a required check.

## The words that it uses
- A **step** is one stage of hiring, such as an exam. Every office takes its steps from one catalog. Some steps are **required checks**, such as safeguarding, and nothing can stand in for those.
- A **result**, which the routes call an assessment, says that a candidate passed or failed a step.
- A merge removes one vacancy, the **source**, and carries its candidates into the other, the **survivor**.
- A result counts for its own step in any vacancy that it's carried into. A merge can also declare an **equivalence** between two steps. The source's passes and failures of the first then count for the second too, which is called **credit**.
- A **contact** is an email address or a phone number, and a **pair** is a name with the contact that it was given with. An application has its own pair, and may have others as **aliases**.
- To **unite** applications is to make one of several that are the same person's.

## Trying a merge
You need Stet, Postgres 14 or later, and curl 7.82 or later. Run all of these commands in one terminal, from the project's folder.

First build the server, and start it in the background on a new, empty database. The last line waits until it answers.

    stet build
    export ADMIN_TOKEN=$(openssl rand -hex 16)
    DATA=$(mktemp -d) kit/bin/with-database tmp/main > server.log 2>&1 &
    curl -s --retry 30 --retry-delay 1 --retry-connrefused 127.0.0.1:8080/healthz; echo

Two offices now advertise for a nurse, and Amina applies to both. She passes the North's essay.

    post() { curl -s "127.0.0.1:8080$1" -H "Authorization: Bearer $ADMIN_TOKEN" --json "$2"; echo; }
    post /offices '{"name":"North"}'
    post /offices '{"name":"South"}'
    post /steps '{"name":"essay","is_required_check":false}'
    post /steps '{"name":"exam","is_required_check":false}'
    post /steps '{"name":"safeguarding","is_required_check":true}'
    post /vacancies '{"office_id":1,"title":"Nurse","openings":2,"steps":["essay","safeguarding"]}'
    post /vacancies '{"office_id":2,"title":"Nurse","openings":1,"steps":["exam"]}'
    post /vacancies/1/applications '{"name":"Amina Rai","contact":"amina@example.org"}'
    post /vacancies/2/applications '{"name":"Rai, Amina","contact":"Amina@Example.org"}'
    post /applications/1/assessments '{"step":"essay","outcome":"passed"}'

Merge the North's vacancy into the South's, and declare that its essay counts as the South's exam. You have to give the openings, since the two offices may have advertised the same posts or different ones.

    post /merges '{"source_id":1,"survivor_id":2,"openings":3,"equivalences":[{"step":"essay","counts_as":"exam"}]}'

The reply is this report, which comes on one line:

```json
{
  "survivor": {
    "id": 2, "office_id": 2, "title": "Nurse", "openings": 3,
    "steps": [
      {"name": "exam", "is_required_check": false},
      {"name": "safeguarding", "is_required_check": true}
    ],
    "state": "open"
  },
  "united": [{"removed_id": 1, "kept_id": 2}],
  "placements": [
    {"application_id": 2, "standing": {"status": "in_progress", "next_step": "safeguarding"}}
  ],
  "lookalikes": []
}
```

- `survivor` is the vacancy as it now is. It has gained `safeguarding`, since the source's required checks always come along. It hasn't gained `essay`.
- `united` says that Amina's two applications were found to be one person's. Application 1 is gone, and application 2 has all that it had.
- `placements` says where each of the survivor's candidates now stands. Amina's essay was credited as the exam, so her next step is `safeguarding`. A placement also shows an `offer` that's outstanding or accepted.
- `lookalikes` would list any separate applications whose own names match. They're only a hint that someone may have applied with two contacts.

When you've finished, stop the server and its database:

    kill $!

## Running it for real
Set `DATABASE_URL` and `ADMIN_TOKEN`, and run `tmp/main` by itself. It creates its own tables, and several copies can share a database. `ADMIN_TOKEN` is the first coordinator's bearer token, and needs at least 16 bytes. The server listens on 127.0.0.1:8080 unless you set `HOST` or `PORT`, and `HOSTS` lists the names that it answers to.

## Routes
Every route but `GET /healthz` needs a bearer token, which belongs to an account with one of three roles.

A **panel member** can use these, for the applications that are assigned to them.

| Route | What it does |
|-|-|
| `GET /applications`, `GET /applications/:id` | Lists or shows applications, with their aliases, results, offers, panel and standing. You can filter the list by `?vacancy_id=`. An id that was removed by uniting gives the application that it became. |
| `POST /applications/:id/assessments` | Records a result of the candidate's next step. Send the `step`, its `outcome` (`passed` or `failed`) and any `notes`. A required check can be recorded as `failed` at any time. |

A **recruiter** can use those and these, for their own office's vacancies and candidates.

| Route | What it does |
|-|-|
| `GET /offices`, `GET /accounts`, `GET /steps` | Lists all of the offices, the accounts or the catalog's steps. |
| `GET /vacancies`, `GET /vacancies/:id` | Lists or shows vacancies. You can filter the list by `?state=`, which is `open`, `cancelled` or `merged`. |
| `POST /vacancies` | Advertises a vacancy. Send its `office_id`, `title` and `openings`, and its `steps` in order. |
| `PATCH /vacancies/:id` | Changes its `title`, `openings` or `steps`. For the steps, send the whole new list. |
| `POST /vacancies/:id/cancel` | Cancels it. That's refused while an offer is outstanding, or while someone who accepted one isn't `hired`. |
| `POST /vacancies/:id/applications` | Enters an application. Send a `name`, and a `contact` that's an email address or a phone number with `+`. Someone who applies again gets the same application. |
| `POST /applications/:id/withdraw` | Withdraws an application that has no outstanding or accepted offer. |
| `PUT` or `DELETE /applications/:id/panel/:member_id` | Assigns or unassigns a panel member. |
| `POST /applications/:id/offers` | Makes an offer to a candidate who is `ready`. |
| `PATCH /applications/:id/offers/:offer_id` | Settles an offer. Send its new `status`, which is `accepted`, `declined` or `withdrawn`. |

A **coordinator** can use all of those for any office, and these too.

| Route | What it does |
|-|-|
| `GET /competition` | Lists the candidates whom several vacancies want, and where they stand in each. You can filter it by `?vacancy_id=`. |
| `POST /merges` | Merges two vacancies, and replies with a report. Send the `source_id`, the `survivor_id` and the `openings`. You can add `equivalences`, each with a `step` and the one that it `counts_as`, and `same_people`, which has a list of application ids for each person whom you know to have several. |
| `POST /merges/preview` | Takes the same request and gives the same report, but saves nothing. |
| `POST /applications/:id/assessments/:assessment_id/void` | Sets a result aside. It stays on record, but no longer counts. |
| `PUT /applications/:id/candidate` | Corrects an application's `name` and `contact`. It keeps its aliases, unless you send `aliases` to replace them all. |
| `POST /applications/:id/unite` | Unites it with another application to the same vacancy. Send that one's id as `duplicate_id`. It's removed, and this one gains all that it had. |
| `POST /offices` | Adds an office. Send its `name`. |
| `POST /steps` | Adds a step to the catalog. Send its `name`, and say whether it `is_required_check`. |
| `POST /accounts` | Adds an account. Send its `name`, its `role` (`panel_member`, `recruiter` or `coordinator`), and an `office_id` for a recruiter. |
| `POST` or `DELETE /accounts/:id/token` | Issues a bearer token in place of any earlier one, or revokes it. |

A list has up to 100 `items`, or fewer if you pass `?limit=`. Pass its `next` as `?after=` until there's none, since a page of large applications ends early. A refusal has an `error`, and a conflict (409) has a `code` too. A request can have up to 64 KiB. Send an `Idempotency-Key` header to retry a write safely.

## What to know before you rely on it
An application's `standing` has a `status`, which is `in_progress`, `failed`, `ready`, `offered`, `hired` or `withdrawn`. It also has the `next_step`, if one is lacking. **Go by `hired`, and not by an accepted offer.** Someone who has accepted can still fail a required check or have a pass voided, and a merge or a new list of steps can add a step.

When a vacancy's steps change, every candidate stands by the new list at once. A dropped step's results stay on the application, and count again if it's put back. **A required check can be added or moved, but never dropped.** A list that leaves one out gets 409 `required_check`.

A candidate is known by their pair. The words of a name have to be in the same order, though "Rai, Amina" is "Amina Rai". Case doesn't matter, `i`, `I`, `ı` and `İ` are one letter, and `'` and `’` are one mark. **Any other accent or letter that differs, or a space that's left out, makes another name,** so "José" isn't "Jose", and "Ami na" isn't "Amina". An alias counts like the application's own pair, but a name only counts with the contact that it's paired with. **Two people with the same name and contact can't be told apart,** so they'd share their results.

A merge unites applications that share a pair, or that are in one list in `same_people`. **Nothing finds someone whose name and contact both differ, and uniting can't be undone,** so preview a merge first. If one office passed someone and the other failed them, the failure stands until a coordinator voids it. A request's 64 KiB fit **about 4,500 lists of two in `same_people`,** with five-digit ids and no spaces.

A merge is refused while any of its applications clash. The refusal's `clashes` lists them all, each with its `application_ids` and one of two codes:
- `names_differ` means that they have one contact under different names, as relatives might. Correct one of them, or list them in `same_people`.
- `two_offers` means that they're one person's, and that more than one has an outstanding or accepted offer. Decline or withdraw all but one of those.

## What's proved, checked and tested
NOTES.md lists the rules that must always hold. The statements below are **proved**, for every input, of the functions in src/rules/ that make the decisions.

Steps and checks:
- Nobody can be made an offer, accept one or stand as hired unless they've passed each of the vacancy's required checks, and have no failure of it. No other step can stand in for a check, whatever a merge declares equivalent.
- A step is completed exactly when a pass counts for it and no failure does. A candidate's next step is the first that they haven't completed.
- In an open vacancy, a failure of one of its required checks can be recorded exactly when no failure of that check stands. Any other result can be recorded exactly when it's of the next step, and the candidate hasn't withdrawn or failed one of the vacancy's steps.
- A vacancy's steps can be replaced exactly when it's open and the new list keeps each of its required checks. It then has just that list. Checking the list's size and names is only tested.

Offers:
- An offer can be made exactly when the vacancy is open and has an opening free, and the candidate has completed every step, hasn't withdrawn, and has no outstanding or accepted offer.
- An outstanding or accepted offer can always be declined or withdrawn, and can be accepted exactly when every step is completed. An application can be withdrawn exactly when it has no such offer.
- An open vacancy's openings can be changed exactly when its outstanding and accepted offers still fit.
- An open vacancy can be cancelled exactly when no offer is outstanding, and it has as many hires as accepted offers.

Merging and uniting:
- A merge needs two different open vacancies, whose offers fit the new openings. Each equivalence has to start from a step of the source, or of a vacancy that was merged into it, and lead to a step of the survivor that isn't a required check. Only a clash or a bad `same_people` can stop a merge that meets all of that.
- A merge keeps the survivor's steps in order. It adds the source's required checks that the survivor lacked, and nothing else.
- A merge credits the declared equivalences and no others, and only to the source's results. A completed step stays completed, unless a failure also counts for it.
- A merge unites applications only if they share a pair, or the coordinator lists them as one person's, directly or through others. Two that were found to share a contact are either united or reported as a clash. That a repeat applicant is always found and united, that `same_people` is honored, which id is kept and which clashes are listed are only tested.
- Applications are never united while more than one of them has an outstanding or accepted offer.
- Carrying or uniting applications keeps every result, offer, panel member, and pair, and invents none. The application is withdrawn exactly if all of them were, and after a merge it belongs to the survivor.
- If any of the united applications had failed one of the vacancy's steps, the candidate stands as failed or withdrawn.

**The proofs are about an application, and not a person.** They count its results that aren't void, including those gained by uniting. A check that the same person failed on a separate application, in this vacancy or another, doesn't stop the hire.

They also stop at the rows and counts that a decision is given. So they don't cover counting offers and hires, finding earlier merges, any other SQL, or whether two names or contacts match. Of the routes, all that's proved is that each but `GET /healthz` is declared to need a token.

The **database checks** these at run time, whichever route writes:
- A contact has one application per vacancy, aliases included, and a merged vacancy has none left.
- When an offer is made or accepted, each of the vacancy's required checks has a pass and no failure standing.
- A vacancy never loses a required check, or any step once it's removed, and a survivor has every required check of the vacancies merged into it.
- An application has at most one outstanding or accepted offer, those fit the openings, and a removed vacancy has none outstanding.
- Neither such an offer nor a result that isn't void is deleted.

The rest is **only tested**:
- **That each caller sees only what they may,** since SQL decides that. Every route is tried by each role and by another office. The server is also run with and without a secret, and has to send the same replies and refusals: to a panel member whatever unassigned candidates there are, and to an office whether or not its candidates applied elsewhere, even if it repeats its writes after a merge. That comparison leaves out timing, and the gaps in ids, which do show how many vacancies, applications, results or offers others have added, though not whose.
- **That the routes ask the rules, and load, save and show the right rows.** That includes refusing changes to a removed vacancy's candidates, and that a change of steps leaves every result, credit and offer as it was. Random histories, in which every role acts, are compared with a plain model. There are also generated requests, races, failures during a merge, and two real servers on one database.
- **That nothing is saved with a token once it's revoked or replaced,** even by a request that had begun.
- **That lists and merges fit in memory,** with the longest steps and notes. One person's applications are loaded together, so a merge fails, with nothing saved, if theirs hold much over 60 MB. The scripts need `psql`.
- **That a merge's cost is in proportion to what it carries.** A script times merges of up to 16,000 people, and of 8,000 with aliases or clashes. Another counts the rows that Postgres reads, with its statistics fresh, stale and missing.
- **That reading the whole competition list takes time in proportion to the applications.** A script times it with 10,000 and 100,000 people, and another counts the rows that it reads. Filtering by one vacancy still passes over every vacancy's contacts, once.
- **That contacts and names match when they should,** and that a name with no word is refused. Those are tried with the characters of every script. Lookalikes, following a removed id, and the list of who is competing for whom are only tested too.

## Working on it
`stet prove --thorough` proves the claims, and `stet test --thorough --scripts` runs the tests, and then the scripts in test/. The decisions are in src/rules/, and each other file in src/ begins by saying what it's for. AGENTS.md has the habits to keep.
