# Emergency Vacancy Consolidation

An HTTP service on Postgres that combines or cancels overlapping emergency vacancies, and carries each candidate's completed steps into the surviving process.

## Running it
It needs Postgres 14 or later, and creates its own tables. Several copies can share a database.

    stet build
    export ADMIN_TOKEN=$(openssl rand -hex 16)
    kit/bin/with-database tmp/main

That serves http://127.0.0.1:8080, on a development database. For your own, set `DATABASE_URL` and run `tmp/main` by itself. `HOST` and `PORT` change the address, and `HOSTS` lists the names that it answers to. `ADMIN_TOKEN` is the first coordinator's bearer token.

Here two offices advertise for a nurse, and Amina applies to both. Her essay in the North is credited as the South's exam, and the North's safeguarding check comes along, so the merge places her there.

    post() { curl -s "127.0.0.1:8080$1" -H "Authorization: Bearer $ADMIN_TOKEN" --json "$2"; echo; }
    post /offices '{"name":"North"}'
    post /offices '{"name":"South"}'
    post /steps '{"name":"essay","is_required_check":false}'
    post /steps '{"name":"exam","is_required_check":false}'
    post /steps '{"name":"safeguarding","is_required_check":true}'
    post /vacancies '{"office_id":1,"title":"Nurse","openings":2,"steps":["essay","safeguarding"]}'
    post /vacancies '{"office_id":2,"title":"Nurse","openings":1,"steps":["exam"]}'
    post /vacancies/1/applications '{"name":"Amina Rai","contact":"amina@example.org"}'
    post /vacancies/2/applications '{"name":"Rai, Amina","contact":"Amina@Example.org"}'
    post /applications/1/assessments '{"step":"essay","outcome":"passed"}'
    post /merges '{"source_id":1,"survivor_id":2,"openings":3,"equivalences":[{"step":"essay","counts_as":"exam"}]}'

## Routes
Each role may also use the routes of those above it. A panel member reaches only their assigned applications, a recruiter their own office's, and a coordinator everyone's.

| Who | Route | What it takes or does |
|-|-|-|
| Panel member | `GET /applications`, `GET /applications/:id` | Aliases, results, offers, panel and standing. Filter by `?vacancy_id=`. A removed id gives the application that it became |
| | `POST /applications/:id/assessments` | The next `step`, its `outcome` (`passed` or `failed`), and optional `notes`. A required check can be `failed` at any time |
| Recruiter | `GET /offices`, `GET /accounts`, `GET /steps` | |
| | `GET /vacancies`, `GET /vacancies/:id` | Filter by `?state=` `open`, `cancelled` or `merged` |
| | `POST /vacancies` | `office_id`, `title`, `openings`, and `steps` from the catalog, in order |
| | `PATCH /vacancies/:id` | `title`, `openings` or `steps`, which is the whole new list, in order |
| | `POST /vacancies/:id/cancel` | Refused while an offer is outstanding, or someone who accepted one isn't `hired` |
| | `POST /vacancies/:id/applications` | `name`, and `contact`: an email address or a phone number with `+`. A repeat gets the same application |
| | `POST /applications/:id/withdraw` | |
| | `PUT` or `DELETE /applications/:id/panel/:member_id` | Assigns or unassigns a panel member |
| | `POST /applications/:id/offers` | For a candidate who is `ready` |
| | `PATCH /applications/:id/offers/:offer_id` | `status`: `accepted`, `declined` or `withdrawn` |
| Coordinator | `GET /competition` | Candidates whom several vacancies want. Filter by `?vacancy_id=` |
| | `POST /merges` | As in the example. An equivalence's `step` may also be from a vacancy that was merged into the source. Optional `same_people` has lists of application ids that are each one person's. Reports who was `united`, where everyone now stands, and `lookalikes` |
| | `POST /merges/preview` | The same report, with nothing saved |
| | `POST /applications/:id/assessments/:assessment_id/void` | Sets a result aside |
| | `PUT /applications/:id/candidate` | Corrects `name` and `contact`. Optional `aliases` replaces them all |
| | `POST /applications/:id/unite` | `duplicate_id`, in the same vacancy. That one is removed, and this one gains all that it had |
| | `POST /offices`, `POST /steps` | As in the example |
| | `POST /accounts` | `name`, `role` (`panel_member`, `recruiter` or `coordinator`), and a recruiter's `office_id` |
| | `POST` or `DELETE /accounts/:id/token` | Issues or revokes a bearer token |

A `standing` has the `next_step`, if one is lacking, and a `status`: `in_progress`, `failed`, `ready`, `offered`, `hired` or `withdrawn`. **Go by `hired`, and not by an accepted offer,** since someone who has accepted can still fail a required check, and a merge or a new list of steps can add a step.

When a vacancy's steps change, every candidate stands by the new list at once. A dropped step's results stay on the application, and count again if it's put back. **A required check can be added or moved, but never dropped:** a list that leaves one out gets 409 `required_check`.

A candidate is known by their contact and their name, whose words have to be in the same order, though "Rai, Amina" is "Amina Rai". Case doesn't matter, `i`, `I`, `ı` and `İ` are one letter, and `'` and `’` are one mark. **Any other accent or letter that differs, or a space that's left out, makes another name,** so "José" isn't "Jose", and "Ami na" isn't "Amina". **Two people with the same name and contact can't be told apart,** so they'd share their results. An application's `aliases` are the other pairs of `name` and `contact` that it's known by. Each counts like its own, but a name only counts with the contact that it's paired with.

A merge unites applications that share a pair or a list in `same_people`. Its request has up to 64 KiB, so **`same_people` fits about 4,500 lists of two,** with five-digit ids and no spaces. If it's refused for `names_differ` or `two_offers`, its `clashes` lists them all, each with a `code` and `application_ids`. A report's `lookalikes` are lists of applications whose own names match. They're only a hint, and **nothing finds someone whose name and contact both differ. Uniting can't be undone,** so preview a merge first.

A list has up to 100 `items`, or `?limit=`. Pass its `next` as `?after=` until there's none, since a page of large applications ends early. A refusal has an `error`, and a conflict (409) a `code` too. Send an `Idempotency-Key` header to retry a write safely. `GET /healthz` needs no token.

## What's proved, checked and tested
NOTES.md has the rules. These are **proved** of the decisions in src/rules/.

Steps and checks:
- Nobody can be made an offer, accept one or stand as hired unless they've passed each of the vacancy's required checks, and have no failure of it. No other step can stand in for a check, whatever a merge declares equivalent.
- A step is completed exactly when a pass counts for it and no failure does. A candidate's next step is the first that they haven't completed.
- In an open vacancy, a failure of one of its required checks can be recorded exactly when no failure of that check stands. Any other result can be recorded exactly when it's of the next step, and the candidate hasn't withdrawn or failed one of the vacancy's steps.
- A vacancy's steps can be replaced exactly when it's open and the new list keeps each of its required checks. It then has just that list. Checking the list's size and names is only tested.

Offers:
- An offer can be made exactly when the vacancy is open and has an opening free, and the candidate has completed every step, hasn't withdrawn, and has no outstanding or accepted offer.
- An outstanding or accepted offer can always be declined or withdrawn, and can be accepted exactly when every step is completed. An application can be withdrawn exactly when it has no such offer.
- An open vacancy's openings can be changed exactly when its outstanding and accepted offers still fit.
- An open vacancy can be cancelled exactly when no offer is outstanding, and it has as many hires as accepted offers.

Merging and uniting:
- A merge needs two different open vacancies, whose offers fit the new openings. Each equivalence has to start from a step of the source, or of a vacancy that was merged into it, and lead to a step of the survivor that isn't a required check. Only a clash or a bad `same_people` can stop a merge that meets all of that.
- A merge keeps the survivor's steps in order. It adds the source's required checks that the survivor lacked, and nothing else.
- A merge credits the declared equivalences and no others, and only to the source's results. A completed step stays completed, unless a failure also counts for it.
- A merge unites applications only if they share a name and contact, or the coordinator lists them as one person's, directly or through others. Two that were found to share a contact are either united or reported as a clash. That a repeat applicant is always found and united, that `same_people` is honored, which id is kept and which clashes are listed are only tested.
- Applications are never united while more than one of them has an outstanding or accepted offer.
- Carrying or uniting applications keeps every result, offer, panel member, and pair of name and contact, and invents none. The application is withdrawn exactly if all of them were, and after a merge it belongs to the survivor.
- If any of the united applications had failed one of the vacancy's steps, the candidate stands as failed or withdrawn.

**The proofs are about an application, and not a person.** They count its results that aren't void, including those gained by uniting. A check that the same person failed on a separate application, in this vacancy or another, doesn't stop the hire.

They also stop at the rows and counts that a decision is given. So they don't cover counting offers and hires, finding earlier merges, any other SQL, or whether two names or contacts match. Of the routes, all that's proved is that each but `GET /healthz` is declared to need a token.

The **database checks** these at run time, whichever route writes:
- A contact has one application per vacancy, aliases included, and a merged vacancy has none left.
- When an offer is made or accepted, each of the vacancy's required checks has a pass and no failure standing.
- A vacancy never loses a required check, or any step once it's removed, and a survivor has every required check of the vacancies merged into it.
- An application has at most one outstanding or accepted offer, those fit the openings, and a removed vacancy has none outstanding.
- Neither such an offer nor a result that isn't void is deleted.

The rest is **only tested**:
- **Who sees what,** since SQL decides that. Every route is tried by each role and by another office. The server is also run with and without a secret, and has to send the same replies and refusals: to a panel member whatever unassigned candidates there are, and to an office whether or not its candidates applied elsewhere, even if it repeats its writes after a merge. That comparison leaves out timing, and the gaps in ids, which do show how many rows others have added.
- **That the routes ask the rules, and load, save and show the right rows.** That includes refusing changes to a removed vacancy's candidates, and that a change of steps leaves every result, credit and offer as it was. Random histories, in which every role acts, are compared with a plain model. There are also generated requests, races, failures during a merge, and two real servers on one database.
- **That nothing is saved with a token once it's revoked or replaced,** even by a request that had begun.
- **That lists and merges fit in memory,** with the longest steps and notes. One person's applications are loaded together, so a merge fails, with nothing saved, if theirs hold much over 60 MB. The scripts need `psql`.
- **That a merge's cost is in proportion to what it carries.** A script times merges of up to 16,000 people, and of 8,000 with aliases or clashes. Another counts the rows that Postgres reads, with its statistics fresh, stale and missing.
- **That reading the whole competition list takes time in proportion to the applications.** A script times it with 10,000 and 100,000 people, and another counts the rows that it reads. Filtering by one vacancy still passes over every vacancy's contacts, once.
- **Matching contacts and names,** and refusing a name that has no word. Those are tried with the characters of every script. Also lookalikes, following a removed id, and the coordinator's list of who is competing for whom.
