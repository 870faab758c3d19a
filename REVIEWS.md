# Reviews

## 2027-01-08, at 01fbac4
Three small bugs. I found no way to skip a required check on an application, overfill the openings, lose a result or an offer, or see another's candidates.

### Bugs, worst first
1. **An email address with `ß` is silently saved as a different address.**
   - Input: `POST /vacancies/:id/applications` with `{"name":"Anna Weiß","contact":"anna@weiß.de"}`.
   - Right: the contact reads back as `anna@weiß.de`, or is refused. It's the only way to reach the candidate, and `weiß.de` and `weiss.de` are different domains. Nothing in README.md or NOTES.md says that letters are replaced.
   - Seen: 200, and the contact is `anna@weiss.de` from then on. Likewise `straße@b.org` becomes `strasse@b.org`, and `a@faß.de` and `a@fass.de` under one name get one application.
2. **Case matters in a Turkish name.**
   - Input: `Ayşe Yılmaz` applies, and then `YILMAZ, Ayşe` with the same contact. `YILMAZ` is how `Yılmaz` is written in capitals.
   - Right: they're one candidate, since NOTES.md says that case doesn't matter in a name.
   - Seen: in one vacancy, the second gets 409 `names_differ`. In two, their merge gets that. If the contacts differ, the merge goes through and `lookalikes` is empty, so nothing warns of the duplicate. With `Yilmaz` for `Yılmaz`, it lists them.
3. **Reading a large competition list takes minutes.**
   - Input: two open vacancies with the same 100,000 people, among 372,000 applications in all, with fresh statistics. Follow `next` through `GET /competition?vacancy_id=`.
   - Right: seconds. Merges have no limit on their size, and this list is what a coordinator reads before one. Merging 150,000 people took under a minute.
   - Seen: 68,900 of the 100,000 after 8 minutes, when I stopped. Every page took about 0.7 s, and so did the list for a vacancy with under 20 candidates. With 50,000 people among 116,000 applications the list took 52 s, and a preview of their merge 9 s. With 2,000 people it took 2 s.

### For the owner to decide
I saw each of these. README.md or NOTES.md allows or names them, but they could hurt someone.
- **Should a failed required check follow the person?** Amina fails `safeguarding` in North, passes it in South, and is hired there. Once North is cancelled, the competition list no longer shows her failure. She can also apply to the same vacancy by phone in place of email, pass, and be hired. If her name differs too, a merge leaves one application `failed` and one `ready`, with no lookalike.
- **Should a dropped step's failure come back in a merge?** Ben fails `exam`, North drops it, and he's hired. North is merged into South, which has `exam`, and he's `failed`. The same happens through an equivalence from a dropped step, if a vacancy that was merged in earlier had that step.
- **Should credit outlast its step?** A failed `essay` is credited as `exam`, and `essay` is then dropped. The candidate still stands as `failed`, at an exam that they never sat.
- **May a recruiter set a failure aside?** Only a coordinator can void one, but a recruiter's change of steps can drop the failed step, if it isn't a required check, and the candidate can then be hired.
- **Should a second person with the same name and contact get the first one's checks?** A second `Ali Hassan` on one address is `ready` at once, with the first one's `safeguarding`. So is `Hassan, Ali`.
- **Should a mistaken union be reversible?** A is united with B, who had passed `safeguarding`. After the alias is removed, A is still `ready` on B's pass until it's voided, and B has to start again.
- **Should a result be voidable after a cancellation?** A hire's `safeguarding` pass can't be voided then (409 `vacancy_removed`), so they stay `hired` unless their offer is ended.
- **Should a long merge hold up others?** A merge of 150,000 people took 56 s. Writes to its vacancies waited 30 s and got 503. So did revoking the token that it ran with, which then still worked. With 40 writes waiting on a smaller merge, an unrelated read took 7 s.
- **Should a required check that was added by mistake be removable?** It gets 409 `required_check`, even with no candidates. This is the open question in NOTES.md.

### What else I tried, with nothing found
- Odd bodies for `PATCH /vacancies/:id`, odd `same_people` and paging, and about 40 odd names and contacts. None got a 500.
- Advertising for another office, reusing another's idempotency key, repeating a write after a merge, and two coordinators revoking each other at once.
- 16,600 random writes from eight callers at once, including merges, unions and changes of steps. No result or offer was lost, no contact had two applications, the offers fit, and every next step was right.
- Killing the server during a merge of 20,000 people. Nothing was saved, a retry on another copy merged them, and a repeat got `already_done`.
- A merge with 4,500 lists in `same_people`, one with 100,000 clashes, and one into a vacancy of 500,000. Large vacancies were filled by SQL.
- Cancelling with 32,000 hires, in 0.8 s. With statistics from when the tables had two rows, 8,000 hires took 13 s, against 0.2 s with fresh ones.

## 2027-01-08, at b2df523
No new bug. I looked where the review above didn't. The code hasn't changed since, so its three bugs are still open.

### For the owner to decide
I saw each of these, and none is in the list above. Each could be what was meant, but could hurt someone.
- **Should a failed required check be recordable at any time?** With `interview` and then `safeguarding`, a failure of `safeguarding` that arrives before the interview gets 409 `not_next_step`. One that arrives after a pass gets 409 `not_in_progress`, even from a coordinator. Neither leaves a mark on the application, and in the second case the candidate was then hired. A coordinator has to void the pass first.
- **Does "spacing doesn't matter" cover a space that's left out?** `山田太郎` and `山田 太郎` get `names_differ` on one contact, and so do `عبد الله` and `عبدالله`. Under two contacts they aren't lookalikes either. NOTES.md can be read either way, and a test keeps `Ami na Rai` apart from `Amina Rai`. The same goes for `O'Neil` and `O’Neil`, the Arabic `علي` and the Persian `علی`, and `ΝΙΚΟΣ ΠΑΠΑΣ` and `Νίκος Παπάς`, whose capitals drop their accents.
- **Should a cancelled vacancy's results be able to move?** Amina applies to both offices and passes `exam` in North, which its recruiter then cancels. In South she's still at `exam`, and merging or uniting gets 409. SPEC.md says "combines or cancels … carrying each candidate's completed steps", but NOTES.md says that cancelling carries nothing.
- **Should an application show that its vacancy was cancelled?** It still reads `ready`, or `in_progress` with a next step. A panel member can't read the vacancy, so they only find out when their result gets 409 `vacancy_removed`.
- **Should two steps be able to count as one together?** With both `essay` and `oral` declared as `exam`, someone who has only passed `essay` is `ready`. An equivalence that was forgotten can't be added after the merge, either.
- **Should a merge be tied to its preview?** The preview shows South's hire as `hired`. North's recruiter then adds the required check `medical`, and the same request gets 200 and sets that hire back. South can never drop the check.
- **Should relatives on one phone both be able to apply?** Amina Rai's withdrawn application stops Bilal Rai from applying with that number. It also stops a merge with a vacancy that he's in, though the competition list shows no overlap. If he has no other contact, the ways through are to make one up, or to declare them one person.
- **Should revoking a coordinator end the tokens that they issued?** One added a second coordinator and issued a panel member's token. Both tokens still worked after the revocation, and the second recorded a `safeguarding` pass in that panel member's name. `GET /accounts` doesn't show who has a token, or who issued it.
- **Should a step be able to become a required check?** `police` is added with `is_required_check: false` by mistake. It can't be changed or added again, and a merge into a vacancy without it sets a failure aside.

### What else I tried, with nothing found
- Two copies whose database connections were cut at random for 150 s, while five callers wrote, retrying under idempotency keys, and three read. There were 442 merges and 4,400 replies of 503, but no 500. Each result, offer and vacancy was saved exactly once, and no panel member saw an unassigned candidate.
- Upgrading a database that 6e497dd wrote, with contacts that are now refused, and stopping the server partway through the migrations. Every application read the same, and could be merged.
- Listing, applying, assessing, offering, correcting and uniting among 200,000 applications, by each role, before and after 40 merges. None took 60 ms.
- Merges of 300,000, 600,000 and 1,000,000 people, in 48, 102 and 177 s. A page of the competition list over 600 MB of notes took 2 s. Large vacancies were filled by SQL.
- The 60 MB limit in README.md. One person's 50 MB merges, and 80 MB gets 500 with nothing saved. At 150 MB the application can't be read or withdrawn, and lists stop at it with 507. That takes about 19,000 of the longest notes.
- Paging over odd contacts and step names, a step named `null`, NUL and other odd text in names and notes, the largest ids and openings, misspelled or repeated fields, and wrong tokens. The only oddity is that a name of just a right-to-left mark isn't refused as blank.
