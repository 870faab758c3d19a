# Notes

## Open questions
None.

## Rules that must always hold
1. A candidate has at most one application per vacancy. Within a vacancy, a contact belongs to one application, aliases included.
2. Nobody is hired without passing every required check, and nothing stands in for one, however many merges they go through. Once a failure of one is recorded on an application, it can't be offered, accept or stand as hired until that failure is voided.
3. Each candidate is at the first step of their vacancy's current list that they still lack. A merge loses nobody's completed steps, and a change of steps deletes no result, credit or offer.
4. Outstanding and accepted offers together never exceed the openings.
5. A vacancy with an outstanding offer isn't removed until that offer is settled or carried over. When one is cancelled, everyone who holds an accepted offer in it is hired.
6. A panel member sees only the candidates assigned to them, and only a coordinator sees who is competing for whom.
7. Applications become one only through a shared name and contact, or on a coordinator's word. A shared contact alone never gives anyone another's results.
8. Uniting loses no result, offer, panel member or contact, so a failed check on any of the applications still stops the hire.
9. Two email addresses are one contact only if they differ in nothing but case, or in how an accent is typed.
10. Every application that's already saved can still be read, corrected and merged.

## Other rules
These are the ones that neither SPEC.md nor README.md gives.

### Decided by the owner
Vacancies and results:
- A list of steps has 1 to 50 different ones. It has to keep the required checks even if there are no candidates yet, so one that's added by mistake can only be shed by advertising again. A refused change to a vacancy changes nothing, not even the title.
- Credit for a step that's dropped counts again if the step is put back.
- An offer keeps its opening when its candidate comes to lack a step.
- Cancelling gets 409 `outstanding_offer` while an offer is outstanding. Otherwise it gets 409 `steps_lacking` while anyone with an accepted offer isn't hired, even if they've failed.
- When a required check is failed after it was passed, the pass stays on record. A second failure, while the first stands, gets 409 `not_in_progress`.

Names and contacts:
- Extra spaces and invisible marks don't matter in a name. One with exactly one comma is read as the words after it, then those before it. In any other, commas count as spaces. Another script's comma, such as `،` or `，`, is part of a word. Names are stored and shown as typed.
- A name that has nothing but commas, spaces and invisible marks gets 400: when applying, in a correction, and in an alias.
- An email address's capitals become small letters, and it keeps each small letter that was typed. So `a@faß.de` and `a@fass.de` are two contacts. One that was once saved with `ss` for `ß` is another contact until a coordinator corrects it.
- +44 020… isn't the same number as +44 20…. Only a zero written as `(0)` is dropped, since some countries keep theirs.
- Applying with a contact that the vacancy has under another name gets 409 `names_differ`. A correction to a contact that another of its applications has gets 409 `already_applied`.

Merging and uniting:
- A required check that only the source had goes at the end of the survivor's steps, for all of its candidates.
- A merge goes by the steps that each vacancy has at the time, and not by any that it has dropped. An equivalence from a step that isn't allowed gets 400.
- A merge can unite applications that are in the same vacancy. Of each person's, the survivor's lowest id is kept, or the source's if the survivor has none.
- A merge that's refused for its clashes has the first one's code, and any other refusal comes first. Ids ascend within each clash and each list of lookalikes, and both are sorted by their ids.
- A merge has no limit on its size, and writes to the two vacancies wait for it. If they use up a copy's connections (`SQL_POOL`, 16), every office waits.
- The survivor's office runs a merged vacancy. The other office no longer sees the candidates.
- Uniting gets 400 for the same id twice, and 404 for an unknown one. Its 409s are, in this order, `different_vacancies`, `vacancy_removed` and `two_offers`.
- A removed id gets 404 from a write, from anyone who may not see the application that it became, and if it was removed before the service kept track of them.

The competition list:
- It has each contact that several vacancies have, including relatives who share one, and a candidate who has failed. It leaves out a withdrawn application, and one to a cancelled vacancy unless its offer was accepted. It shows the name that's paired with the contact: the application's own if that is, or else its first such alias's.

### Chosen where the spec is silent
Vacancies and offers:
- A step in the catalog never changes.
- A change of steps gets any 400 first, and then `vacancy_removed`, `too_few_openings` and `required_check`, in that order.
- A merge's checks can take a vacancy past 50 steps. Its title and openings can still be changed, but a new list has to fit in 50.
- A declined or withdrawn offer is final, but a new one can be made. Offers don't expire.
- Cancelling a vacancy carries nothing anywhere, not even a failed check.
- A removed vacancy can still be read. All that can change in it is that a hire drops out or a panel member is unassigned.

Credit:
- Credit lasts through later merges, and belongs to the step that it was given for. If an essay was credited as the exam, dropping the essay leaves that credit counting.
- A failed step that isn't a required check stops mattering if the survivor has neither it nor an equivalent.

Names and contacts:
- Applying again reopens a withdrawn application, with its results.
- An alias is a repeat if its contact is the same and its name matches, however it's typed. The first spelling is kept, and aliases stay in the order that they were gained.
- A correction doesn't make the old name and contact an alias. An alias that becomes the application's own pair is no longer listed. `"aliases":null` keeps them.
- A name of only control characters gets 400. A name or an alias that was saved with no word is kept, but a correction can't send it back.
- An email address has to be bare, with a dot in its domain. One in brackets, or with `mailto:` or a comma, is refused.
- In an address, `Σ` always becomes `σ`, and never `ς`. `I` becomes `i`, and `İ` keeps its dot. Characters that Unicode defines as the same text (NFC) count as one, as an accent's two forms do.

Merging:
- A list in `same_people` may repeat an id, so long as it has two different ones. A removed id in one gets 400, which comes before any 409.
- Two applications that share several contacts are one clash. `united` is in order of `removed_id`. Lookalikes include withdrawn applications.

Callers and requests:
- Panel members belong to no office, and any office may assign one. They see all of an assigned application, including others' notes and its offers, and may record any of its steps.
- Revoking or replacing a token waits for the requests that are running with it.
- A write that's repeated under its idempotency key within a day gets its first reply, even if the caller has since lost sight of the application. A reply of over 1 MiB, such as a very large merge's, isn't kept, so its repeat gets 409 `already_done`.
- `GET /healthz` only says that the server is running. It doesn't ask the database.
- Names and titles have up to 200 characters, and notes 2,000.
