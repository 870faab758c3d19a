# Notes

## Open questions
None.

## Rules that must always hold
1. A candidate has at most one application per vacancy.
2. Nobody is hired without passing every required check, and a merge never lets anyone skip one.
3. A merge loses nobody's completed steps, and places each candidate at the first step that they still lack.
4. Outstanding and accepted offers together never exceed the openings.
5. A vacancy with an outstanding offer isn't removed until that offer is settled or carried over.
6. A panel member sees only the candidates assigned to them, and only a coordinator sees who is competing for whom.
7. When a vacancy is cancelled, everyone who holds an accepted offer in it is hired.
8. However many merges someone goes through, nothing stands in for a required check.
9. Nobody gets the results of someone with another name because the two share a contact.
10. Applications become one only through a shared name and contact, or on a coordinator's word.
11. Within a vacancy, a contact belongs to one application, aliases included.
12. Uniting loses no result, offer, panel member or contact, so a failed check on any of the applications still stops the hire.
13. Changing a vacancy's steps deletes no result, credit or offer.
14. Each candidate is at the first step of the current list that they still lack.
15. Once a failure of a required check is recorded on an application, it can't be offered, accept or stand as hired until that failure is voided.
16. Two email addresses are one contact only if they differ in nothing but case, or in how an accent is typed.
17. Every application that's already saved can still be read, corrected and merged.

## Other rules
The owner has decided these:
- Whoever may change a vacancy's title may replace its steps, with 1 to 50 different ones from the catalog. Every candidate stands by the new list at once. A refused request changes nothing, not even the title.
- Nobody may drop a required check from a vacancy. A list that leaves one out gets 409 `required_check`, even if there are no candidates yet. So one that's added by mistake can only be shed by advertising again.
- A dropped step's results stay on the application, but neither a pass nor a failure of it affects the standing. If it's put back they count again, and so does any credit for it from a merge.
- Both vacancies' required checks survive a merge. One that only the removed vacancy had is added to the end of the survivor's steps, for all of its candidates.
- Assessments are equivalent if they're of the same step in the shared catalog, or the coordinator declares them so for one merge.
- A merge goes by the steps that each vacancy has at the time, and not by any that it has dropped. An equivalence may start from a step of the removed vacancy, or of any vacancy that was merged into that one, directly or through others. Any other step gets 400. Declaring a step doesn't add it to the survivor.
- If someone with an offer lacks a step after a merge or a change of steps, the offer keeps its opening, but can't be accepted until they pass. Someone who had already accepted keeps their offer too, but isn't shown as hired until they pass.
- Cancelling gets 409 `steps_lacking` while anyone with an accepted offer isn't hired, even if they've failed. If an offer is also outstanding, the code is `outstanding_offer`.
- Whoever may record an application's results may record a failure of any of its open vacancy's required checks at any time, even once it's hired or withdrawn. An earlier pass stays on record, and an offer keeps its opening. A second failure, while the first stands, gets 409 `not_in_progress`.
- If one office passed a candidate and another failed them, the failure stands until a coordinator voids it.
- Applications can't become one while more than one of them has an outstanding or accepted offer.
- Uniting gets 400 for the same id twice, and 404 for an unknown one. Its 409s are, in this order, `different_vacancies`, `vacancy_removed` and `two_offers`.
- In a merge, applications become one when they share a pair or a list in `same_people`, directly or through others, even within one vacancy. The survivor's lowest id is kept, or the source's if it has none.
- A united application has every panel, and the others' pairs as aliases. It's withdrawn only if all of them were.
- A merge that's refused for `names_differ` or `two_offers` lists every such clash, and has the first one's code. Other refusals come first. Ids ascend within each clash and each list of lookalikes, and both are sorted by their ids.
- Reading a removed id gives the application that it became, to whoever may see that one. Anyone else gets 404, and so do writes, and ids that were removed before the service kept track of them.
- Merged openings don't add up. The offices may have advertised the same posts or different ones, so the coordinator has to give the number.
- A merge has no limit on its size, and its time grows in proportion to what it carries, offers included, even when it's refused. Writes to the two vacancies wait for it. If they use up a copy's connections (`SQL_POOL`, 16), every office waits.
- A merge's request has up to 64 KiB, like any other, which fits about 4,500 lists of two in `same_people`.
- The survivor's office runs a merged vacancy. The other office no longer sees the candidates.
- Two applicants are the same person when they share a pair: an email address or phone number, and the name that was given with it. An alias counts like an application's own pair. Relatives may share a phone, so one contact under two names stops an application, a preview or a merge until a coordinator corrects one of them, or says that they're one person.
- Correcting a candidate keeps the aliases, unless the request replaces them. A contact that another application in the vacancy has gets 409 `already_applied`.
- Word order matters in a name, but case, extra spaces and invisible marks don't. `i`, `I`, `ı` and `İ` are one letter, and `'` and `’` one mark. Any other accent or letter that differs, or a space that's left out, makes another name. A name with exactly one comma is read as the words after it, then those before it. In any other, commas count as spaces. Another script's comma, such as `،` or `，`, is part of a word. Names are stored and shown as typed.
- A candidate's name that has nothing but commas, spaces and invisible marks gets 400: when applying, in a correction, and in an alias.
- An email address keeps each small letter that was typed, and its capitals become small letters. So `a@faß.de` and `a@fass.de` are two contacts. An address that's already saved stays as it is, so one that was saved with `ss` for `ß` is another contact until a coordinator corrects it.
- +44 020… isn't the same number as +44 20…. Only a zero written as `(0)` is dropped, since some countries keep theirs.
- The coordinator's list of competition has each contact that several vacancies have, with its names and standings. That includes relatives who share it, and a candidate who has failed. It shows the name that's paired with the contact: the application's own if that is, or else its first such alias's. The time to read all of it grows in proportion to the applications, with or without its filter.
- Staff may learn how busy the others are. Ids come from counters that all offices share, so a gap shows how many vacancies, applications, assessments or offers were added elsewhere, but not whose.

These were chosen where the spec is silent:
- A step in the catalog never changes.
- A change of steps gets any 400 first, and then `vacancy_removed`, `too_few_openings` and `required_check`, in that order.
- Credit belongs to the step that it was given for. If an essay was credited as the exam, dropping the essay leaves that credit counting, whether it's a pass or a failure.
- A merge's checks can take a vacancy past 50 steps. Its title and openings can still be changed, but a new list has to fit in 50.
- A declared equivalence applies to the removed vacancy's results, failures included. Its credit lasts through later merges.
- A failed step that isn't a required check stops mattering if the survivor has neither it nor an equivalent.
- Cancelling a vacancy carries nothing anywhere, not even a failed check. Its hires stay hired.
- An alias is a repeat if its contact is the same and its name matches, however it's typed. The first spelling is kept, and aliases stay in the order that they were gained.
- A correction doesn't make the old name and contact an alias. An alias that becomes the application's own pair is no longer listed. `"aliases":null` keeps them.
- A list in `same_people` may repeat an id, so long as it has two different ones. A removed id in one gets 400, which comes before any 409. A removed `duplicate_id` gets 404.
- Two applications that share several contacts are one clash. `united` is in order of `removed_id`. Lookalikes include withdrawn applications.
- An email address has to be bare, with a dot in its domain. One in brackets, or with `mailto:` or a comma, is refused.
- A name of only control characters gets 400 too. One that was saved with no word is kept, and so is such an alias, but a correction can't send it back.
- In an address, `Σ` always becomes `σ`, and never `ς`. `I` becomes `i`, and `İ` keeps its dot. Characters that Unicode defines as the same text (NFC) count as one, as an accent's two forms do.
- Applying again reopens a withdrawn application, with its results.
- An application with an outstanding or accepted offer can't be withdrawn.
- An accepted offer can still be declined or withdrawn, which frees its opening. Those two are final, but a new offer can be made. Offers don't expire.
- A removed vacancy can still be read. All that can change in it is that a hire drops out or a panel member is unassigned.
- Panel members belong to no office, and any office may assign one. They see all of an assigned application, including others' notes and its offers, and may record any of its steps.
- Every recruiter can list the offices, the accounts and the catalog.
- Revoking or replacing a token waits for the requests that are running with it. Nothing is saved with it after that.
- A write that's repeated under its idempotency key within a day gets its first reply, even if the caller has since lost sight of the application. A reply of over 1 MiB, such as a very large merge's, isn't kept, so its repeat gets 409 `already_done`.
- `GET /healthz` only says that the server is running. It doesn't ask the database.
- Names and titles have up to 200 characters, notes 2,000, a vacancy is advertised with up to 50 steps, and a request has up to 64 KiB.
