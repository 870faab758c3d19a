# Notes

## Open questions
- **Is another script's comma, such as `،` or `，`, a comma in a name?** No, it's part of a word. So "Rai، Amina" and "Amina Rai" get `names_differ` until a coordinator corrects one of them.
- **Should writes that wait for a merge leave connections free?** They don't. If they use up a copy's connections (`SQL_POOL`, 16), every office waits until the merge ends, which is about a second for 4,000 people. The alternative is to queue or refuse them before they take one.

## Rules that must always hold
1. A candidate has at most one application per vacancy.
2. Nobody is hired without passing every required check, and a merge never lets anyone skip one.
3. A merge loses nobody's completed steps, and places each candidate at the first step that they still lack.
4. Outstanding and accepted offers together never exceed the openings.
5. A vacancy with an outstanding offer isn't removed until that offer is settled or carried over.
6. A panel member sees only the candidates assigned to them, and only a coordinator sees who is competing for whom.
7. When a vacancy is cancelled, everyone who holds an accepted offer in it is hired.
8. However many merges someone goes through, nothing stands in for a required check.
9. Nobody gets the results of someone with another name because the two share a contact.

## Other rules
The owner has decided these:
- Both vacancies' required checks survive a merge. One that only the removed vacancy had is added to the end of the survivor's steps, for all of its candidates.
- Assessments are equivalent if they're of the same step in the shared catalog, or the coordinator declares them so for one merge.
- An equivalence may start from a step of the removed vacancy, or of any vacancy that was merged into that one, directly or through others. Any other step gets 400. Declaring a step doesn't add it to the survivor.
- If someone with an offer lacks a step after a merge, the offer keeps its opening, but can't be accepted until they pass. Someone who had already accepted keeps their offer too, but isn't shown as hired until they pass.
- Cancelling gets 409 `steps_lacking` while anyone with an accepted offer isn't hired, even if they've failed. If an offer is also outstanding, the code is `outstanding_offer`.
- If one office passed a candidate and another failed them, the failure stands until a coordinator voids it.
- If both vacancies have made an offer to one person, the merge is refused until one is declined or withdrawn.
- Merged openings don't add up. The offices may have advertised the same posts or different ones, so the coordinator has to give the number.
- A merge has no limit on its size, and its time grows in proportion to what it carries, offers included. Writes to the two vacancies wait for it.
- The survivor's office runs a merged vacancy. The other office no longer sees the candidates.
- Two applicants are the same person when they gave the same email address or phone number, and the same name. Relatives may share a phone, so one contact under two names stops an application, a preview or a merge until a coordinator corrects one of them. Someone who gave two different contacts counts as two people until one is corrected.
- Word order matters in a name, but case, spacing and invisible marks don't. A name with exactly one comma is read as the words after it, then those before it. In any other, commas count as spaces. Names are stored and shown as typed.
- +44 020… isn't the same number as +44 20…. Only a zero written as `(0)` is dropped, since some countries keep theirs.
- The coordinator's list of competition has each contact that several vacancies have, with its names and standings. That includes relatives who share it, and a candidate who has failed.
- Staff may learn how busy the others are. Ids come from counters that all offices share, so a gap shows how many vacancies, applications, assessments or offers were added elsewhere, but not whose.

These were chosen where the spec is silent:
- A vacancy's steps only change by a merge, and a step in the catalog never changes.
- A declared equivalence applies to the removed vacancy's results, failures included. Its credit lasts through later merges.
- A failed step that isn't a required check stops mattering if the survivor has neither it nor an equivalent.
- Cancelling a vacancy carries nothing anywhere, not even a failed check. Its hires stay hired.
- A united application keeps the survivor's id and both panels. The other id is gone. It's withdrawn only if both were.
- An email address has to be bare, with a dot in its domain. One in brackets, or with `mailto:` or a comma, is refused.
- Applying again reopens a withdrawn application, with its results.
- An application with an outstanding or accepted offer can't be withdrawn.
- An accepted offer can still be declined or withdrawn, which frees its opening. Those two are final, but a new offer can be made. Offers don't expire.
- A removed vacancy can still be read. All that can change in it is that a hire drops out or a panel member is unassigned.
- Panel members belong to no office, and any office may assign one. They see all of an assigned application, including others' notes and its offers, and may record any of its steps.
- Every recruiter can list the offices, the accounts and the catalog.
- Revoking or replacing a token waits for the requests that are running with it. Nothing is saved with it after that.
- A write that's repeated under its idempotency key within a day gets its first reply, even if the caller has since lost sight of the application. A reply of over 1 MiB, such as a very large merge's, isn't kept, so its repeat gets 409 `already_done`.
- `GET /healthz` only says that the server is running. It doesn't ask the database.
- Names and titles have up to 200 characters, notes 2,000, a vacancy is advertised with up to 50 steps, and a request has up to 64 KiB.
