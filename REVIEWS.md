# Reviews

The owner has answered the questions of the two reviews below. README.md and NOTES.md say what holds today.

## 2027-01-08, of 64e9f3e
**No bug found.**

### What was tried, on the built server
- About 35,000 random edits, restores and withdrawals in 240 sections, with reconciliations and restarts among them. A build of the first release wrote the start of half of those sections. The replies, the sections, `/work` and `/conflicts` all agreed with a new model, which also tracked what each restored text says.
- Restores by a stranger, another pharmacy's staff, the wrong translator and a member who had left. Signing up with a name before it's made `ADMIN_NAME`, and using another pharmacy's cursor.
- 16 restores at once, and one `Idempotency-Key` sent 8 times at once, after a kill, by another member and with another body. A kill during 8 callers' edits lost none that was accepted.
- Revisions that are huge, negative or of the wrong type, repeated fields, bad UTF-8, and texts with NUL, CR LF or combining marks.
- Each data file cut short or removed, the folder reached through a link, and two servers on it. The server either had every section or refused to start.
- 50 full sections of the longest texts, 40,000 sections in 2,000 pharmacies, and a restore across 50,000 edits (under 40 ms). All the pages of `/work` took 3.5 s.

### For the owner to decide
Each of these was seen, and could hurt a user. README.md or NOTES.md allows each, or leaves it open.

1. **A slip that was sent as a translation or a fact can't always be undone by a restore,** though the ticket allows any revision. This is the open question in NOTES.md. German states 18:00 (1), French translates it (2), German corrects it to 19:00 (3), and French "translates" that as "asdf" (4). Restoring 2 gets `facts_changed`, and still does after the withdrawal that README.md suggests, so the public reads "asdf" until someone sends a text. If staff paste over a section as a new fact, the text before it can never be restored, even once that fact is taken back. Should these be accepted, and reopen the facts?
2. **A restore can bring a replaced statement back as current, with no warning.** German states 18:00 (1), and French corrects it (2). German replaces fact 2 with a text that still has 18:00 (3), is told `dropped: [1]`, and takes it out with a wording fix (4), as README.md says to. Restoring 3 then gives `current: true` and `dropped: []`. Should it repeat that revision's `dropped`?
3. **Undoing a slip leaves its copies current.** After the ticket's slip, Italian translates fact 1 from "asdf" (3), and French restores 2. Italian stays current, nobody is told, and Romansh can still translate from revision 3. The ticket asks for no work, so someone has to notice and withdraw the copy. Should the reply name the versions that were translated from an undone text?
4. **A translation that was withdrawn as wrong can come back unmarked.** French has "9h" for 19:00 (2), which is withdrawn and translated again (3). German then replaces the fact (4). Restoring 2 is accepted, and the public reads "9h", as not current but with `withdrawn: []`.
5. **A translator can change what an original says.** A wording fix that turns the French original "18 h" into "Fermé" leaves French and German both current. Only the history shows it.
6. **An admin's leaked password can't be shut out by another admin.** A start with a new `ADMIN_PASSWORD` keeps the old one, and a second admin can't remove or lower the first. Only that account's own `DELETE /me` ends it.
7. **A text can look blank.** One that's only U+2800, the braille blank, is accepted. Unicode counts that as a symbol, and not as invisible.

## 2027-01-08, of 5bd952e
**No bug found.** This review looked where the one above didn't, and that one's questions are still open.

### What was tried, on the built server
- Builds of all five releases, taking turns on one data folder, forwards and back, with kills between them. About 47,000 random steps in 75 directories agreed with a new model, on the replies, the entries, `/work` with its ties between sources, and the three histories. An earlier release refused to start just when README.md says it does, and left the data whole.
- Four to six callers writing until a limit on file size or on memory stopped them, and with "no space" and I/O errors injected into writes and syncs. They got 507 or 503, and no accepted edit was lost. After a restart, a retry with the same key left each edit there once.
- A restore across 900,000 edits took 0.6 s. Across 2,000,000 it got 422 after 1 s, changed nothing, and the next edit went through.
- Upgrading 100,000 first-release sections took 5 s, or a minute after several killed starts on a busy machine. `/work` and `/conflicts` still answered when they had to pass over all of those, also for 200 requests at once. An upgrade that ran out of memory finished once it had more.
- Leaving more than ten minutes after logging in, with no password, a wrong one and the right one. A logout and then a kill, a dismissed member's retry, taking the name of a member who had left, and paging through members while they leave.
- Odd cursors, paths, methods and content types, fields from another kind of edit, half a surrogate pair, and whether texts, passwords or tokens reach the log.

### For the owner to decide
Each of these was seen, and could hurt a user. README.md or NOTES.md allows each, or doesn't speak of it.

1. **A wrong number in `replaces` ends a fact that its author never saw, with no warning.** German states 18:00 (1), French translates it (2), and French adds "the ramp is closed" (3). German staff state 19:00, and type `replaces: [3]` for `[1]`. The reply has `current: true`, `conflicts_with: []` and `dropped: []`. Both closing times then stand undisputed, and the French translator is told to drop the ramp. Should the reply name the replaced facts that the version lacked?
2. **The public can't tell a corrected text from an incomplete one.** French says 18:00. Whether German then replaces that with 19:00 or just adds a ramp, the French entry is the same: `current: false`, `lacks: [3]` and `withdrawn: []`. The replaced fact can't be withdrawn either, and gets `not_standing`. Should readers get `outdated`, as translators do?
3. **A stranger can take a name that looks like a colleague's.** With `anna` signed up, `аnna` with a Cyrillic first letter is accepted too, and `anna` itself is free once she leaves. `GET /members` has only the name to tell an admin who is who, so they could give a pharmacy to the wrong one. Should an admin go by the id from the member's own `GET /me`, or invite people?
4. **An author who leaves can't be named any more.** Staff make a bad edit, and then send `DELETE /me`. The history keeps their id, but no route gives even an admin the name that it had. Should it be kept?
5. **A long text may not fit once it's translated.** A German text of 9,500 characters is accepted, and a French translation of 10,500 gets 400. The translator has to shorten it. Should a translation have more room than an original?
