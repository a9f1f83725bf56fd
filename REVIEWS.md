# Reviews

## 2027-01-08, of 64e9f3e
**No bug found.**

### What was tried, on the built server
- About 35,000 random edits, restores and withdrawals in 240 sections, with reconciliations and restarts among them. A build of the first release wrote the start of half of those sections. The replies, the sections, `/work` and `/conflicts` all agreed with a new model, which also tracked what each restored text says.
- Restores by a stranger, another pharmacy's staff, the wrong translator and a member who had left. Signing up with a name before it's made `ADMIN_NAME`, and using another pharmacy's cursor.
- 16 restores at once, and one `Idempotency-Key` sent 8 times at once, after a kill, by another member and with another body. A kill during 8 callers' edits lost none that was accepted.
- Revisions that are huge, negative or of the wrong type, repeated fields, bad UTF-8, and texts with NUL, CR LF or combining marks.
- Each data file cut short or removed, the folder reached through a link, and two servers on it. The server either had every section or refused to start.
- 50 full sections of the longest texts, 40,000 sections in 2,000 pharmacies, and a restore across 50,000 edits (under 40 ms). All the pages of `/work` took 3.5 s.

### For the owner to decide
Each of these was seen, and could hurt a user. README.md or NOTES.md allows each, or leaves it open.

1. **A slip that was sent as a translation or a fact can't always be undone by a restore,** though the ticket allows any revision. This is the open question in NOTES.md. German states 18:00 (1), French translates it (2), German corrects it to 19:00 (3), and French "translates" that as "asdf" (4). Restoring 2 gets `facts_changed`, and still does after the withdrawal that README.md suggests, so the public reads "asdf" until someone sends a text. If staff paste over a section as a new fact, the text before it can never be restored, even once that fact is taken back. Should these be accepted, and reopen the facts?
2. **A restore can bring a replaced statement back as current, with no warning.** German states 18:00 (1), and French corrects it (2). German replaces fact 2 with a text that still has 18:00 (3), is told `dropped: [1]`, and takes it out with a wording fix (4), as README.md says to. Restoring 3 then gives `current: true` and `dropped: []`. Should it repeat that revision's `dropped`?
3. **Undoing a slip leaves its copies current.** After the ticket's slip, Italian translates fact 1 from "asdf" (3), and French restores 2. Italian stays current, nobody is told, and Romansh can still translate from revision 3. The ticket asks for no work, so someone has to notice and withdraw the copy. Should the reply name the versions that were translated from an undone text?
4. **A translation that was withdrawn as wrong can come back unmarked.** French has "9h" for 19:00 (2), which is withdrawn and translated again (3). German then replaces the fact (4). Restoring 2 is accepted, and the public reads "9h", as not current but with `withdrawn: []`.
5. **A translator can change what an original says.** A wording fix that turns the French original "18 h" into "Fermé" leaves French and German both current. Only the history shows it.
6. **An admin's leaked password can't be shut out by another admin.** A start with a new `ADMIN_PASSWORD` keeps the old one, and a second admin can't remove or lower the first. Only that account's own `DELETE /me` ends it.
7. **A text can look blank.** One that's only U+2800, the braille blank, is accepted. Unicode counts that as a symbol, and not as invisible.
