# Notes

## Open questions for the owner
1. **Should staff be told what to drop when they replace a fact that their version lacks?** German says "until 18:00", and French corrects that to 19:00. If German staff then replace the French fact, German is current, and nothing tells them that 18:00 has to go. The reply could list it, or the edit could have to name it too.
2. **Should a task warn that its source is stale?** Italian has corrected 18:00 to 19:00, and German, still at 18:00, adds a ramp. The Italian translator is handed the German text for the ramp, with no sign that its hours are wrong. The source could list the replaced facts that it states.
3. **Should a reconciliation be on record?** It can't be undone, and the history doesn't show who made it or when. It could be listed there beside the edits.
4. **Should staff be able to retire a section?** A fact that's sent to "acess" makes a public section for good. It's work in three languages, and takes one of the 50 places. A retired section could be hidden, and keep its history.
5. **Should there be a limit on the replaced facts that a version still states?** There's none, nor on the history. Staff who pile up 4,000 in one section make each of its edits take about 30 ms, while other writers wait. A section of over 64 MiB couldn't be saved or upgraded. A limit would refuse new facts in a version that's far behind.
6. **Should admins be able to manage accounts?** Nobody can change a password, and an admin can only take a member's assignment away. The last admin can delete their own account, and it then takes a start with a new `ADMIN_NAME` to get another.

## What must always hold
1. Translating a change never sends it back as work for its original language, and makes no new work for any other.
2. A version is current only when it includes every standing fact.
3. A wording fix never makes another language stale, and never makes a stale one current.
4. A version is credited with a fact only if the fact was written there, or was translated from a text that included it.
5. Independent changes to a section never go unnoticed. Nobody overwrites a text that they haven't seen, and a fact that's written without another stays in conflict with it until staff settle that.
6. A translator sees all of their outstanding work, and is only sent to a source that they can read.
7. Only a pharmacy's own staff and the admins change its facts, and an accepted edit is never lost or rewritten.
8. Whichever correction a translator carries over, they're told everything in their text that it replaces.
9. Nobody is told to drop a fact that their version has already had corrected.
10. A current version states no replaced fact.
11. A translator edits only the languages that they write, unless they're also that pharmacy's staff.
12. A text, a fact or a credit changes only by an edit that's in the history.

## Other rules that a user would notice
- A fact stands until a later fact names it as replaced. Taking a fact back is itself a new fact, since the texts that state it have to change.
- A version that includes both sides of a conflict is current, and its section is `disputed`.
- Anyone may read and sign up, and an account can change nothing until an admin gives it pharmacies or languages.
- An edit is trusted to be what it declares, so a new fact that's sent as a wording fix goes untracked.
- A replaced fact can't be translated any more, even by someone who had already begun.
- Staff may replace a fact that no longer stands only if their own version still states it, and otherwise get `not_standing`. The corrections are then in conflict.
- Staff may replace a standing fact that their own version lacks, as when they settle a conflict. It's then up to them to drop from their text whatever that fact had replaced.
- Translating both sides of a conflict into one text doesn't settle it.
- A conflict is listed once, at the later of its two facts. A reconciliation isn't an edit, so it has no revision and isn't in the history.
- An edit may leave the text as it was, as when it already says what a fact does.
- A stale text stays public, marked as not current. An entry that has no sections counts as current.
- A translator works for every pharmacy. Writing a language doesn't count as reading it.
- Pharmacies and sections are never deleted, so a closure is stated as a fact. The edits of a member who leaves stay, under their id.
- Ten minutes after logging in, deleting an account takes its password.
- A text has up to 10,000 characters, and a summary, a name or an address up to 500. None may be blank, or have only invisible characters, though one that was saved that way stays. A section's name has 1 to 64 of `a-z`, `0-9` and `-`.
- A pharmacy has up to 50 sections, a section up to 200 standing facts, and a member up to 2,000 pharmacies. A full section still takes a fact that replaces a standing one.
