# Notes

## What must always hold
1. Translating a change never sends it back as work for its original language, and makes no new work for any other.
2. A version is current only when it includes every standing fact, and it then states no replaced one.
3. A wording fix never makes another language stale, and never makes a stale one current.
4. A version includes a fact only if it was written there, or came from the original through translations of which none has been withdrawn for that fact. Each of those was made from a text that included it.
5. Independent changes to a section never go unnoticed. Nobody overwrites a text that they haven't seen, and a fact that's written without another stays in conflict with it until staff settle that.
6. A translator sees all of their outstanding work, and is only sent to a source that they can read.
7. Whichever correction a translator carries over, they're told everything in their text that it replaces. Nobody is told to drop a fact that their version has already had corrected, except in the reply to a restore.
8. Whoever reads a version, or is handed it as a source, is told which replaced facts it still states. A source also comes with the standing facts that it has lost by a withdrawal.
9. The author of an edit is told which facts it dropped from their version, and which standing facts it ended though their version lacked them. The author of a restore is told what the edit that wrote its text dropped, and each standing fact that a version has straight from a text which it undoes.
10. A text or a fact changes, and a version gains a fact, only by an edit that's in the history. An accepted edit is never lost or rewritten.
11. A conflict ends only by a replacement or a reconciliation. Each accepted reconciliation is on record once, with its true author and time, and is never changed or lost. A refused one isn't on record.
12. A version loses a standing fact only by a withdrawal, which is on record once, with its true author and time, and is never changed or lost. It takes its facts from its version, and from each that last took them from there, directly or through further translations. It takes away nothing else, and never makes a fact work for its original language.
13. A restore gives its version exactly the text of the revision that it names, which is that version's own. That text has every standing fact that the version includes, by the translation that it's credited for, and states no fact that the version has since dropped. A restore changes no other version, erases no history, reopens no fact, and makes no work.
14. Only a pharmacy's own staff and the admins change its facts. Anyone else edits only the languages that they write, and withdraws a translation only if they're a translator who reads or writes its language. The public never sees a withdrawal's reason or author.
15. A directory that has an admin always keeps one. Nobody removes another's account but an admin who outranks them, and a removed account can do nothing.

## Other rules that a user would notice

### Facts and translations
- Taking a fact back is itself a new fact, since the texts that state it have to change.
- A replaced fact can't be translated any more, even by someone who had already begun.
- Staff may replace a fact that no longer stands only if their own version still states it, and otherwise get `not_standing`. The corrections are then in conflict.
- A version doesn't wait for its `dropped` facts to be taken out of its text to count as current.
- An edit may leave the text as it was, as when it already says what a fact does.
- A stale text stays public, marked as not current. An entry that has no sections counts as current.

### Conflicts, withdrawals and restores
- Translating both sides of a conflict into one text doesn't settle it. That version is current, and its section is `disputed`.
- A conflict is listed once, at the later of its two facts.
- Neither a reconciliation nor a withdrawal is an edit, so it has no revision and isn't in the list of edits. Neither can be undone.
- A withdrawal changes no conflict. A withdrawn fact is lacking like any other, until a new translation brings it back to that one version. So it's `unseen` if that version replaces it.
- A withdrawal whose facts are wrong in several ways gets `not_standing` before `not_translated`, whatever their order.
- A restore may go back past a fact that has since been replaced or withdrawn. Readers and translators are still warned of that fact, though the text no longer has it.
- A copy is named by every restore that undoes the text it came from, until its fact is withdrawn or replaced. Rewording the copy doesn't end that.
- Whether a restore gets `facts_changed` goes by what the edits declared, and not by their words. So it's refused even if a later translation left the text as it was.

### Members
- A translator works for every pharmacy, and may reword an original in a language that they write. Writing a language doesn't count as reading it.
- The edits, reconciliations and withdrawals of a member who leaves or is removed stay, under their id. Their name isn't kept, and anyone may sign up with it.
- Ten minutes after logging in, deleting one's own account takes its password. That's checked before whether they're the last admin. Removing someone else takes no password.
- Someone who may not make an edit gets 403, whether or not it fits the section. A malformed one gets 400 first, and an unknown pharmacy 404.

### Limits
- Pharmacies and sections are never deleted or retired, so a closure is stated as a fact.
- A text has up to 10,000 characters, even as a translation, and a summary, a reason, a name or an address up to 500. None may be blank, or have only invisible characters, though one that was saved that way stays, and can be restored. A symbol counts as text, even if it looks blank. A section's name has 1 to 64 of `a-z`, `0-9` and `-`.
- A section has up to 200 standing facts, and a member up to 2,000 pharmacies. A full section still takes a fact that replaces a standing one.
