# Notes

## Open questions for the owner
- **When does a fact stop standing?** The spec doesn't say. Here it stands until a later fact names it as replaced. Taking a fact back is itself a new fact, since the texts that state it have to change.
- **Is a version current while two of its facts are in conflict?** Here it is, if it includes them both. The section is marked `disputed` beside it, so that a reader can be warned.
- **Who may edit?** The spec names local staff and translators, but no accounts. Here anyone may read and sign up, and an account can change nothing until an admin gives it pharmacies or languages.
- **Who checks that an edit is what it says it is?** Nobody. The service can't read the texts, so a new fact that's sent as a wording fix goes untracked.

## What must always hold
1. Translating a change never sends it back as work for its original language, and makes no new work for any other.
2. A version is current only when it includes every standing fact.
3. A wording fix never makes another language stale, and never makes a stale one current.
4. A version is credited with a fact only if the fact was written there, or was translated from a text that included it.
5. Independent changes to a section never go unnoticed. Nobody overwrites a text that they haven't seen, and a fact that's written without another stays in conflict with it until staff settle that.
6. A translator sees all of their outstanding work, and is only sent to a source that they can read.
7. Only a pharmacy's own staff and the admins change its facts, and an accepted edit is never lost or rewritten.
