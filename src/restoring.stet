// Putting an earlier text back. restore_fit.stet says which texts may come back, and
// restore_warnings.stet what their author is warned of.
import error
import server/http { Created, Reply, Request, Response, SignedIn }
import ./languages { Language }
import ./outcomes
import ./refusals { Refusal }
import ./sections { Edit, Restore, Section }
import ./state { database, SavedEdit, State }

pub data RestoreForm { language: Language, base: Int, from_revision: Int }

pub fn put_back(
  caller: SignedIn<Text>,
  request: Request,
  pharmacy: Str,
  section: Str,
  form: RestoreForm,
) -> Response {
  RestoreForm { language, from_revision, .. } = form

  // `dropped` may lie far back in the history. That's never rewritten, so it's read ahead of the
  // change, which holds up other writers and has a time limit. The change only reads it if the
  // revision, or the caller's right to it, has come since.
  dropped_ahead = database.read(request, state => {
    if not state.rights(caller.id, caller.role).may_write(pharmacy, language) { return none }
    if not state.history.has((pharmacy, section, from_revision)) { return none }
    some(state.dropped_with_text(pharmacy, section, language, from_revision))
  })

  database.write(request, caller, (state, tx) => {
    if not state.pharmacies.has(pharmacy) { fail error.not_found() }
    if not state.rights(tx.user_id, tx.role).may_write(pharmacy, language) {
      fail error.forbidden()
    }

    var row = state.sections.get((pharmacy, section)) else Section()
    new = to_edit(form, state, pharmacy, section, row) catch refusal { fail refusal.to_error() }
    dropped = dropped_ahead else state.dropped_with_text(pharmacy, section, language, from_revision)
    copies = state.copies_undone(pharmacy, section, row, from_revision)
    outcome = outcomes.apply_restore(edit row, new, dropped, copies) catch refusal {
      fail refusal.to_error()
    }

    saved = SavedEdit { content: new, author: tx.user_id, at: tx.now }
    state.save_edit(pharmacy, section, row, saved)
    Created(outcome).respond()
  })
}

// Returns the edit that puts the text back, or fails with a Refusal.
fn to_edit(form: RestoreForm, state: State, pharmacy: Str, section: Str, row: Section) -> Edit {
  RestoreForm { language, base, from_revision } = form

  // The section would refuse this too, but it has to come before the other refusals.
  if base != row.revision(language) { fail Refusal.stale_base }

  earlier = state.history.get((pharmacy, section, from_revision))?.content
  if earlier is not some(Edit { language: written_in, text, .. }) or written_in != language {
    fail Refusal.unknown_revision
  }

  if not state.can_restore(pharmacy, section, row, language, from_revision) {
    fail Refusal.facts_changed
  }

  Edit { language, base, text, change: :restore(Restore { from_revision }) }
}
