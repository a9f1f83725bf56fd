// Completes the data that an earlier release saved.
import server/rules
import ./state { database, State }
import ./statements { Statements }

// Works out what each version still states, in the sections that were saved without that. This has
// to finish before any request is served. If it's cut short, the next start does the rest.
pub fn fill_in_statements() {
  var keys = List<(Text, Text)>()
  for row in database.state().sections.all() {
    if row.value().statements.is_empty() { keys.push(row.key()) }
  }

  for batch in keys.chunks(50) {
    save(batch.map(key => Replayed { key, statements: replay(database.state(), key) }))
  }
}

data Replayed { key: (Text, Text), statements: Statements }

// Nothing limits how many replaced facts a version states, so a batch may be too large for one
// change. The store then saves none of it.
fn save(batch: [Replayed]) {
  decreases batch.size

  database.change(rules.no_caller(), (state, _) => {
    for replayed in batch {
      _ = state.sections.update(
        replayed.key,
        section => section.fill_in_statements(replayed.statements),
      )
    }
  }) catch refusal {
    is_too_large = refusal.status == 413
    if not is_too_large or batch.size <= 1 { fail refusal }

    save(batch[..batch.size / 2])
    save(batch[batch.size / 2..])
  }
}

// An earlier release let an edit replace a fact that nobody stated, so nothing is forgotten until
// the end.
fn replay(state: State, key: (Text, Text)) -> Statements {
  var statements = Statements()
  for row in state.history.all().under(key) {
    content = row.value().content
    statements.record(row.key().2, content.language, content.change)
  }

  statements.forget_unstated()
  statements
}
