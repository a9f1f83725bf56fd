// Completes the data that an earlier release saved.
import server/rules
import ./state { database, State }
import ./statements { Statements }

// Works out what each version still states, in the sections that were saved without that. This has
// to finish before any request is served. If it's cut short, the next start does the rest.
pub fn restore_statements() {
  var keys = List<(Text, Text)>()
  for row in database.state().sections.all() {
    if row.value().statements.is_empty() { keys.push(row.key()) }
  }

  // Fifty of the largest sections fit in one change.
  for batch in keys.chunks(50) {
    restored = batch.map(key => replay(database.state(), key))
    database.change(rules.no_caller(), (state, _) => {
      for at, key in batch {
        _ = state.sections.update(key, section => section.restore_statements(restored[at]))
      }
    })
  }
}

// An earlier release let an edit replace a fact that nobody stated, so nothing is forgotten until
// the end.
fn replay(state: State, key: (Text, Text)) -> Statements {
  var statements = Statements()
  for row in state.history.all().under(key) {
    content = row.value().content
    statements.record(row.key().2, content.language, content.change)
  }

  statements.forget_unstated()
  statements
}
