// Why a change doesn't fit its section, and what the caller is then told.
import error

pub type Refusal =
  | stale_base
  | no_text
  | too_many_facts
  | empty_translation
  | empty_withdrawal
  | not_standing
  | already_included
  | unknown_source
  | not_in_source
  | no_conflict
  | not_translated
  | unknown_revision
  | facts_changed

pub fn Refusal.to_error(self) -> error.Error { error.conflict(@message(), code: @code()) }

fn Refusal.code(self) -> error.Sentence {
  if self is :empty_translation | :empty_withdrawal { "no_facts" } else { "{self}" }
}

fn Refusal.message(self) -> error.Sentence {
  match self {
    :stale_base => "The base isn't this version's latest revision. Start again from that one."
    :no_text => "This version has no text to fix yet."
    :too_many_facts => "This section has too many standing facts. Replace some of them."
    :empty_translation => "A translation has to name at least one fact."
    :empty_withdrawal => "A withdrawal has to name at least one fact."
    :not_standing => "One of those facts has been replaced, or never existed."
    :already_included => "This version already includes one of those facts."
    :unknown_source => "The section has no such revision."
    :not_in_source => "That revision of the source doesn't include all of those facts."
    :no_conflict => "There's no conflict among those facts."
    :not_translated => "This version lacks one of those facts, or is its original language."
    :unknown_revision => "This version has no such revision."
    :facts_changed =>
      "That text lacks a fact that this version includes, or states one that it has dropped."
  }
}
