// The directory's four languages. Nothing in the service treats one of them as the master.
import json { Json }

pub type Language = de | fr | it | rm
pub Language is Json

pub data PerLanguage<T> { de: T, fr: T, it: T, rm: T }
pub PerLanguage<T: Json> is Json

pub fn per_language<T>(value: fn(Language) -> T) -> PerLanguage<T> {
  PerLanguage { de: value(:de), fr: value(:fr), it: value(:it), rm: value(:rm) }
}

pub fn PerLanguage.at(self, language: Language) -> edit T {
  match language {
    :de => @de
    :fr => @fr
    :it => @it
    :rm => @rm
  }
}
