// The two languages, in the order in which they're spoken.
pub type Language = ja | en

// Something that exists in both languages, such as a station's name.
pub data Bilingual<T> { ja: T, en: T }

pub fn Bilingual.get(self, language: Language) -> edit T {
  match language {
    :ja => @ja
    :en => @en
  }
}
