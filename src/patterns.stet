// The staff's sentence patterns. Each is a pair, in Japanese and English, with the same slots.
import csv
import unicode
import ./language { Bilingual }
import ./sheet { Mistake, Origin }

// What a pattern is about. It's spoken once for each such fact about a departure, apart from the
// last three, which warn of a train that's coming in.
// The columns say which slots a topic has. `has_other_stop` is for the other train's platform and
// time, which `passed` lacks because that train runs through without stopping.
pub table Topic   | has_stations: Bool | has_at: Bool | has_other_train: Bool | has_other_stop: Bool {
  departure       | false              | false        | false                 | false
  every_station   | false              | false        | false                 | false
  skips           | true               | false        | false                 | false
  first           | true               | false        | false                 | false
  first_as_far_as | false              | true         | false                 | false
  passed          | false              | true         | true                  | false
  overtaken       | false              | true         | true                  | true
  connection      | true               | true         | true                  | true
  wait_for        | true               | false        | true                  | true
  approaching     | false              | false        | false                 | false
  terminating     | false              | false        | false                 | false
  passing         | false              | false        | false                 | false
}

pub fn Topic.is_warning(self) -> Bool { self is :approaching | :terminating | :passing }

pub type Slot =
  | here
  | platform
  | time
  | kind
  | destination
  | stops
  | stations
  | at
  | other_platform
  | other_time
  | other_kind
  | other_destination

// The slot's name in a pattern. The sheets say "type", which is a keyword, so the code says "kind".
fn Slot.label(self) -> Text { @name.replace("kind", "type") }

pub fn Topic.offers(self, slot: Slot) -> Bool {
  match slot {
    :here | :platform | :kind | :destination => true
    :time | :stops => self is not :terminating | :passing
    :stations => @has_stations
    :at => @has_at
    :other_kind | :other_destination => @has_other_train
    :other_platform | :other_time => @has_other_stop
  }
}

// Returns the slot that says where a train is first, if that's what the topic is about.
table Topic.first_to(self) -> Slot? {
  :first or :wait_for => :stations
  :first_as_far_as    => :at
  else                => none
}

// A phrase has a recording. A mark is punctuation or space between phrases, which is only written.
pub type Part = phrase(Text) | mark(Text) | slot(Slot)

// Optional sentences are ranked from 1, which is the last to be dropped.
pub type Rank = Int where it >= 1
pub type Priority = required | optional(Rank)

pub type Pattern {
  pub readonly topic: Topic,
  pub readonly priority: Priority,
  pub readonly parts: Bilingual<List<Part>>,
}
  claim every slot: Slot { @parts.ja.has(:slot(slot)) == @parts.en.has(:slot(slot)) }

  // A train may be first to only some of its stops, so calling it first has to say where.
  claim if @topic is :first | :wait_for { @parts.en.has(:slot(:stations)) }
  claim if @topic is :first_as_far_as { @parts.en.has(:slot(:at)) }

fn is_mark(c: Char) -> Bool {
  c.is_space() or c is ',' | '.' | '!' | '?' | ';' | '、' | '。' | '，' | '．' | '！' | '？' | '・'
}

// Brackets, quotes and the like aren't read aloud. Signs such as & and 〜 may be.
fn is_unspoken(c: Char) -> Bool {
  is_mark(c)
    or c is ':' | '：' | '-' | '–' | '—' | '―' | '…' | '\'' | '"'
    or unicode.category(c) is :open_punctuation | :close_punctuation | :initial_punctuation
      | :final_punctuation | :format
}

// The text between two slots is one phrase, if it has anything to say. The marks around it are left
// out of the phrase, so that one recording serves wherever those words are said.
fn add_text(edit parts: List<Part>, text: Str) {
  (before, rest) = unicode.split_prefix_where(text, c => is_mark(c))
  (phrase, after) = unicode.split_suffix_where(rest, c => is_mark(c))
  if not before.is_empty() { parts.push(:mark(before)) }
  if not phrase.is_empty() {
    parts.push(if phrase.chars.all(c => is_unspoken(c)) { :mark(phrase) } else { :phrase(phrase) })
  }

  if not after.is_empty() { parts.push(:mark(after)) }
}

fn read_parts(origin: Origin, topic: Topic, pattern: Str) -> List<Part> {
  var parts = List<Part>(), rest: Str = pattern
  loop {
    (text, opened) = rest.cut('{')

    // A Japanese keyboard types wide braces, and the slot would be read out as it's written.
    if text.chars.any(c => c is '}' | '\u{ff5b}' | '\u{ff5d}') {
      fail origin.mistake("write a slot as \{name}")
    }

    add_text(edit parts, text)
    (label, some(after)) =
      (opened else break).cut('}') else fail origin.mistake("write a slot as \{name}")
    slot = Slot.all.first_where(each => each.label() == label and topic.offers(each))
      else fail origin.mistake("the topic {topic.name} has no slot \{{label}}")
    parts.push(:slot(slot))
    rest = after
  }

  if parts.all(part => part is :mark(_)) {
    fail origin.mistake("a pattern is needed in both ja and en")
  }

  parts
}

fn read_priority(text: Str) -> Priority? {
  if text == "required" { :required } else { :optional(try Rank.of(try text.to_int())) }
}

data PatternRow { topic: Topic, priority: Text, ja: Text, en: Text }
PatternRow is csv.Csv

fn read_pattern(origin: Origin, row: PatternRow) -> Pattern {
  priority = read_priority(row.priority)
    else fail origin.mistake("the priority has to be 'required' or a number from 1")
  if row.topic.is_warning() and priority is :optional(_) {
    fail origin.mistake("a warning is played whole, so its priority has to be 'required'")
  }

  ja = read_parts(origin, row.topic, row.ja)
  en = read_parts(origin, row.topic, row.en)
  if Slot.all.first_where(slot => ja.has(:slot(slot)) != en.has(:slot(slot))) is some(slot) {
    fail origin.mistake("\{{slot.label()}} has to be in both languages or in neither")
  }

  if row.topic.first_to() is some(slot) and not en.has(:slot(slot)) {
    fail origin.mistake(
      "a {row.topic.name} pattern needs \{{slot.label()}}, to say where the train is first"
    )
  }

  Pattern { topic: row.topic, priority, parts: Bilingual { ja, en } }
}

pub spec fn has_required_departure(patterns: [Pattern]) -> Bool {
  any pattern in patterns {
    pattern.topic is :departure and pattern.priority is :required
  }
}

pub fn read_patterns(text: Str) -> List<Pattern> {
  claim if succeeds { has_required_departure(result) }

  patterns =
    sheet.rows<PatternRow>("patterns.csv", text).map(((origin, row)) => read_pattern(origin, row))

  // Otherwise a train could go unannounced, and that would count as dropping optional sentences.
  if not patterns.any(pattern => pattern.topic is :departure and pattern.priority is :required) {
    fail Mistake {
      file: "patterns.csv",
      line: none,
      message: "one departure pattern has to be required",
    }
  }

  patterns
}
