import ./sentences { Word }

// Takes each sentence's priority and its seconds in both languages together, pauses included.
fn chosen(script: [(Priority, Int)], room: Int) -> List<Size>? {
  sentences = List.filled_by(script.size, position => {
    (priority, seconds) = script[position]
    clips: List<Clip> = [
      Clip { word: Word { text: "x", role: :phrase }, length: seconds * 500 - pause },
    ]
    Spoken { position, priority, clips: Bilingual { ja: clips, en: clips } }
  })

  (try choose(sentences, room)).map(each => each.position)
}

test "the least important sentences go first, and the rest keep their order" {
  script: List<(Priority, Int)> = [
    (:optional(2), 10),
    (:required, 10),
    (:optional(1), 10),
    (:optional(2), 10),
  ]
  expect chosen(script, 40_000) == [0, 1, 2, 3]
  expect chosen(script, 39_999) == [0, 1, 2]
  expect chosen(script, 29_999) == [1, 2]
  expect chosen(script, 10_000) == [1]
  expect chosen(script, 9_999) is none
}

test "a short sentence may use time that a long one can't" {
  expect chosen([(:required, 10), (:optional(1), 30), (:optional(2), 5)], 20_000) == [0, 2]
}
