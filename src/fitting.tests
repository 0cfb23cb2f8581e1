import ./holds { Hold }
import ./sentences { Word }

// Takes each sentence's priority and its seconds in both languages together, pauses included.
fn chosen(script: [(Priority, Int)], room: Int, held: [Hold] = []) -> List<Size>? {
  sentences = List.filled_by(script.size, position => {
    (priority, seconds) = script[position]
    clips: List<Clip> = [
      Clip { word: Word { text: "x", role: :phrase }, length: seconds * 500 - pause },
    ]
    Spoken { position, priority, clips: Bilingual { ja: clips, en: clips } }
  })

  (try choose(sentences, Holds(held), 0, room)).map(each => each.position)
}

test "the least important sentences go first, and the rest keep their order" {
  script: List<(Priority, Int)> = [
    (:optional(2), 10),
    (:required, 10),
    (:optional(1), 10),
    (:optional(2), 10),
  ]
  expect chosen(script, 40_000) == [0, 1, 2, 3]
  expect chosen(script, 39_999) == [0, 1, 2]
  expect chosen(script, 29_999) == [1, 2]
  expect chosen(script, 10_000) == [1]
  expect chosen(script, 9_999) is none
}

test "a short sentence may use time that a long one can't" {
  expect chosen([(:required, 10), (:optional(1), 30), (:optional(2), 5)], 20_000) == [0, 2]
}

test "the waits count, even those that a sentence causes for the others" {
  script: List<(Priority, Int)> = [(:optional(1), 2), (:required, 10)]
  held: List<Hold> = [Hold { from: 5_000, until: 9_000 }]
  expect chosen(script, 20_000, held) == [0, 1]
  expect chosen(script, 19_999, held) == [1]
  expect chosen(script, 14_000, held) == [1]
  expect chosen(script, 13_999, held) is none
}
