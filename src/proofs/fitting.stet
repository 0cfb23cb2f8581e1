// Why a sentence that didn't fit when it was tried can't fit once more have been kept.
part of fitting

spec fn picks_no_more(sentences: [Spoken], fewer: [Size], more: [Size]) -> Bool {
  every each in sentences {
    if fewer.has(each.position) { more.has(each.position) }
  }
}

proof fn longer_half_ends_later(
  holds: Holds,
  sentences: [Spoken],
  fewer: [Size],
  more: [Size],
  language: Language,
  early: Int,
  late: Int,
) {
  require early <= late, picks_no_more(sentences, fewer, more)
  claim half_ends(holds, picked(sentences, fewer), language, early)
    <= half_ends(holds, picked(sentences, more), language, late)
  decreases sentences.size

  if sentences.size > 0 {
    longer_half_ends_later(
      holds,
      sentences[..sentences.size - 1],
      fewer,
      more,
      language,
      early,
      late,
    )
  }
}

proof fn more_ends_later(
  holds: Holds,
  sentences: [Spoken],
  fewer: [Size],
  more: [Size],
  start: Int,
) {
  require picks_no_more(sentences, fewer, more)
  claim both_end(holds, picked(sentences, fewer), start)
    <= both_end(holds, picked(sentences, more), start)

  longer_half_ends_later(holds, sentences, fewer, more, :ja, start, start)
  early = half_ends(holds, picked(sentences, fewer), :ja, start)
  late = half_ends(holds, picked(sentences, more), :ja, start)
  longer_half_ends_later(holds, sentences, fewer, more, :en, early, late)
}
