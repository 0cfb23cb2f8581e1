// Why the two languages of a sentence name the same stations.
part of sentences

proof fn pieces_are_named(pieces: [Piece], station: StationId) {
  claim names(words_in(pieces), station)
    == any piece in pieces { stations_in(piece.words).has(station) }

  prove every piece in pieces {
    names(piece.words, station) == stations_in(piece.words).has(station)
  }
}

proof fn fillings_agree(
  timetable: Timetable,
  pattern: Pattern,
  fact: Fact,
  pieces: Bilingual<List<Piece>>,
) {
  require says_parts(timetable, pieces.ja, fact, pattern.parts.ja, :ja)
  require says_parts(timetable, pieces.en, fact, pattern.parts.en, :en)
  claim names_the_same(pieces)
  claim every station: StationId {
    names(words_in(pieces.ja), station) == names(words_in(pieces.en), station)
  } by {
    pieces_are_named(pieces.ja, station)
    pieces_are_named(pieces.en, station)
  }
}
