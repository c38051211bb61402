expect Set.of(Folio.all.map(letter_parts)).size == 26
