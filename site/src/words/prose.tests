import ../books/westerveen

fn read_out(entry: Int) -> Text {
  sentence(westerveen.registry().entries[entry]).map(piece => piece.text).join("")
}

test "each kind of entry reads as a sentence" {
  expect read_out(5)
    == "On 17 June 1815 at Westerveen was born Pieter Visser, son of Johannes Visser, aged 31, and Maria de Boer."
  expect read_out(3)
    == "On 24 April 1814 at Westerveen were married Cornelis Visser, aged 27, son of the late Pieter Visser and Anna Bakker; and Anna Smit, aged 23, daughter of Jan Smit and Maria Mulder."
  expect read_out(9)
    == "On 30 January 1821 at Westerveen died Maria de Boer, aged 35, daughter of Cornelis de Boer and the late Grietje Smit; wife of Jan Visser."
  expect read_out(19) == "In July 1849 at Oosterdiep died Pieter Visser, aged 33."
}
