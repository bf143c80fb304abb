fn texts(name: Str) -> Text { words_of(name).map(word => word.text).join(" ") }

fn date_parts(name: Str, is_statement: Bool = false) -> Text {
  words_of(name, is_statement)
    .filter(word => word.is_part_of_date())
    .map(word => word.text)
    .join(" ")
}

test "words end at punctuation, at digits and at capitals" {
  expect texts("ChaseMarch2026_final (IRA).PDF") == "chase march 2026 final ira pdf"
  expect texts("CRÉDIT–Agricole") == "crédit agricole"
  expect texts(each("", " -_.")) == ""
}

test "a word knows what came before it" {
  expect words_of("a1 b - c_d (e").map(word => word.joint)
    == [Joint.other, :nothing, :space, :dash, :space, :other]
}

test "forms and account numbers aren't parts of dates" {
  expect date_parts("W-2 K1 1099-INT 401k 4417 204817 99999999999999999999999 marching") == ""
}

test "dates are found however they're spelled" {
  expect date_parts("Sept 3rd, 2026") == "sep 3 2026"
  expect date_parts("chase15mar2026") == "15 mar 2026"
  expect date_parts("Ann's 3-10-2026") == "3 10 2026"
  expect date_parts("20260331 202604 05312026") == "2026 03 31 2026 04 05 31 2026"
  expect words_of(each("Q3", "qtr 3", "Quarter-3")).map(word => word.kind) == [Kind.quarter(7)]
  expect texts("Q5") == "q 5"
}

test "any name can be split" (name: Text) {
  expect words_of(name).all(word => not word.text.is_empty())
}

test "a form keeps its digit, unless in a statement that's as close to the rest of a day" {
  expect date_parts(each("K-1 03-2026", "W2-03-2026", "1065K1_03_2026"), each(true, false))
    == "03 2026"
  expect date_parts(each("W 2 2026", "w-2-2026", "K-3 2026")) == "2026"
  expect date_parts(each("ann-k-1-10-2026", "AnnK - 1-10-2026"), is_statement: true) == "1 10 2026"
  expect date_parts("Ann K - 5 Sept 2026") == "5 sep 2026"
}
