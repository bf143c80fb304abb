import ./helpers { client, uploads_of }

// Returns the files that the first one corrects.
fn corrected_by_first(paths: List<Text>) -> List<Text> {
  uploads = uploads_of(client(["*w*2*", "*1099*", "*gift*"], ["*chase*"]), paths)
  uploads.filter(upload => uploads[0].corrects(upload)).map(upload => upload.file.path)
}

test "a correction replaces its original, however it's worded" {
  correction = each(
    "W-2c Acme.pdf",
    "acme_w2_2026_v2.jpg",
    "corrected/w2 acme.pdf",
    "w2 acme corrected box 12.pdf",
    "w2 acme corrected 2027-02-10.pdf",
    "w2 acme corrected 2026-12-20.pdf",
    "w2acmecorrected.pdf",
    "w2 corrected.pdf",
    "empty/w2 acme corrected.pdf",
  )
  expect corrected_by_first([correction, "w2 acme.pdf"]) == ["w2 acme.pdf"]
  later = each("w2 corrected on 2027-02-10", "w2 corrected Feb 2027")
  expect corrected_by_first([later, "w2 2026"]) == ["w2 2026"]
  expect corrected_by_first(["paypal 1099 corrected", "PayPal 1099"]) == ["PayPal 1099"]
  expect corrected_by_first(["Joann Jo 1099 corrected", "Joann Jo Ann 1099"])
    == ["Joann Jo Ann 1099"]
  expect corrected_by_first(["w2 corrected 2", "w2 corrected", "w2", "w2 corrected 3"])
    == ["w2 corrected", "w2"]
}

test "a correction leaves other papers alone" {
  expect corrected_by_first(["w2 acme corrected", "w2 globex", "1099 acme", "acme"]) == []
  expect corrected_by_first(["w2 corrected", "w2", "w2 spouse"]) == ["w2"]
  expect corrected_by_first(["w2 2025 corrected", "w2 2026"]) == []
  expect corrected_by_first(["gift 2026-03-01 corrected", "gift 2026-07-01"]) == []
}

test "a correction that could be of either of two papers replaces both" {
  expect corrected_by_first(["w2 corrected", "w2 acme", "w2 globex"]) == ["w2 acme", "w2 globex"]
}

test "a corrected statement replaces the one with the same dates" {
  correction = each("chase March 2026 revised", "chase checking 2026-03 corrected 2026-04-10")
  expect corrected_by_first([correction, "chase 2026-03", "chase 2026-04", "chase Q1 2026"])
    == ["chase 2026-03"]
  expect corrected_by_first(["chase corrected 2027-01-14", "chase 2027-01-14"])
    == ["chase 2027-01-14"]
  expect corrected_by_first(["chase corrected", "chase 2026-03"]) == []
}

test "a second copy repeats the first, unless that's empty" {
  uploads =
    uploads_of(client([]), ["w2.pdf", "W-2 2026 (1).jpg", "w2 2025.pdf", "w2 2.pdf", "empty/w2"])
  expect uploads.map(upload => upload.repeats(uploads[0])) == [false, true, false, false, false]
  expect not uploads[0].repeats(uploads[4])
}
