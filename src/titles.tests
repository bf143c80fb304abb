import ./names { Conventions, Reader }

fn title(path: Str) -> List<Text> {
  name = Reader(path, Conventions { tax_year: 2026 }).name()
  Spellings.of([name.labels[..]]).title_of(name.labels)
}

test "copies of a paper have the same title" {
  path = each(
    "W2 Acme.pdf",
    "W-2c from Acme 2026 (2).jpg",
    "corrected/w2_acme.PDF",
    "w2AcmeCorrected2.pdf",
    "w2 acme amended 2027-02-10.pdf",
  )
  expect title(path) == ["2", "acme", "w"]
  expect title("w2 2.pdf") == ["2", "2", "w"]
  expect title("march/1040-V.pdf") == ["1040", "march", "v"]
}
