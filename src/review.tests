import ./drawn { Piece }
import ./helpers { client, period, uploads_of }
import ./words { words_of }

fn review_of(client: Client, paths: List<Text>) -> Review {
  review(client, 2026, uploads_of(client, paths))
}

fn Review.holder_paths(self) -> List<Text> {
  @holders.map(holder => if holder is some(file) { @uploads[file].file.path } else { "-" })
}

fn Review.outcome_of(self, path: Str) -> Outcome {
  @outcomes[@uploads.find_where(upload => upload.file.path == path) else panic("it was uploaded")]
}

fn Review.used_count(self) -> Int { @outcomes.count(outcome => outcome is not :unused(_)) }

fn closing_monthly(documents: List<Text> = []) -> Client {
  var ann = client(documents, ["chase*"])
  ann.accounts[0].closes = :monthly
  ann
}

fn name_from(pieces: [Piece]) -> Text { "acme " + pieces.map(piece => piece.text).join("") }

// Sharing files out.

test "an ambiguous file goes where it fills the most" {
  expect review_of(client(["*1099*", "*acme*"]), ["1099 acme", "1099 bank"]).holder_paths()
    == ["1099 bank", "1099 acme"]
}

test "a document doesn't take a statement if another file will do" {
  found =
    review_of(client(["*chase*"], ["*chase*"]), ["chase Jan-Dec 2026 corrected", "chase 1099"])
  expect found.holder_paths() == ["chase 1099"] and found.gaps == [[]]
}

test "a day in a name doesn't make it a statement, if the account has no closing dates" {
  found =
    review_of(client(["*chase*"], ["*chase*"]), ["chase Jan-Dec 2026", "chase 1099 2026-12-31"])
  expect found.holder_paths() == ["chase 1099 2026-12-31"] and found.gaps == [[]]
  expect review_of(client(["*chase*"], ["*chase*"]), ["chase 2026-03-31", "chase 1099"])
      .holder_paths()
    == ["chase 1099"]
}

table Dates | text: Str {
  nothing   | ""
  year      | "2026"
  day       | "2026-12-31"
  month     | "2026-03"
  range     | "Jan-Dec 2026"
  unclear   | "2026-03-45"
}

test "a document only takes a statement if the client has sent nothing else that fits" (
  files: List<(Dates, Bool)>,
  has_closing_dates: Bool,
) {
  var ann = client(["chase*", "chase*"], ["chase*"])
  if has_closing_dates { ann.accounts[0].closes = :monthly }

  var paths = List<Text>(), others = List<Text>()
  for at, (dates, is_corrected) in files {
    path = "chase no{100 + at} {dates.text}{if is_corrected { " corrected" } else { "" }}"
    paths.push(path)
    is_statement = dates is :month | :range or (dates is :day and has_closing_dates)
    if not is_statement { others.push(path) }
  }

  expect review_of(ann, paths).holder_paths().count(path => others.has(path)) == min(others.size, 2)
}

test "an unused file has its reason" {
  found = review_of(client(["*w2*"], ["*chase*"]), [
    "w2 a", "w2 b", "w2 2025", "cat", "empty/chase", "chase 2026-03-45", "chase 2025",
    "chase 2025-12",
  ])
  expect found.outcome_of("w2 b") == :unused(:spare)
  expect found.outcome_of("cat") == :unused(:unmatched)
  expect found.outcome_of("chase") == :unused(:defective(:empty))
  expect found.outcome_of("chase 2026-03-45") == :unused(:undated)
  expect found.outcome_of(each("w2 2025", "chase 2025", "chase 2025-12")) == :unused(:other_year)
}

// Copies.

test "one file doesn't fill two items, and neither do two copies of it" {
  expect review_of(client(["*w2*", "*acme*"]), ["w2 acme.pdf", "w2 acme (1).pdf"]).holder_paths()
    == ["w2 acme.pdf", "-"]
  both = review_of(client(["*chase*"], ["*chase*"]), ["chase Jan-Dec 2026"])
  expect both.holders == [0] and both.gaps == [[period("2026-01-01", "2026-12-31")]]
}

test "two corrections are one paper if neither is known to be later" {
  found = review_of(client(["*w2*", "*w2*"]), ["w2 corrected Feb 2027", "w2 corrected 2027-02-01"])
  expect found.holder_paths() == ["w2 corrected Feb 2027", "-"]
}

test "a file isn't dropped as a copy of one that's superseded" {
  expect review_of(client(["*w2*"]), ["w2", "w2 2026", "w2 2025 corrected"]).holder_paths()
    == ["w2 2026"]
}

test "one paper doesn't fill two items as a numbered copy, or as another type of file" {
  again = each("W2 copy 2.pdf", "Copy 2 of W2.pdf", "W2.webp", "W2.HEIF")
  expect review_of(client(["*w2*", "*w2*"]), ["W2.pdf", again]).holder_paths() == ["W2.pdf", "-"]
}

test "whatever a file's name, a second download of it counts for nothing more" (
  pieces: List<Piece>,
) {
  ann = client(each([], ["*", "*"]), ["*", "*"])
  name = name_from(pieces)
  again = name + each(" (1).pdf", "(12).pdf", " copy.PDF", ".jpg")
  expect review_of(ann, ["{name}.pdf", again]).used_count()
    == review_of(ann, ["{name}.pdf"]).used_count()
}

type Letter = u8 where 'a' <= it <= 'z'
type FileType = List<Letter> where 2 <= it.size <= 5
type CopyNumber = Int where 1 <= it <= 99

test "a copy counts for nothing more, whatever its number and its type of file" (
  letters: FileType,
  number: CopyNumber,
) {
  // A name with no type may end in its month, as in "chase 2026.march".
  ending = letters.map(letter => "{Char(letter)}").join("")
  if words_of(ending).any(word => word.kind is :month) { return }

  name = each("w2", "w2 2026", "chase 2026-03", "chase 3-31-2026")
  again = each(name, "{name} copy {number}", "Copy {number} of {name}", "{name} - Copy ({number})")
  paths: List<Text> = ["{name}.pdf", "{again}.{each(ending, ending.upper_ascii())}"]
  if paths[0] != paths[1] {
    expect review_of(client(["*", "*"]), paths).used_count() == 1
  }
}

// Words that only some names split.

test "names are one paper's, though capitals or punctuation split a word in just one" {
  (joined, split) = each(
    ("paypal", "PayPal"),
    ("TMOBILE", "T-Mobile"),
    ("mcdonaldsinc", "McDonaldsInc"),
    ("bankofamerica", "BankOfAmerica"),
  )
  ann = client(["*1099*", "*1099*"])
  copies: List<Text> = ["{joined} 1099", "1099 {split} (1)"]
  expect review_of(ann, copies).holder_paths() == [copies[0], "-"]

  correction = "{each(joined, split)} 1099 corrected"
  expect review_of(ann, copies + [correction]).holder_paths() == [correction, "-"]
}

test "a word that's split in several ways is one word, but two numbers aren't one" {
  ann = client(["*1099*", "*1099*", "*1099*"])
  paths: List<Text> = ["paypalinc 1099", "paypal inc 1099", "1099 inc PayPal (1)"]
  expect review_of(ann, each(paths, paths.reversed())).holder_paths() == [paths[0], "-", "-"]
  expect not review_of(ann, ["1099 345678", "1099 345 678", "1099 3456"]).holders.has(none)
}

type Syllable = bank | of | america | the | my | pay | pal | final
type Payer = List<Syllable> where 1 <= it.size <= 5

test "a payer's name is the same with or without its capitals and spaces" (payer: Payer) {
  words = payer.map(each => each.name[..1].upper_ascii() + each.name[1..])
  split = words.join(each("", " ", "-"))
  (first, second) =
    each((split, words.join("").lower_ascii()), (words.join("").upper_ascii(), split))
  ann = client(["*1099*", "*1099*"])
  expect review_of(ann, ["1099 {first}", "1099 {second} (1)"]).used_count() == 1

  correction = "1099 {second} {each("corrected", "savings corrected")}"
  expect review_of(ann, ["1099 {first}", correction]).holder_paths() == [correction, "-"]
}

// Corrections.

test "a superseded file isn't used, even to fill another item" {
  found = review_of(client(["*w2*", "*w2*"]), ["w2", "w2 corrected", "w2 corrected 2"])
  expect found.holder_paths() == ["w2 corrected 2", "-"]
  expect review_of(client(["*w2*"]), ["w2", "empty/w2 corrected"]).holder_paths() == ["-"]
}

test "a corrected copy is preferred even if its name is unrelated" {
  expect review_of(client(["*w2*"]), ["w2 acme", "w2 job corrected"]).holder_paths()
    == ["w2 job corrected"]
  found =
    review_of(client([], ["*chase*"]), ["chase checking 2026-03", "chase chk 2026-03 revised"])
  expect found.outcome_of("chase checking 2026-03") == :unused(:spare)
}

test "a form with a month after it is replaced by its correction, however it's punctuated" {
  form = each("W", "K")
  digit = if form == "W" { "2" } else { "1" }
  between = each(" ", "_", "-")
  original = ["{form}{each("", " ", "_", "-")}{digit}", each("Dec", "12"), "2026"].join(between)
  correction = "{form}{digit} corrected Dec 2026"
  expect review_of(client(["*", "*"]), [original, correction]).holder_paths() == [correction, "-"]
}

test "a document with two dates is replaced, even if it matches an account too" {
  name = "2027-02-10 chase 1099 Dec 2026"
  found = review_of(client(["*1099*", "*1099*"], ["*chase*"]), [name, "{name} corrected"])
  expect found.holder_paths() == ["{name} corrected", "-"]
}

test "in a year's folder, an original with a later day is replaced by its correction" {
  found = review_of(client(["*", "*"]), ["2026/w2 2027-03-03", "2026/w2 2027-03-03 corrected"])
  expect found.holder_paths() == ["2026/w2 2027-03-03 corrected", "-"]
  expect found.outcome_of("2026/w2 2027-03-03") == :unused(:superseded(0))
}

test "a correction replaces an original whose own name or folder has a mark" {
  (original, correction) = each(
    ("W2 Dept of Corrections.pdf", "W2 Dept of Corrections corrected.pdf"),
    ("amended return W2.pdf", "amended return W2 corrected.pdf"),
    ("updated/W2.pdf", "updated/W2 corrected.pdf"),
    ("v3/W2.pdf", "v3/W2 v2.pdf"),
    ("updated 2027-03-05/W2.pdf", "updated 2027-03-05/W2 corrected 2027-02-10.pdf"),
  )
  expect review_of(client(["*w2*", "*w2*"]), [original, correction]).holder_paths()
    == [correction, "-"]
}

test "a version of two digits replaces an earlier one, though a year comes next" {
  (earlier, later) = each(("w2 v9 2026", "w2 v10 2026"), ("w2_v01_2026", "w2_v02_2026"))
  expect review_of(client(["*w2*", "*w2*"]), [earlier, later]).holder_paths() == [later, "-"]

  found = review_of(client([], ["chase*"]), ["chase 2026-03", "chase v02 2026-03"])
  expect found.outcome_of("chase v02 2026-03") is :covers(_)
}

test "a second correction replaces the first, though just one has the paper's day after its mark" {
  paths: List<Text> = [
    "2026 gift 2026-03-01",
    "2026 gift corrected 2026-03-01",
    "2026 gift 2026-03-01 corrected 2",
  ]
  expect review_of(client(["*gift*", "*gift*"]), paths).holder_paths() == [paths[2], "-"]
}

test "whatever a file's name, it's replaced by the same name with a mark" (pieces: List<Piece>) {
  name = name_from(pieces)
  correction = each("{name} corrected.pdf", "Amended {name}.pdf", "{name} (revised).pdf")
  found = review_of(client(["*"], each([], ["*"])), ["{name}.pdf", correction])

  // A correction's later day gives no year, so it has its folder's. The original doesn't, if it
  // matches an account or the folder's year is later still.
  years = found.uploads[0].name.years
  is_later_than_folder = name.has('/')
    and found.uploads[1].name.years is [later]
    and later > 2026
    and not years.is_empty()
    and not years.has(later)
    and (not found.uploads[1].accounts.is_empty() or years.any(year => year > later))
  outcome = found.outcome_of("{name}.pdf")
  expect if is_later_than_folder {
    outcome is :unused(:other_year | :undated)
  } else {
    outcome is :unused(:superseded(_))
  }
}

// Years.

test "a document has to be for its own year" {
  var ann = client(["*w2*", "*return*"])
  ann.documents[1].year = 2025
  expect review_of(ann, ["w2 2025", "return 2026", "return 2025"]).holder_paths()
    == ["-", "return 2025"]
}

test "a name with no year is a copy of one with its document's own year, and of no other" {
  var ann = client(["*return*", "*return*"])
  for edit document in ann.documents { document.year = 2025 }
  expect review_of(ann, ["return", "return 2025"]).holder_paths() == ["return", "-"]
  expect review_of(ann, ["scan of my return", "return 2026"]).holder_paths()
    == ["scan of my return", "-"]
}

test "a name with no year is this year's, if it matches documents of two years" {
  var ann = client(["*return*", "*return*"])
  ann.documents[0].year = 2025
  expect review_of(ann, ["return", "return 2025"]).holder_paths() == ["return 2025", "return"]
  expect review_of(ann, ["return", "return 2026"]).holder_paths() == ["return", "-"]
}

test "last year's paper doesn't count, though a date runs into its year" {
  path = each("W2_2025_20260131.pdf", "2026-01-31 2025 W2.pdf", "2024-25/W2.pdf", "2025-12/W2.pdf")
  expect review_of(client(["*w2*"]), [path]).outcome_of(path) == :unused(:other_year)
}

test "a file takes its folder's year for a document, and keeps its own dates for an account" {
  found = review_of(closing_monthly(["*1099*"]), ["2025/chase 1099 2026-01-31.pdf"])
  expect found.outcomes is [:covers(offer)] and offer.period == period("2026-01-01", "2026-01-31")
}

test "a form in its year's folder is replaced by its correction, though it matches an account" {
  (original, correction) = each(
    ("2025/chase 1099 2026-01-31", "2025/1099 2026-01-31 corrected"),
    ("2025/chase 1099", "2025/chase 1099 2026-02-15 corrected"),
    ("2026/chase 1099 2027-01-31", "2026/chase 1099 2027-01-31 corrected"),
    ("2026/chase 1099 2027-01-31", "2026/chase 1099 2027-02-15 corrected"),
    ("2026/chase 1099 2027-01-31", "2026/1099 corrected"),
  )
  found = review_of(closing_monthly(["*1099*", "*1099*"]), [original, correction])
  expect found.outcome_of(original) is :unused(:superseded(_))
}

test "such a file's correction is of its folder's year, unless it's the account's" {
  ann = closing_monthly(["*1099*"])
  path = "2025/chase 1099 2026-01-31"
  expect review_of(ann, [path, "1099 2026-01-31 corrected"]).outcome_of(path) is :covers(_)
  expect review_of(ann, [path, "chase 2026-01-31 corrected"]).outcome_of(path)
    is :unused(:superseded(_))
  expect review_of(ann, [path, "2026/chase 1099 2026-01-31"]).used_count() == 1
}

test "a form's correction leaves a statement in the same folder alone" {
  paths: List<Text> = ["2026/chase 2027-01-14", "2026/chase 1099 corrected"]
  expect review_of(closing_monthly(["chase*"]), paths).used_count() == 2
}

// Closing dates.

test "a statement doesn't reach back to a month, a range, or a paper that fills a document" {
  ann = closing_monthly(["*letter*"])
  earlier: List<Text> = each(
    ["chase 2026-01"],
    ["chase 2026-01-01 to 2026-01-31"],
    ["chase letter 2026-01-31"],
    ["chase letter 2026-01-31", "chase letter 2026-01-31 (1)"],
  )
  expect review_of(ann, earlier + ["chase 2026-03-02"]).outcome_of("chase 2026-03-02")
      is :covers(offer)
    and offer.period == period("2026-02-03", "2026-03-02")
}

test "a statement that only reaches back into the year is spare if those days are covered" {
  found = review_of(closing_monthly(), ["chase 2026-12", "chase 2026-12-30", "chase 2027-01-31"])
  expect found.outcome_of("chase 2027-01-31") == :unused(:spare)
}

// Limits.

test "the limits that README.md gives are as it says" {
  two = client(["*w2*", "*w2*"])
  expect review_of(two, ["W2.pdf", each("W2 2.pdf", "W2 (100).pdf")]).used_count() == 2
  expect review_of(two, ["W2 J Smith", "W2 C Smith"]).holder_paths() == ["W2 C Smith", "-"]

  (earlier, later) = each(("W2 2026", "W2 rev 02 2026"), ("W2 corrected", "W2 corrected 2-2026"))
  expect review_of(two, [earlier, later]).outcome_of(earlier) is :fills(_)

  expect review_of(client([], ["chase*"]), ["chase 2026-03-311.pdf"]).outcomes is [:covers(offer)]
    and offer.period == period("2026-03-01", "2026-03-31")
}

test "README.md's limits on versions are as it says" {
  cards = review_of(client([], ["card*"]), ["card V 123 2026-01.pdf", "card V 456 2026-01.pdf"])
  expect cards.outcome_of("card V 123 2026-01.pdf") is :unused(:superseded(_))

  expect review_of(closing_monthly(), ["chase v2 2027-01-14.pdf"]).outcomes == [:unused(:undated)]
  expect review_of(closing_monthly(), ["chase 2027-01-14 v2.pdf"]).outcomes is [:covers(_)]

  paths: List<Text> = ["W2 rev 15 Feb 2027.pdf", "W2 rev 3 Mar 2027.pdf"]
  expect review_of(client(["*w2*"]), paths).outcome_of(paths[1]) is :unused(:superseded(_))
}
