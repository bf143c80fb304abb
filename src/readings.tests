// Checks which items a file matches, and which reading of its name it ends up with.
import ./helpers { client, period, uploads_of }

test "a pattern matches the path or the last name, however its accents are stored" {
  uploads =
    uploads_of(client(["w2*", "jobs/*", "crédit*"]), ["jobs/W2.pdf", "cre\u{301}dit.pdf", "x"])
  expect uploads.map(upload => upload.documents) == [[0, 1], [2], []]
}

test "a correction matches the items that its original does" {
  uploads = uploads_of(client(["w2-acme.pdf"]), [
    "w2-acme.pdf",
    "Corrected Acme W-2.pdf",
    "w2-b corrected.pdf",
  ])
  expect uploads.map(upload => upload.documents) == [[0], [0], []]
}

test "a dated correction is a document's even if only its original matches the pattern" {
  uploads = uploads_of(client(["w2*"]), ["2027-02-10 w2 acme corrected", "w2 acme 2026"])
  expect uploads[0].documents == [0] and uploads[0].corrects(uploads[1])
}

test "a correction's later day stays its own date unless it matches a document" {
  uploads = uploads_of(client(["*1099*", "chase 2026"], ["*chase*"]), [
    "2027-01-14 chase corrected",
    "2027-01-14 cat corrected",
    "2027-01-14 chase 1099 corrected",
    "chase 2026",
  ])
  day = period("2027-01-14", "2027-01-14")
  expect uploads.map(upload => upload.name.date()) == [day, day, none, none]
  expect uploads.map(upload => upload.name.revision.made_on) == [none, none, day, none]
}

test "a correction that only matches an account by its original keeps a statement's date" {
  uploads = uploads_of(client(each([], ["*"]), ["chase*"]), [
    "2025/2026-01-14 chase corrected",
    "2025/chase 2026-01-14",
  ])
  expect uploads[0].name.date() == period("2026-01-14", "2026-01-14")
  expect uploads[0].accounts == [0] and uploads[0].corrects(uploads[1])
}

test "a doubtful version stays in doubt if it only matches an account by its original" {
  path = each("rev 2 March 2026 chase", "v2.1 March 2026 chase")
  upload = uploads_of(client([], ["chase*"]), [path, "chase March 2026"])[0]
  expect upload.accounts == [0] and upload.name.revision.is_doubtful
}
