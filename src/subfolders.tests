// Checks that folders tell papers apart, except where they only say when their files were sent.
import server/scenarios { CommandResult }
import ./command {
  list_with, one_account, printed_for, run_for, thanks, two_w2s, warning_across_folders,
}
import ./drawn { ClearSpelling, DayOfYear, Mark, day_in }
import ./helpers { asking_for, client, counted_paths }

// Folders that are named for the day sent.

test "a correction replaces an original that was sent on another day" with scenarios {
  paths: List<Text> = ["2027-01-20/W2 Acme.pdf", "2027-02-10/W2 Acme corrected.pdf"]
  expect printed_for(two_w2s, paths) == asking_for("""
    - Second W-2
        ("2027-01-20/W2 Acme.pdf" is replaced by "2027-02-10/W2 Acme corrected.pdf".)
        ("2027-02-10/W2 Acme corrected.pdf" counts as First W-2.)
    """)
}

test "a name in two days' folders is one paper, unless the days are in the tax year"
    with scenarios {
  items = `
    "documents": [
      {"name": "First W-2", "patterns": ["*w2*"]}, {"name": "Second W-2", "patterns": ["*w2*"]},
      {"name": "Spring gift", "patterns": ["*receipt*"]},
      {"name": "Fall gift", "patterns": ["*receipt*"]}]
    `
  paths: List<Text> = [
    "sent 2027-01-20/W2 Acme.pdf",
    "sent 2027-02-10/W2 Acme.pdf",
    "2026-03-01/receipt.pdf",
    "2026-09-01/receipt.pdf",
  ]
  expect printed_for(items, paths) == asking_for("""
    - Second W-2
        ("sent 2027-01-20/W2 Acme.pdf" seems to be a copy of "sent 2027-02-10/W2 Acme.pdf".)
        ("sent 2027-02-10/W2 Acme.pdf" counts as First W-2.)
    """)
}

test "an explanation names the copy that was sent last, though a pattern wants another day's"
    with scenarios {
  items = `"documents": [{"name": "W-2", "patterns": ["2027-01-20/*"]}]`
  paths: List<Text> = ["W2", "2027-01-20/W2c", "2027-02-10/W2c", "2027-03-01/W2c"]
  expect printed_for(items, paths, "--explain") == """
    "2027-01-20/W2c" seems to be a copy of "2027-03-01/W2c".
    "2027-02-10/W2c" seems to be a copy of "2027-03-01/W2c".
    "2027-03-01/W2c" counts as W-2.
    "W2" is replaced by "2027-03-01/W2c".

    """
}

type Owner = ann | bob

// Where a path gives the day that its file was sent.
type Layout = above_owner | below_owner | after_owner | after_year | below_another_day

data Delivery {
  owner: Owner,
  mark: Mark,
  sent: DayOfYear?,
  layout: Layout,
  spelling: ClearSpelling,
  is_empty: Bool,
}

type Deliveries = List<Delivery> where it.size <= 8

fn Delivery.folder(self) -> Text {
  sent = @sent else return @owner.name
  day = @spelling.text_of(day_in(2027, sent))
  match @layout {
    :above_owner => "{day}/{@owner.name}"
    :below_owner => "{@owner.name}/{day}"
    :after_owner => "{@owner.name} {day}"
    :after_year => "2026 {day}/{@owner.name}"
    :below_another_day => "2027-07-01/{@owner.name}/{day}"
  }
}

fn Delivery.path(self) -> Text {
  name = "{@folder()}/W2{@mark.text}"
  if @is_empty { "empty/{name}.jpg" } else { "{name}.pdf" }
}

test "a paper counts once, in the last whole copy of its latest revision, whenever each was sent" (
  deliveries: Deliveries,
) {
  paths =
    counted_paths(client(["*w2*", "*w2*", "*w2*"]), deliveries.map(delivery => delivery.path()))
  for owner in Owner.all {
    own = deliveries.filter(delivery => delivery.owner == owner)
    latest = own.map(delivery => Int(delivery.mark)).max()
    whole = own.filter(delivery => Int(delivery.mark) == latest and not delivery.is_empty)
    last_day = whole.filter_map(delivery => delivery.sent).max()
    wanted = whole.filter(delivery => delivery.sent == last_day).map(delivery => delivery.path())

    chosen = paths.filter(path => path.contains(owner.name))
    expect chosen.size == min(wanted.size, 1) and chosen.all(path => wanted.has(path))
  }
}

// The warning of a correction in another folder.

test "a correction in another folder replaces nothing, but the accountant is warned"
    with scenarios {
  expect run_for(list_with(two_w2s), ["ann/W2.pdf", "bob/W2 corrected.pdf"]) == CommandResult {
    stdout: thanks,
    stderr: warning_across_folders("bob/W2 corrected.pdf", "ann/W2.pdf"),
  }
}

test "a correction is warned of whatever marks and years the folders have" with scenarios {
  (original, correction) = each(
    ("first/W2", "corrected ones/W2"),
    ("a/W2 rev 0", each("b/W2 rev 1", "b/W2")),
    ("Dept of Corrections/W2", "new/W2 v2"),
    ("2026/W2", "2025/W2 corrected"),
    ("old/chase 2026-03", "empty/new/chase March 2026 revised"),
  )
  list = list_with(two_w2s + ", " + one_account("Chase", `"closes": "monthly"`))
  warning = warning_across_folders(correction.trim_prefix("empty/"), original)
  expect run_for(list, [original, correction]).stderr.contains(warning)
}

test "a correction's namesake in either folder spares the other papers a warning" with scenarios {
  list = list_with(two_w2s)
  expect run_for(list, ["ann/W2 Acme", "bob/W2", "bob/W2 corrected"]).stderr == ""
  expect run_for(list, ["ann/W2 Acme", "empty/ann/W2", "bob/W2 corrected"]).stderr == ""
}

table Wording | text: Str {
  plain       | "W2"
  with_year   | "2026 W2"
  acme        | "W2 Acme"
  globex      | "W2 Globex"
  second      | "W2 v2"
  corrected   | "W2 corrected"
  acme_again  | "2027-02-10 Acme W2c"
  last_years  | "W2 2025 corrected"
}

test "a file that counts is warned of just if it would be replaced in one folder" (
  first: Wording,
  second: Wording,
) with scenarios {
  together = printed_for(two_w2s, ["{first.text}.pdf", "{second.text}.jpg"], "--explain")
  is_replaced = together.contains(".pdf\" is replaced")

  (one, other) = each(("ann", "bob"), ("mail 2027-01-20", "portal/2027-02-10"))
  paths: List<Text> = ["{one}/{first.text}.pdf", "{other}/{second.text}.jpg"]
  apart = run_for(list_with(two_w2s), paths, "--explain")
  counts = apart.stdout.contains(".pdf\" counts")
  expect apart.stderr.contains(warning_across_folders(paths[1], paths[0]))
    == (counts and is_replaced)
}
