// Tells whether two names may be one paper's, whichever is the later revision.
import ./checklist { Matches }
import ./names { Name }
import ./words { Year }

// What's compared of a file. Its words are in `title`, so `name` only gives its dates and years.
// One is made for every pair of files, which is why it only borrows.
pub data Paper { title: [Text], name: read Name, matches: read Matches, has_namesake: Bool = false }

pub type Tie = namesake | reworded

// A correction that has a namesake has found its original, so it isn't taken for a reworded one.
pub inline fn Paper.tie_to(self, other: Paper) -> Tie? {
  if @is_namesake_of(other) { return :namesake }
  if not @has_namesake and @resembles(other) { :reworded } else { none }
}

pub inline fn Paper.is_namesake_of(self, other: Paper) -> Bool {
  @title == other.title
    and @has_date_of(other)
    and (may_share_year(@name.years, other.name.years) or @shares_document(other))
}

// Clients often reword a name when they send a correction. So two files are taken for one paper if
// they match the same item, and one name only adds to the other. A statement's dates have to agree.
fn Paper.resembles(self, other: Paper) -> Bool {
  shares_document = @shares_document(other)
  if not (shares_document or @shares_account(other)) { return false }
  if shares_document and (@adds_date_issued_to(other) or other.adds_date_issued_to(self)) {
    return true
  }

  // A later day that's read as when a correction was made leaves its original's date unclear.
  may_have_same_day =
    shares_document and @name.revision.made_on is not none and other.name.dating is :unclear
  is_date_optional =
    (@matches.accounts.is_empty() and other.matches.accounts.is_empty()) or may_have_same_day
  (@has_date_of(other)
      or (is_date_optional and (@name.date() is none or other.name.date() is none)))
    and (has_all(@title, other.title) or has_all(other.title, @title))
}

fn Paper.shares_document(self, other: Paper) -> Bool {
  @matches.documents.any(item => other.matches.documents.has(item))
    and may_share_year(@name.document_years, other.name.document_years)
}

fn Paper.shares_account(self, other: Paper) -> Bool {
  @matches.accounts.any(item => other.matches.accounts.has(item))
    and may_share_year(@name.years, other.name.years)
}

// As a document, "2025/chase 1099 2026-01-31" has no date but when it was issued.
fn Paper.adds_date_issued_to(self, other: Paper) -> Bool {
  @name.has_date_issued and other.name.date() is none and has_all(@title, other.title)
}

// In "chase corrected 2027-01-14", what was read as the correction's date may be the statement's.
// A document's next correction may then give that day as its own.
fn Paper.has_date_of(self, other: Paper) -> Bool {
  @name.date() == other.name.date()
    or (@name.date() is none and @name.revision.made_on == other.name.date())
    or (other.name.date() is none
      and other.matches.accounts.is_empty()
      and other.name.revision.made_on == @name.date())
}

fn may_share_year(years: [Year], others: [Year]) -> Bool {
  years.is_empty() or others.is_empty() or years.any(year => others.has(year))
}

fn has_all(whole: [Text], part: [Text]) -> Bool {
  part.all(label => part.count(each => each == label) <= whole.count(each => each == label))
}
