// What's known of one of a client's files.
import ./checklist { Client, Item, Line }
import ./names { Conventions, Name, read_dated_correction, read_name }
import ./periods { Period }
import ./words { Year, first_version }

pub type Defect = empty | unfinished | not_a_file | rejected(reason: Line) | skipped(pattern: Line)

pub fn Defect.description(self) -> Text {
  match self {
    :empty => "is empty"
    :unfinished => "is a download that didn't finish"
    :not_a_file => "isn't an ordinary file"
    :rejected(reason) => "can't be used: {reason}"
    :skipped(pattern) => "is skipped by \"{pattern}\""
  }
}

// `path` is below the client's folder.
pub data File { path: Text, defect: Defect? = none }

// A browser adds an ending to a download's name until it's finished.
pub fn File.intended_path(self) -> Str {
  if @defect == Defect.unfinished { @path.cut_last('.').0 } else { @path }
}

fn File.folder(self) -> Str { @path[..@path.find_last('/') else 0] }

// What a decision says that a file is.
pub data Ruling {
  item: Item,
  days: Period?,
  taken_from: Text? = none,  // The file that it replaces, if the decision isn't its own.
}

pub data Matches { documents: List<Size>, accounts: List<Size> }

// `documents` and `accounts` are the positions of the client's items that the file matches.
// Corrections and copies go by `name` and `by_name`, so decisions leave those alone.
pub data Upload {
  file: File,
  name: Name,
  title: List<Text>,
  own_title: List<Text>,  // Its title without its folders' words.
  documents: List<Size>,
  accounts: List<Size>,
  assumed_year: Year,          // The year that it's taken to be for, if its name gives none.
  has_namesake: Bool = false,  // An earlier revision goes by the same name.
  by_name: Matches,            // What it would match with no decisions.
  ruling: Ruling? = none,
  resent_for: List<Item> = [],  // The items of the rejected files that it's a fresh copy of.
  copied_days: Period? = none,  // The days given to a replaced file that it's a copy of.
  has_namesake_by_days: Bool = false,
  as_statement: Frozen<Name>? = none,  // Its name, if a decision made it match an account.
}

pub fn Upload.stands_in_for(self, other: Upload) -> Bool {
  @is_namesake_of(other) and not other.outranks(self) and @heeds(other)
}

pub fn Upload.is_skipped(self) -> Bool { @file.defect is some(:skipped(_)) }

// A file that isn't skipped is read as if the skipped ones weren't there.
fn Upload.heeds(self, other: Upload) -> Bool { @is_skipped() or not other.is_skipped() }

pub fn Upload.add_items_of(edit self, other: Upload) {
  for item in other.documents { @documents.push_unique(item) }
  for item in other.accounts { @accounts.push_unique(item) }
  @documents.sort()
  @accounts.sort()
}

fn Upload.date(self) -> Period? { @name.date() }

// Its name, as it's read for the items that it matches.
pub fn Upload.reading(self) -> read Name {
  if @as_statement is some(name) { name.value } else { @name }
}

// It may be a corrected statement, though its name doesn't say of which days.
pub fn Upload.is_unclear_correction(self) -> Bool {
  not @accounts.is_empty()
    and not @reading().revision.is_original()
    and @reading().dating is :unclear
}

pub fn Upload.is_corrected_quarter(self) -> Bool {
  @is_unclear_correction() and @reading().has_quarter
}

// The days that it covers, if a decision says so.
pub fn Upload.days(self) -> Period? { @ruling?.days }

// Days that it took over don't change which files it replaces.
pub fn Upload.given_days(self) -> Period? {
  if @has_taken_over() { none } else { @days() }
}

// A correction for these days replaces it, whatever dates are in its name.
fn Upload.known_days(self) -> Period? { @given_days() else @copied_days }

fn Upload.has_taken_over(self) -> Bool { @ruling is some(ruling) and ruling.taken_from is not none }

// The item that its own decision names, whether or not that rejects it.
pub fn Upload.given_item(self) -> Item? {
  if @has_taken_over() { none } else { @ruling?.item }
}

pub fn Upload.is_assigned(self) -> Bool {
  @ruling is not none and not @has_taken_over() and @file.defect is none
}

// A file that has any goes to its item first. Of a paper's copies, one with the most is kept.
pub fn Upload.precedence(self) -> Int {
  if @is_assigned() { 2 } else if @has_taken_over() { 1 } else { 0 }
}

// A file that matches an account too keeps its own dates for that.
pub fn Upload.document_years(self) -> [Year] {
  if @name.as_document.is_empty() { @name.years } else { @name.as_document }
}

// A correction that arrived empty still shows that the original is out of date.
pub fn Upload.corrects(self, other: Upload) -> Bool {
  // Adding "corrected" to a name is always enough, and an original never displaces a correction.
  claim if @title == other.title
      and @name.dating == other.name.dating
      and @name.years == other.name.years
      and not @is_ruled_apart_from(other) {
    if @name.revision.is_corrected and not other.name.revision.is_corrected { result }
  }

  claim if other.name.revision.is_corrected and not @name.revision.is_corrected { not result }

  // Under one name, the later revision always replaces the earlier. Nothing else ever does, so
  // files can't replace each other in a circle and leave none.
  claim if @goes_by_name_of(other) and @name.revision.is_later_than(other.name.revision) { result }
  claim if result { @name.revision.is_later_than(other.name.revision) }
  claim if @is_ruled_apart_from(other) { not result }

  // A paper is never lost to the correction of another year's, another period's or another item's.
  claim if result {
    not @is_for_other_years_than(other) or @shares_given_days(other)
  }

  claim if result and @name.dating is :dated(ours) and other.name.dating is :dated(theirs) {
    ours == theirs or (@given_days() else ours) == (other.known_days() else theirs)
  }

  claim if result and @title != other.title {
    @by_name.documents.any(item => other.by_name.documents.has(item))
      or @by_name.accounts.any(item => other.by_name.accounts.has(item))
      or (@shares_given_days(other) and @undated_title() == other.undated_title())
  }

  @outranks(other)
    and (@is_namesake_of(other)
      or (not @has_namesake and @resembles(other))
      or @corrects_by_days(other))
    and not @is_other_paper_than(other)
}

// A file that's given days is also compared as if its name gave them, in place of any other date.
fn Upload.corrects_by_days(self, other: Upload) -> Bool {
  if not @shares_given_days(other) { return false }
  (ours, theirs) = (@undated_title(), other.undated_title())
  shares_item = @by_name.documents.any(item => other.by_name.documents.has(item))
    or @by_name.accounts.any(item => other.by_name.accounts.has(item))
  ours == theirs
    or (not @has_namesake_by_days
      and shares_item
      and (has_all(ours, theirs) or has_all(theirs, ours)))
}

// It would be a later revision under the same name, if each name had any days that its file is
// given.
pub fn Upload.is_later_namesake_by_days(self, other: Upload) -> Bool {
  if not (@outranks(other) and @heeds(other)) { return false }
  if @given_days() is none and other.known_days() is none { return @is_namesake_of(other) }
  @shares_given_days(other) and @undated_title() == other.undated_title()
}

fn Upload.shares_given_days(self, other: Upload) -> Bool {
  claim if result { @given_days() is not none or other.known_days() is not none }

  if @given_days() is none and other.known_days() is none { return false }
  theirs = other.known_days() else other.date() else return false
  if (@given_days() else @date()) is some(ours) { return ours == theirs }

  // As in `has_date_of`, what was read as the correction's date may be the statement's.
  @name.revision.made_on == theirs and @name.years.is_empty()
}

fn Upload.undated_title(self) -> List<Text> {
  var title = copy @title
  for label in @name.date_labels {
    if title.find(label) is some(at) { _ = title.remove(at) }
  }

  title
}

pub fn Upload.is_other_paper_than(self, other: Upload) -> Bool {
  claim result == @is_ruled_apart_from(other)

  (items, others) = (@paper_items(), other.paper_items())
  (not items.is_empty() and not others.is_empty() and not items.any(item => others.has(item)))
    or (@given_days() is some(ours) and other.given_days() is some(theirs) and ours != theirs)
}

// The items that decisions say its paper is for.
fn Upload.paper_items(self) -> List<Item> {
  if @given_item() is some(item) { [item] } else { @resent_for }
}

// The accountant has said that these are two papers, whatever their names.
spec fn Upload.is_ruled_apart_from(self, other: Upload) -> Bool {
  match (@own_ruling(), other.own_ruling()) {
    (some(ours), some(theirs)) => ours.item != theirs.item
      or (ours.days is not none and theirs.days is not none and ours.days != theirs.days)
    (some(ours), none) => not other.resent_for.is_empty() and not other.resent_for.has(ours.item)
    (none, some(theirs)) => not @resent_for.is_empty() and not @resent_for.has(theirs.item)
    (none, none) => not @resent_for.is_empty()
      and not other.resent_for.is_empty()
      and every item in @resent_for { not other.resent_for.has(item) }
  }
}

spec fn Upload.own_ruling(self) -> Ruling? {
  if @ruling is some(ruling) and ruling.taken_from is none { ruling } else { none }
}

// Returns, for each file, the files in other folders that would correct it if they shared a folder.
pub fn corrections_elsewhere(uploads: [Upload]) -> List<List<Size>> {
  var corrections = List.filled(uploads.size, List<Size>())
  folders = uploads.map(upload => upload.file.folder())
  if folders.all(folder => folder == folders[0]) { return corrections }

  moved = uploads.map(upload => upload.out_of_folder())
  lowest = uploads.map(upload => upload.name.revision.number()).min() else first_version
  for later, correction in moved {
    if not uploads[later].name.revision.may_replace(lowest) { continue }

    var reworded = List<Size>(), namesake_folders = Set<Text>()
    for file, other in moved {
      if folders[file] == folders[later] { continue }

      // It may be later with the folders' marks, or without them.
      if not (uploads[later].outranks(uploads[file]) or correction.outranks(other)) { continue }
      if correction.is_namesake_of(other) or correction.is_later_namesake_by_days(other) {
        corrections[file].push(later)
        namesake_folders.add(folders[file])
      } else if (not correction.has_namesake and correction.resembles(other))
          or correction.corrects_by_days(other) {
        reworded.push(file)
      }
    }

    for file in reworded {
      if not namesake_folders.has(folders[file]) { corrections[file].push(later) }
    }
  }

  for file, edit found in corrections {
    found.retain(later => not uploads[later].is_other_paper_than(uploads[file]))
  }

  corrections
}

fn Upload.out_of_folder(self) -> Upload {
  own = @name.own
  name = Name { ..@name, labels: own.labels, years: own.years, revision: own.revision }
  Upload { ..self, name, title: @own_title }
}

// The names have the same words and the same period, though one may leave out the year, and no
// decision tells them apart.
pub spec fn Upload.goes_by_name_of(self, other: Upload) -> Bool {
  @title == other.title
    and (@name.dating == other.name.dating
      or (@name.dating is not :dated(_) and other.name.dating is not :dated(_)))
    and not are_other_years(@name.years, other.name.years)
    and not @is_ruled_apart_from(other)
}

spec fn Upload.is_for_other_years_than(self, other: Upload) -> Bool {
  are_other_years(@name.years, other.name.years)
    and (@by_name.documents.is_empty()
      or other.by_name.documents.is_empty()
      or are_other_years(@document_years(), other.document_years()))
}

spec fn are_other_years(years: [Year], others: [Year]) -> Bool {
  not years.is_empty() and not others.is_empty() and every year in years { not others.has(year) }
}

// Of several copies of one paper, one with precedence is kept, then the one sent last, and then the
// one with the shortest name.
pub fn Upload.repeats(self, other: Upload) -> Bool {
  // A file only gives way to a whole copy that comes first in that order, so some copy is left.
  claim result == (@is_copy_of(other) and other.file.defect is none and other.comes_before(self))

  other.is_whole_copy_of(self) and other.order_of_copy() < @order_of_copy()
}

fn Upload.order_of_copy(self) -> (Int, Int, Int, Str) {
  age = if @name.sent_on is some(day) { -day } else { Int.max_value() }
  (-@precedence(), age, @file.path.size, @file.path[..])
}

pub fn Upload.is_whole_copy_of(self, other: Upload) -> Bool {
  claim result == (@is_copy_of(other) and @file.defect is none)

  @is_same_paper_as(other) and @file.defect is none
}

// The two are copies, whether or not either is whole.
pub fn Upload.is_same_paper_as(self, other: Upload) -> Bool {
  claim result == @is_copy_of(other)

  @title == other.title
    and @date() == other.date()
    and @name.revision.rank() == other.name.revision.rank()
    and (@name.years == other.name.years or @years() == other.years())
    and not @is_other_paper_than(other)
}

// The two are one paper in one revision.
pub spec fn Upload.is_copy_of(self, other: Upload) -> Bool {
  opaque
  @goes_by_name_of(other)
    and not @name.revision.is_later_than(other.name.revision)
    and not other.name.revision.is_later_than(@name.revision)
    and (@name.years == other.name.years
      or (@name.years.is_empty() and other.name.years == [@assumed_year])
      or (other.name.years.is_empty() and @name.years == [other.assumed_year]))
}

pub spec fn Upload.comes_before(self, other: Upload) -> Bool {
  if @is_assigned() != other.is_assigned() { return @is_assigned() }
  if @has_taken_over() != other.has_taken_over() { return @has_taken_over() }
  if @name.sent_on != other.name.sent_on { return @was_sent_after(other) }
  @file.path.size < other.file.path.size
    or (@file.path.size == other.file.path.size and @file.path < other.file.path)
}

// A file whose folders give no day was sent first.
pub spec fn Upload.was_sent_after(self, other: Upload) -> Bool {
  later = @name.sent_on else return false
  earlier = other.name.sent_on else return true
  later > earlier
}

fn Upload.years(self) -> List<Year> {
  if @name.years.is_empty() { [@assumed_year] } else { @name.years }
}

pub fn Upload.outranks(self, other: Upload) -> Bool {
  @name.revision.rank() > other.name.revision.rank()
}

fn Upload.is_namesake_of(self, other: Upload) -> Bool {
  @title == other.title
    and @has_date_of(other)
    and (may_share_year(@name.years, other.name.years) or @shares_document(other))
}

// Clients often reword a name when they send a correction. So two files are taken for one paper if
// they match the same item, and one name only adds to the other. A statement's dates have to agree.
fn Upload.resembles(self, other: Upload) -> Bool {
  shares_document = @shares_document(other)
  if not (shares_document or @shares_account(other)) { return false }
  if shares_document and (@adds_date_issued_to(other) or other.adds_date_issued_to(self)) {
    return true
  }

  // A later day that's read as when a correction was made leaves its original's date unclear.
  may_have_same_day =
    shares_document and @name.revision.made_on is not none and other.name.dating is :unclear
  is_date_optional =
    (@by_name.accounts.is_empty() and other.by_name.accounts.is_empty()) or may_have_same_day
  (@has_date_of(other) or (is_date_optional and (@date() is none or other.date() is none)))
    and (has_all(@title, other.title) or has_all(other.title, @title))
}

fn Upload.shares_document(self, other: Upload) -> Bool {
  @by_name.documents.any(item => other.by_name.documents.has(item))
    and may_share_year(@document_years(), other.document_years())
}

fn Upload.shares_account(self, other: Upload) -> Bool {
  @by_name.accounts.any(item => other.by_name.accounts.has(item))
    and may_share_year(@name.years, other.name.years)
}

// As a document, "2025/chase 1099 2026-01-31" has no date but when it was issued.
fn Upload.adds_date_issued_to(self, other: Upload) -> Bool {
  not @name.as_document.is_empty() and other.date() is none and has_all(@title, other.title)
}

// In "chase corrected 2027-01-14", what was read as the correction's date may be the statement's.
// A document's next correction may then give that day as its own.
fn Upload.has_date_of(self, other: Upload) -> Bool {
  @date() == other.date()
    or (@date() is none and @name.revision.made_on == other.date())
    or (other.date() is none
      and other.by_name.accounts.is_empty()
      and other.name.revision.made_on == @date())
}

fn may_share_year(years: [Year], others: [Year]) -> Bool {
  years.is_empty() or others.is_empty() or years.any(year => others.has(year))
}

fn has_all(whole: [Text], part: [Text]) -> Bool {
  part.all(label => part.count(each => each == label) <= whole.count(each => each == label))
}
