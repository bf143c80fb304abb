// What's known of one of a client's files. Its two parts compare one file with another.
part uploads/copies, uploads/corrections

import ./checklist { Item, Line, Matches }
import ./papers { Paper, Tie }
import ./names { Name, no_dates }
import ./periods { Period }
import ./words { Year, first_version }

pub type Defect = empty | unfinished | not_a_file | rejected(reason: Line) | skipped(pattern: Line)

pub fn Defect.description(self) -> Text {
  match self {
    :empty => "is empty"
    :unfinished => "is a download that didn't finish"
    :not_a_file => "isn't an ordinary file"
    :rejected(reason) => "can't be used: {reason}"
    :skipped(pattern) => "is skipped by \"{pattern}\""
  }
}

// `path` is below the client's folder.
pub data File { path: Text, defect: Defect? = none }

// A browser adds an ending to a download's name until it's finished.
pub fn File.intended_path(self) -> Str {
  if @defect == Defect.unfinished { @path.cut_last('.').0 } else { @path }
}

fn File.folder(self) -> Str { @path[..@path.find_last('/') else 0] }

// What a decision says that a file is.
pub data Ruling {
  item: Item,
  days: Period?,             // Exactly the days that it covers, if the decision gives them.
  taken_from: Text? = none,  // The file that it replaces, if the decision isn't its own.
}

// A file counts by its `ruling`, whoever's decision that came from. So any days that it covers in
// place of its name's are `ruling?.days`. It's compared with other files by `own_decision()`.
pub data Upload {
  file: File,
  documents: List<Size>,  // The positions of the items that it may count for.
  accounts: List<Size>,

  // Corrections and copies go by these. `identify` settles them, and looks at decisions only to
  // choose how a name is read. `decide` leaves them alone.
  name: Name,
  title: List<Text>,
  own_title: List<Text>,       // Its title without its folders' words.
  by_name: Matches,            // What it matches before any decision is applied.
  assumed_year: Year,          // The year that it's taken to be for, if its name gives none.
  has_namesake: Bool = false,  // An earlier revision goes by the same name.

  // `decide` fills these in.
  ruling: Ruling? = none,
  resent_for: List<Item> = [],    // The items of the rejected files that it's a fresh copy of.
  replaced_twin: Ruling? = none,  // The decision on a replaced file that it's a copy of.
  // It would have one, if names gave the days that decisions do.
  has_namesake_by_days: Bool = false,
  as_statement: Frozen<Name>? = none,  // Its name, if a decision made it match an account.
}

pub fn Upload.is_skipped(self) -> Bool { @file.defect is some(:skipped(_)) }

pub fn Upload.is_rejected(self) -> Bool { @file.defect is some(:rejected(_)) }

pub fn Upload.add_items_of(edit self, other: Upload) {
  for item in other.documents { @documents.push_unique(item) }
  for item in other.accounts { @accounts.push_unique(item) }
  @documents.sort()
  @accounts.sort()
}

fn Upload.date(self) -> Period? { @name.date() }

// Its name, as it's read for the items that it matches.
pub fn Upload.reading(self) -> read Name {
  if @as_statement is some(name) { name.value } else { @name }
}

// It may be a corrected statement, though its name doesn't say of which days.
pub fn Upload.is_unclear_correction(self) -> Bool {
  not @accounts.is_empty()
    and not @reading().revision.is_original()
    and @reading().dating is :unclear
}

pub fn Upload.is_corrected_quarter(self) -> Bool {
  @is_unclear_correction() and @reading().has_quarter
}

fn Upload.has_taken_over(self) -> Bool { @ruling is some(ruling) and ruling.taken_from is not none }

// What its own decision says, whether or not that rejects it. One that it took over doesn't change
// which files it replaces or is a copy of.
pub fn Upload.own_decision(self) -> read Ruling? {
  if @ruling is some(ruling) and ruling.taken_from is none { ruling } else { none }
}

pub fn Upload.is_assigned(self) -> Bool { @own_decision() is not none and @file.defect is none }

// A file that has any goes to its item first. Of a paper's copies, one with the most is kept.
pub fn Upload.precedence(self) -> Int {
  if @is_assigned() { 2 } else if @has_taken_over() { 1 } else { 0 }
}
