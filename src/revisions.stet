// Which of two revisions of a paper is the later.
import ./periods { Period }
import ./words { Tenths, first_version }

// What the marks in a file's name and its folders say, taken together.
pub data Revision {
  is_corrected: Bool = false,
  highest: Tenths? = none,    // The highest number that a mark has, if there are any marks.
  latest: Period? = none,     // The latest date that a mark has.
  steps: Tenths = 0,          // What the marks add up to. "v3 corrected" has 30: 20 and then 10.
  made_on: Period? = none,    // The date in the file's own name, or else its nearest folder's.
  is_doubtful: Bool = false,  // A version's number may be the statement's day instead.
}

pub fn Revision.number(self) -> Tenths { @highest else first_version }

// A copy with a higher rank replaces one with a lower rank.
pub fn Revision.rank(self) -> (Bool, Int, Int, Int, Int) {
  no_date = Int.min_value()
  (@is_corrected, @number(), @latest?.first else no_date, @steps, @made_on?.first else no_date)
}

// A correction comes after any plain version. Then the higher number is later, and then the later
// date. Those may come from a mark that both files have, as in a folder named "updated", so then
// their other marks decide.
// Claims use this in place of `rank`, so that a slip in that can't change them too.
pub spec fn Revision.is_later_than(self, other: Revision) -> Bool {
  if @is_corrected != other.is_corrected { return @is_corrected }
  (ours, theirs) = (@highest else 10, other.highest else 10)  // An unmarked name is version 1.0.
  if ours != theirs { return ours > theirs }
  if starts_after(@latest, other.latest) { return true }
  if starts_after(other.latest, @latest) { return false }
  if @steps != other.steps { return @steps > other.steps }
  starts_after(@made_on, other.made_on)
}

spec fn starts_after(date: Period?, other: Period?) -> Bool {
  later = date else return false
  earlier = other else return true
  later.first > earlier.first
}

pub fn Revision.is_original(self) -> Bool { not @is_corrected and @number() <= first_version }

// Even an original replaces a "rev 0". `lowest` is the lowest number among the client's files.
pub fn Revision.may_replace(self, lowest: Tenths) -> Bool {
  not @is_original() or @number() > lowest
}

// Adds the marks of a name that's further down the path.
pub fn Revision.followed_by(self, inner: Revision) -> Revision {
  Revision {
    is_corrected: @is_corrected or inner.is_corrected,
    highest: higher_of(@highest, inner.highest),
    latest: later_of(@latest, inner.latest),
    steps: @steps + inner.steps,
    made_on: inner.made_on else @made_on,
    is_doubtful: @is_doubtful or inner.is_doubtful,
  }
}

// Adds one more mark, which has this number and is this far past an unmarked name.
pub fn Revision.add_mark(edit self, number: Tenths, steps: Tenths) {
  @highest = higher_of(@highest, number)
  @steps += steps
}

pub fn Revision.add_date_made(edit self, date: Period) {
  @made_on = date
  @latest = later_of(@latest, date)
}

fn higher_of(number: Tenths?, other: Tenths?) -> Tenths? {
  first = number else return other
  max(first, other else first)
}

fn later_of(date: Period?, other: Period?) -> Period? {
  first = date else return other
  if other is some(second) and second.first > first.first { second } else { first }
}
