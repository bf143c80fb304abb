// Which files are copies of each other, and which of those is kept.
part of uploads

// Of several copies of one paper, one with precedence is kept, then the one sent last, and then the
// one with the shortest name.
pub fn Upload.repeats(self, other: Upload) -> Bool {
  // A file only gives way to a whole copy that comes first in that order, so some copy is left.
  claim result == (@is_copy_of(other) and other.file.defect is none and other.comes_before(self))

  other.is_whole_copy_of(self) and other.order_of_copy() < @order_of_copy()
}

fn Upload.order_of_copy(self) -> (Int, Int, Int, Str) {
  age = if @name.sent_on is some(day) { -day } else { Int.max_value() }
  (-@precedence(), age, @file.path.size, @file.path[..])
}

pub fn Upload.is_whole_copy_of(self, other: Upload) -> Bool {
  claim result == (@is_copy_of(other) and @file.defect is none)

  @is_same_paper_as(other) and @file.defect is none
}

// The two are copies, whether or not either is whole.
pub fn Upload.is_same_paper_as(self, other: Upload) -> Bool {
  claim result == @is_copy_of(other)

  @title == other.title
    and @date() == other.date()
    and @name.revision.rank() == other.name.revision.rank()
    and (@name.years == other.name.years or @years() == other.years())
    and not @is_other_paper_than(other)
}

// The two are one paper in one revision.
pub spec fn Upload.is_copy_of(self, other: Upload) -> Bool {
  opaque
  @goes_by_name_of(other)
    and not @name.revision.is_later_than(other.name.revision)
    and not other.name.revision.is_later_than(@name.revision)
    and (@name.years == other.name.years
      or (@name.years.is_empty() and other.name.years == [@assumed_year])
      or (other.name.years.is_empty() and @name.years == [other.assumed_year]))
}

pub spec fn Upload.comes_before(self, other: Upload) -> Bool {
  if @is_assigned() != other.is_assigned() { return @is_assigned() }
  if @has_taken_over() != other.has_taken_over() { return @has_taken_over() }
  if @name.sent_on != other.name.sent_on { return @was_sent_after(other) }
  @file.path.size < other.file.path.size
    or (@file.path.size == other.file.path.size and @file.path < other.file.path)
}

// A file whose folders give no day was sent first.
pub spec fn Upload.was_sent_after(self, other: Upload) -> Bool {
  later = @name.sent_on else return false
  earlier = other.name.sent_on else return true
  later > earlier
}

fn Upload.years(self) -> List<Year> {
  if @name.years.is_empty() { [@assumed_year] } else { @name.years }
}
