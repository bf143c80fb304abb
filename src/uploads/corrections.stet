// Which files replace others, as their corrections or later versions.
part of uploads

// A correction that arrived empty still shows that the original is out of date.
pub fn Upload.corrects(self, other: Upload) -> Bool {
  // Adding "corrected" to a name is always enough, and an original never displaces a correction.
  claim if @title == other.title
      and @name.dating == other.name.dating
      and @name.years == other.name.years
      and not @is_ruled_apart_from(other) {
    if @name.revision.is_corrected and not other.name.revision.is_corrected { result }
  }

  claim if other.name.revision.is_corrected and not @name.revision.is_corrected { not result }

  // Under one name, the later revision always replaces the earlier. Nothing else ever does, so
  // files can't replace each other in a circle and leave none.
  claim if @goes_by_name_of(other) and @name.revision.is_later_than(other.name.revision) { result }
  claim if result { @name.revision.is_later_than(other.name.revision) }
  claim if @is_ruled_apart_from(other) { not result }

  // A paper is never lost to the correction of another year's, another period's or another item's.
  claim if result {
    not @is_for_other_years_than(other) or @shares_given_days(other)
  }

  claim if result and @name.dating is :dated(ours) and other.name.dating is :dated(theirs) {
    ours == theirs
      or (@own_ruling()?.days else ours)
        == (other.own_ruling()?.days else other.replaced_twin?.days else theirs)
  }

  claim if result and @title != other.title {
    @by_name.documents.any(item => other.by_name.documents.has(item))
      or @by_name.accounts.any(item => other.by_name.accounts.has(item))
      or (@shares_given_days(other) and @undated_title() == other.undated_title())
  }

  @outranks(other) and @is_tied_to(other) and not @is_other_paper_than(other)
}

fn Upload.is_tied_to(self, other: Upload) -> Bool {
  @paper().tie_to(other.paper()) is not none or @tie_by_days(other) is not none
}

fn Upload.is_namesake_of(self, other: Upload) -> Bool { @paper().is_namesake_of(other.paper()) }

fn Upload.paper(self) -> Paper {
  Paper { title: @title, name: @name, matches: @by_name, has_namesake: @has_namesake }
}

pub fn Upload.outranks(self, other: Upload) -> Bool {
  @name.revision.rank() > other.name.revision.rank()
}

pub fn Upload.stands_in_for(self, other: Upload) -> Bool {
  @is_namesake_of(other) and not other.outranks(self) and @heeds(other)
}

// A file that isn't skipped is read as if the skipped ones weren't there.
fn Upload.heeds(self, other: Upload) -> Bool { @is_skipped() or not other.is_skipped() }

// A file that's given days is also compared as if its name gave them, in place of any other date.
// So once the days agree, the names are compared without their dates.
fn Upload.tie_by_days(self, other: Upload) -> Tie? {
  if not @shares_given_days(other) { return none }
  (ours, theirs) = (@undated_title(), other.undated_title())
  paper = Paper {
    title: ours,
    name: no_dates,
    matches: @by_name,
    has_namesake: @has_namesake_by_days,
  }

  paper.tie_to(Paper { title: theirs, name: no_dates, matches: other.by_name })
}

// It would be a later revision under the same name, if each name had any days that its file is
// given.
pub fn Upload.is_later_namesake_by_days(self, other: Upload) -> Bool {
  if not (@outranks(other) and @heeds(other)) { return false }
  if @given_days_against(other) is (none, none) { return @is_namesake_of(other) }
  @tie_by_days(other) == Tie.namesake
}

// Returns the days that decisions give a correction, and a file that it may replace. A copy is
// replaced by its twin's days, but replaces nothing by them.
fn Upload.given_days_against(self, other: Upload) -> (Period?, Period?) {
  (@own_decision()?.days, other.own_decision()?.days else other.replaced_twin?.days)
}

// At least one of the two is given days, and the other is for the same ones.
fn Upload.shares_given_days(self, other: Upload) -> Bool {
  claim if result {
    (@own_ruling()?.days else other.own_ruling()?.days else other.replaced_twin?.days) is not none
  }

  (given, other_given) = @given_days_against(other)
  if given is none and other_given is none { return false }
  theirs = other_given else other.date() else return false
  if (given else @date()) is some(ours) { return ours == theirs }

  // As in `Paper.has_date_of`, what was read as the correction's date may be the statement's.
  @name.revision.made_on == theirs and @name.years.is_empty()
}

fn Upload.undated_title(self) -> List<Text> {
  var title = copy @title
  for label in @name.date_labels {
    if title.find(label) is some(at) { _ = title.remove(at) }
  }

  title
}

pub fn Upload.is_other_paper_than(self, other: Upload) -> Bool {
  claim result == @is_ruled_apart_from(other)

  (items, others) = (@paper_items(), other.paper_items())
  (not items.is_empty() and not others.is_empty() and not items.any(item => others.has(item)))
    or (@own_decision()?.days is some(ours)
      and other.own_decision()?.days is some(theirs)
      and ours != theirs)
}

// The items that decisions say its paper is for.
fn Upload.paper_items(self) -> List<Item> {
  if @own_decision() is some(ruling) { [ruling.item] } else { @resent_for }
}

// Returns, for each file, the files in other folders that would correct it if they shared a folder.
pub fn corrections_elsewhere(uploads: [Upload]) -> List<List<Size>> {
  var corrections = List.filled(uploads.size, List<Size>())
  folders = uploads.map(upload => upload.file.folder())
  if folders.all(folder => folder == folders[0]) { return corrections }

  moved = uploads.map(upload => upload.out_of_folder())
  lowest = uploads.map(upload => upload.name.revision.number()).min() else first_version
  for later, correction in moved {
    if not uploads[later].name.revision.may_replace(lowest) { continue }

    var reworded = List<Size>(), namesake_folders = Set<Text>()
    for file, other in moved {
      if folders[file] == folders[later] { continue }

      // It may be later with the folders' marks, or without them.
      if not (uploads[later].outranks(uploads[file]) or correction.outranks(other)) { continue }
      if not correction.is_tied_to(other) { continue }
      if correction.is_namesake_of(other) or correction.is_later_namesake_by_days(other) {
        corrections[file].push(later)
        namesake_folders.add(folders[file])
      } else {
        reworded.push(file)
      }
    }

    // A folder that has its namesake would keep it from replacing a reworded name there.
    for file in reworded {
      if not namesake_folders.has(folders[file]) { corrections[file].push(later) }
    }
  }

  for file, edit found in corrections {
    found.retain(later => not uploads[later].is_other_paper_than(uploads[file]))
  }

  corrections
}

fn Upload.out_of_folder(self) -> Upload {
  own = @name.own
  name = Name {
    ..@name,
    labels: own.labels,
    years: own.years,
    document_years: own.document_years,
    revision: own.revision,
  }

  Upload { ..self, name, title: @own_title }
}

// The accountant has said that these are two papers, whatever their names.
spec fn Upload.is_ruled_apart_from(self, other: Upload) -> Bool {
  match (@own_ruling(), other.own_ruling()) {
    (some(ours), some(theirs)) => ours.item != theirs.item
      or (ours.days is not none and theirs.days is not none and ours.days != theirs.days)
    (some(ours), none) => not other.resent_for.is_empty() and not other.resent_for.has(ours.item)
    (none, some(theirs)) => not @resent_for.is_empty() and not @resent_for.has(theirs.item)
    (none, none) => not @resent_for.is_empty()
      and not other.resent_for.is_empty()
      and every item in @resent_for { not other.resent_for.has(item) }
  }
}

spec fn Upload.own_ruling(self) -> Ruling? {
  if @ruling is some(ruling) and ruling.taken_from is none { ruling } else { none }
}

// The names have the same words and the same period, though one may leave out the year, and no
// decision tells them apart.
pub spec fn Upload.goes_by_name_of(self, other: Upload) -> Bool {
  @title == other.title
    and (@name.dating == other.name.dating
      or (@name.dating is not :dated(_) and other.name.dating is not :dated(_)))
    and not are_other_years(@name.years, other.name.years)
    and not @is_ruled_apart_from(other)
}

spec fn Upload.is_for_other_years_than(self, other: Upload) -> Bool {
  are_other_years(@name.years, other.name.years)
    and (@by_name.documents.is_empty()
      or other.by_name.documents.is_empty()
      or are_other_years(@name.document_years, other.name.document_years))
}

spec fn are_other_years(years: [Year], others: [Year]) -> Bool {
  not years.is_empty() and not others.is_empty() and every year in years { not others.has(year) }
}
