// The accountant's checklist: what each client has to send.
import json { Json }
import time { Date }
import unicode
import ./dates { DateOrder }
import ./periods { Period }
import ./words { Year }

pub type Line = Text where is_line(it), "must be one line of text"
pub type Patterns = List<Line> where not it.is_empty(), "needs at least one pattern"
pub type FolderName = Text where is_folder_name(it), "must be the name of one folder"

fn is_line(text: Str) -> Bool {
  not text.is_blank() and not text.bytes.any(byte => byte < 0x20 or byte == 0x7f)
}

fn is_folder_name(text: Str) -> Bool {
  is_line(text) and not text.has('/') and text is not "." | ".."
}

pub data Checklist is Json {
  year: Year,
  date_order: DateOrder = :unknown,
  skip: List<Line> = [],
  clients: List<Client>,
}

pub data Client is Json {
  name: Line,
  folder: FolderName,
  documents: List<Document> = [],
  accounts: List<Account> = [],
  not_dates: List<Text> = [],
  skip: List<Line> = [],
  decisions: List<Decision> = [],
}

// An item that one file fills.
pub data Document is Json { name: Line, patterns: Patterns, year: Year? }

// An item that needs statements for every day of a period.
pub data Account is Json { name: Line, patterns: Patterns, from: Date?, to: Date?, closes: Cycle? }

pub table Cycle | months: Int {
  monthly       | 1
  quarterly     | 3
}

pub Cycle is Json

// What the accountant says of one file, having opened it.
pub data Decision is Json { file: Text, item: Text?, reject: Line?, from: Date?, to: Date? }

// Items go by their positions.
pub type Item = document(Size) | account(Size)

// The positions of some of a client's items.
pub data Matches { documents: List<Size>, accounts: List<Size> }

pub data InvalidChecklist { reason: Text }

pub fn read_checklist(source: [u8]) -> Checklist {
  claim if succeeds {
    every i, client in result.clients {
      every other in result.clients[..i] { other.folder != client.folder }
    }
  }

  claim if succeeds {
    every client in result.clients {
      every account in client.accounts { account.period(result.year) is not none }
    }
  }

  checklist = json.decode_strict<Checklist>(source) catch e {
    fail InvalidChecklist { reason: "{e}" }
  }

  // A shared folder would let one file satisfy an item for each client.
  if repeated(checklist.clients.map(client => client.folder)) is some(folder) {
    fail InvalidChecklist { reason: "two clients have the folder \"{folder}\"" }
  }

  for client in checklist.clients {
    names = client.documents.map(item => item.name) + client.accounts.map(item => item.name)
    if repeated(names) is some(name) {
      fail InvalidChecklist { reason: "{client.name} has two items named \"{name}\"" }
    }

    for account in client.accounts {
      if account.period(checklist.year) is none {
        fail InvalidChecklist { reason: "{client.name}'s \"{account.name}\" ends before it starts" }
      }
    }

    if client.mistaken_decision() is some((file, mistake)) {
      fail InvalidChecklist { reason: "{client.name}'s decision on \"{file}\" {mistake}" }
    }
  }

  checklist
}

// Returns the file of the first decision that can't be followed, and what's wrong with it.
fn Client.mistaken_decision(self) -> (Text, Text)? {
  var paths = Set<Text>(), holders = Map<Size, Text>()
  for decision in @decisions {
    file = decision.file
    if @mistake_in(decision) is some(mistake) { return (file, mistake) }
    if paths.has(decision.path()) { return (file, "isn't the only one on that file") }
    paths.add(decision.path())

    if decision.reject is none and @item_of(decision) is some(:document(document)) {
      if holders.get(document) is some(other) {
        return (file, "assigns it to the same document as \"{other}\"")
      }

      holders[document] = file
    }
  }

  none
}

fn Client.mistake_in(self, decision: Decision) -> Text? {
  item = @item_of(decision)
  if decision.item is some(name) and item is none { return "names an unknown item, \"{name}\"" }
  if item is none and decision.reject is none { return `has neither "item" nor "reject"` }
  if decision.from is none and decision.to is none { return none }
  if decision.from is none or decision.to is none { return `has only one of "from" and "to"` }
  if decision.days() is none { return "ends before it starts" }
  if item is not some(:account(_)) { return `gives days without an account as its "item"` }
  none
}

pub fn Client.item_of(self, decision: Decision) -> Item? {
  name = try decision.item
  if @documents.find_where(item => item.name == name) is some(at) { return :document(at) }
  :account(try @accounts.find_where(item => item.name == name))
}

// Its accents may be encoded either way, so paths are compared in this form.
pub fn Decision.path(self) -> Text { unicode.nfc(@file) }

pub fn Decision.days(self) -> Period? { Period.between(try @from, try @to) }

fn repeated(texts: [Text]) -> Text? {
  var seen = Set<Text>()
  for text in texts {
    if seen.has(text) { return text }
    seen.add(text)
  }

  none
}

fn Account.period(self, tax_year: Year) -> Period? {
  Period.between(
    @from else Date { year: tax_year, month: 1, day: 1 },
    @to else Date { year: tax_year, month: 12, day: 31 },
  )
}

pub fn Account.required(self, tax_year: Year) -> Period {
  claim result.first == (@from else Date { year: tax_year, month: 1, day: 1 }).day_number()
  claim result.last == (@to else Date { year: tax_year, month: 12, day: 31 }).day_number()

  // No day of the tax year is let off, unless the checklist says so.
  claim every day: Date {
    if day.year == tax_year and @from is none and @to is none { result.has(day.day_number()) }
  }

  @period(tax_year) else panic("read_checklist refuses an account that ends before it starts")
}

// Returns the days that a statement of this account covers, given the date in its name. One day by
// itself may be when the file was downloaded, so it only counts if the account says how it closes.
// Such a statement may also reach back to the one before it, which is left to ./closings.
pub fn Account.days_covered(self, date: Period) -> Period? {
  claim if result is some(days) { days.last == date.last }
  claim if date.first < date.last { result == date }
  claim if date.first == date.last and @closes is none { result is none }

  // The calendar starts in the year 0, so a date in that year may have nothing to count back to.
  claim if date.first == date.last and @closes is some(cycle) {
    closed_on = Date.from_day_number(date.last)
    if closed_on.year > 0 {
      result is some(days)
        and is_cycle_before(time.date_of_epoch_day(days.first - 1), closed_on, cycle)
    }
  }

  // One statement never stands in for two, and never covers less than a month or a quarter.
  claim if date.first == date.last and result is some(days) {
    if @closes == Cycle.monthly {
      28 <= days.day_count() <= 31
    } else {
      89 <= days.day_count() <= 92
    }
  }

  if date.day_count() > 1 { return date }
  months = (try @closes).months
  closing = Date.from_day_number(date.last)
  earlier = try closing.plus_months(-months)
  ends_month = closing == closing.year_month().last_day()
  previous_closing = if ends_month { earlier.year_month().last_day() } else { earlier }
  proof if @closes is some(cycle) { length_of_cycle(previous_closing, closing, cycle) }
  Period.between(try previous_closing.plus_days(1), closing)
}

// `earlier` is the same date a month or a quarter before. It's the last day of its month if that
// month is too short, or if `closing` is the last day of its own.
spec fn is_cycle_before(earlier: Date, closing: Date, cycle: Cycle) -> Bool {
  months = 12 * (closing.year - earlier.year) + closing.month - earlier.month
  last_day = time.month_length(earlier.year, earlier.month)
  ends_month = closing.day == time.month_length(closing.year, closing.month)
  months == (if cycle is :monthly { 1 } else { 3 })
    and earlier.day == if ends_month { last_day } else { min(closing.day, last_day) }
}

proof fn length_of_cycle(earlier: Date, closing: Date, cycle: Cycle) {
  require is_cycle_before(earlier, closing, cycle)

  spec days = time.epoch_day(closing) - time.epoch_day(earlier)
  claim if cycle is :monthly { 28 <= days <= 31 } else { 89 <= days <= 92 } by {
    time.year_length(earlier.year)
  }
}
