// Checks that the command asks for the fewest documents. The model makes up a checklist and
// uploads, and tries every way to share the papers out, with none of the program's code.
import server/scenarios
import ./command { checklist_of, run_for }
import ./drawn { Payer, TaxYear }
import ./helpers { asked_for }

type Form = wages | refund
type YearsBack = Int where -1 <= it <= 1

table Ending | text: Str {
  plain      | ".pdf"
  again      | " (1).pdf"
  second     | " v2.pdf"
  corrected  | " corrected.pdf"
}

data Item { form: Form, years_back: YearsBack? }
data Paper { form: Form, payer: Payer, years_back: YearsBack?, ending: Ending }
type Items = List<Item> where it.size <= 5
type Papers = List<Paper> where it.size <= 10
data DocumentSeason { year: TaxYear, items: Items, papers: Papers }

fn DocumentSeason.checklist(self) -> Text {
  documents = List.filled_by(@items.size, at => {
    year = if @items[at].years_back is some(back) { ", \"year\": {@year - back}" } else { "" }
    "\{\"name\": \"Item {at}\", \"patterns\": [\"{@items[at].form.name}*\"]{year}}"
  })

  checklist_of("\"year\": {@year}", `"documents": [` + documents.join(", ") + "]")
}

// A paper with no year is from another branch, so that it's no copy of one that has a year.
fn DocumentSeason.paths(self) -> List<Text> {
  @papers.map(paper => {
    branch = if paper.years_back is some(back) { "east {@year - back}" } else { "west" }
    "{paper.form.name} {paper.payer.name} {branch}{paper.ending.text}"
  })
}

// Returns the lines that ask for something, for each way to fill the most items.
fn DocumentSeason.shortest_requests(self) -> List<List<Text>> {
  distinct = Set.of(@papers.map(paper => Paper { ..paper, ending: :plain })).keys()
  requests = @requests_from(0, distinct)
  fewest = requests.map(lines => lines.size).min()
  requests.filter(lines => lines.size == fewest)
}

// Tries every way to share the papers out among the items from this one on.
fn DocumentSeason.requests_from(self, at: Size, papers: List<Paper>) -> List<List<Text>> {
  item = @items.get(at) else return [[]]
  line = if item.years_back is some(back) {
    "- Item {at}, for {@year - back}"
  } else {
    "- Item {at}"
  }

  var requests = @requests_from(at + 1, papers)
  for edit lines in requests { lines.insert(0, line) }
  for paper in papers {
    is_right_year = paper.years_back is none or paper.years_back == (item.years_back else 0)
    if paper.form == item.form and is_right_year {
      requests.append(@requests_from(at + 1, papers.filter(other => other != paper)))
    }
  }

  requests
}

test "the fewest documents are asked for, whatever years they're for" (season: DocumentSeason)
    with scenarios {
  ran = run_for(season.checklist(), season.paths())
  expect ran.exit_code == 0
  expect season.shortest_requests().has(asked_for(ran.stdout))
  expect ran.stdout.contains("We have everything") == asked_for(ran.stdout).is_empty()
}
