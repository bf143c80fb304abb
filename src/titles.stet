// Gives the names of one paper the same title. "PayPal" has two labels and "paypal" has one, so a
// label is split wherever another of the client's names splits it.

const filler_words: List<Text> = [
  "copy", "final", "for", "form", "from", "my", "of", "original", "scan", "the",
  "statement", "stmt", "to", "through", "thru",
  "csv", "doc", "docx", "gif", "heic", "html", "jpeg", "jpg", "pdf", "png", "tif", "tiff", "txt",
  "xls", "xlsx", "zip",
]

// `parts` has each label that some name writes as several.
pub type Spellings { parts: Map<Text, List<Text>> }

// `names` has each name's labels.
pub fn Spellings.of(names: [[Text]]) -> Spellings {
  var labels = Set<Text>(), parts = Map<Text, List<Text>>()
  for name in names { labels.extend(name) }
  longest = labels.map(label => label.size).max() else 0
  for name in names {
    // "Bank of America" may be run together with or without its filler.
    for wording in [name, without_fillers(name)] {
      // Digits aren't joined, since two numbers aren't one longer number.
      for run in wording.split_where(label => label[0].is_digit()) {
        for start, first in run {
          var joined = copy first
          for last in start + 1..run.size {
            joined.add(run[last])
            if joined.size > longest { break }
            if labels.has(joined) { parts[joined] = copy run[start..last + 1] }
          }
        }
      }
    }
  }

  Spellings { parts }
}

fn without_fillers(labels: [Text]) -> List<Text> {
  labels.filter(label => not filler_words.has(label))
}

// Returns the words that tell this paper from others, sorted, so that their order doesn't matter.
pub fn Spellings.title_of(self, labels: [Text]) -> List<Text> { @split(labels).sorted() }

// A part is shorter than its label, so this ends.
fn Spellings.split(self, labels: [Text]) -> List<Text> {
  var split = List<Text>()
  for label in without_fillers(labels) {
    if @parts.get(label) is some(parts) { split.append(@split(parts)) } else { split.push(label) }
  }

  split
}
