// missing-papers [--client FOLDER] [--explain] CHECKLIST UPLOADS
//
// Prints a request to each client for the tax papers that they haven't uploaded yet.
import cli
import io
import system
import ./checklist { Checklist, Client, InvalidChecklist, read_checklist }
import ./decisions { decide }
import ./folders { files_of, is_hidden }
import ./letter
import ./readings { identify }
import ./review { review }
import ./skips { sift }
import ./warnings { warnings_for }

// Writes each client a request for the tax papers that are still missing.
data Options {
  checklist: cli.File,  // what each client has to send, as JSON
  uploads: cli.File,    // a folder that has a folder for each client
  client: Text?,        // only the client who has this folder
  explain: Bool,        // say what became of each file, in place of the requests
}

Options is cli.Cli {
  checklist as "CHECKLIST", uploads as "UPLOADS", client as "--client FOLDER"
}

type Failure = bad_input(Text) | lost_output(Text)

fn warn(message: Str) { Log.line("missing-papers: {system.unquoted_line(message)}") }

fn load_checklist(file: cli.File) -> Checklist {
  source = io.read(file.path()) catch e { fail Failure.bad_input("{e}") }
  read_checklist(source) catch e { fail Failure.bad_input("{file}: {e.reason}") }
}

// Returns none if the client's folder can't be read, since a request would then ask for papers that
// they may have sent.
fn page_for(client: Client, checklist: Checklist, uploads: io.Folder, explains: Bool) -> Text? {
  // A request is written from the review of this client's own folder, for the checklist's year.
  claim before files_of(_, folder) { folder == client.folder }
  claim before identify(given, whose, year, order, shared_skip) {
    whose == client
      and year == checklist.year
      and order == checklist.date_order
      and shared_skip == checklist.skip
      and last files_of returned listed
      and given == (listed else [])
  }

  claim before decide(given, whose, year, order) {
    whose == client
      and year == checklist.year
      and order == checklist.date_order
      and last identify returned all
      and all == given
  }

  claim before sift(given, whose, year) {
    whose == client and year == checklist.year and last decide returned all and all == given
  }

  claim before review(whose, year, given) {
    whose == client and year == checklist.year and last sift returned all and all.reviewed == given
  }

  claim before letter.request(whose, year, described) {
    whose == client and year == checklist.year and last review returned made and made == described
  }

  claim if result is some(page) and not explains {
    last letter.request returned text and text == page
  }

  files = files_of(uploads, client.folder) catch e {
    warn("there's no request for {client.name}: {e}")
    return none
  }

  if files is none {
    warn("{client.name} has no folder \"{client.folder}\", so everything is missing")
  }

  identified = identify(files else [], client, checklist.year, checklist.date_order, checklist.skip)
  decided = decide(identified, client, checklist.year, checklist.date_order)
  sifted = sift(decided, client, checklist.year)
  found = review(client, checklist.year, sifted.reviewed)
  for warning in warnings_for(client, identified, found, sifted.left_out) { warn(warning) }

  if explains {
    letter.explanation(client, found, sifted.left_out)
  } else {
    letter.request(client, checklist.year, found)
  }
}

// A misspelled folder, or a file outside any, may hold what a client is about to be asked for.
fn warn_of_unlisted(checklist: Checklist, uploads: io.Folder) {
  listed = Set.of(checklist.clients.map(client => Text(client.folder)))
  names = uploads.list_names() catch e { fail Failure.bad_input("{e}") }
  for name in names {
    if not listed.has(name) and not is_hidden(name) { warn("\"{name}\" isn't any client's folder") }
  }
}

// Returns whether every client got a page.
fn run(options: Options) -> Bool {
  checklist = load_checklist(options.checklist)
  uploads = io.Folder.open_to_read(options.uploads.path()) catch e { fail Failure.bad_input("{e}") }

  clients =
    checklist.clients.filter(client => options.client is none or options.client == client.folder)
  if options.client is some(folder) {
    if clients.is_empty() {
      fail Failure.bad_input("no client has the folder \"{folder}\"")
    }
  } else {
    warn_of_unlisted(checklist, uploads)
  }

  var pages = List<Text>()
  for client in clients {
    page = page_for(client, checklist, uploads, options.explain) else continue
    pages.push(if options.client is none { "== {client.folder} ==\n{page}" } else { page })
  }

  io.with_stdout(add => add(pages.join("\n"))) catch e {
    fail Failure.lost_output("the output is incomplete: {e}")
  }

  pages.size == clients.size
}

fn main() -> u8 {
  options = cli.read<Options>("missing-papers") catch e { return cli.report(e) }
  is_whole = run(options) catch failure {
    (exit_code, message) = match failure {
      :bad_input(message) => (u8(2), message)
      :lost_output(message) => (u8(3), message)
    }

    warn(message)
    return exit_code
  }

  if is_whole { 0 } else { 1 }
}
