// missing-papers CHECKLIST UPLOADS
//
// Prints a request to each client for the tax papers that they haven't uploaded yet.
import cli
import io
import system
import ./checklist { Checklist, Client, InvalidChecklist, read_checklist }
import ./folders { files_of }
import ./letter
import ./review { review }
import ./uploads { identify }

// Writes each client a request for the tax papers that are still missing.
data Options {
  checklist: cli.File,  // what each client has to send, as JSON
  uploads: cli.File,    // a folder that has a folder for each client
}

Options is cli.Cli { checklist as "CHECKLIST", uploads as "UPLOADS" }

type Failure = bad_input(Text) | lost_output(Text)

fn warn(message: Str) { Log.line("missing-papers: {system.unquoted_line(message)}") }

fn load_checklist(file: cli.File) -> Checklist {
  source = io.read(file.path()) catch e { fail Failure.bad_input("{e}") }
  read_checklist(source) catch e { fail Failure.bad_input("{file}: {e.reason}") }
}

// Returns none if the client's folder can't be read, since a request would then ask for papers that
// they may have sent.
fn page_for(client: Client, checklist: Checklist, uploads: io.Folder) -> Text? {
  files = files_of(uploads, client.folder) catch e {
    warn("there's no request for {client.name}: {e}")
    return none
  }

  if files is none {
    warn("{client.name} has no folder \"{client.folder}\", so everything is missing")
  }

  identified = identify(files else [], client, checklist.year, checklist.date_order)
  letter.request(client, checklist.year, review(client, checklist.year, identified))
}

// Returns whether every client got a page.
fn run(options: Options) -> Bool {
  checklist = load_checklist(options.checklist)
  uploads = io.Folder.open_to_read(options.uploads.path()) catch e { fail Failure.bad_input("{e}") }

  var pages = List<Text>()
  for client in checklist.clients {
    if page_for(client, checklist, uploads) is some(page) {
      pages.push("== {client.folder} ==\n{page}")
    }
  }

  io.with_stdout(add => add(pages.join("\n"))) catch e {
    fail Failure.lost_output("the output is incomplete: {e}")
  }

  pages.size == checklist.clients.size
}

fn main() -> u8 {
  options = cli.read<Options>("missing-papers") catch e { return cli.report(e) }
  is_whole = run(options) catch failure {
    (exit_code, message) = match failure {
      :bad_input(message) => (u8(2), message)
      :lost_output(message) => (u8(3), message)
    }

    warn(message)
    return exit_code
  }

  if is_whole { 0 } else { 1 }
}
