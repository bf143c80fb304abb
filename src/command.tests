// Helpers that run the real command for one client, Ann, on a simulated machine. They write her
// checklist, and the lines that tests expect.
import server/scenarios { CommandResult, run_command, write_file }
import ./main

// Runs the command for Ann. A path that starts with "empty/" is an empty file.
pub fn run_for(list: Str, paths: List<Text>, flags: Str = "") -> CommandResult {
  var ran = CommandResult {}
  scenarios.run(main.main, autostart: false, files: [("list.json", list)], () => {
    write_file("up/ann/.keep", "")
    for path in paths {
      write_file(
        "up/ann/{path.trim_prefix("empty/")}",
        if path.starts_with("empty/") { "" } else { "x" },
      )
    }

    ran = run_command("--client ann list.json up {flags}".trim())
  })

  ran
}

// Returns what's printed for Ann, who has these items.
pub fn printed_for(items: Str, paths: List<Text>, flags: Str = "") -> Text {
  ran = run_for(list_with(items), paths, flags)
  expect ran.exit_code == 0
  ran.stdout
}

pub fn list_with(items: Str) -> Text {
  `{"year": 2026, "clients": [{"name": "Ann", "folder": "ann", ` + items + "}]}"
}

// `top` has the fields that come ahead of the clients.
pub fn checklist_of(top: Str, items: Str) -> Text {
  `{` + top + `, "clients": [{"name": "Ann", "folder": "ann", ` + items + "}]}"
}

// The patterns go at the top of the checklist.
pub fn list_skipping(patterns: Str, items: Str) -> Text {
  `{"skip": [` + patterns + "], " + list_with(items).trim_prefix(`{`)
}

pub fn with_decisions(items: Str, decisions: Str) -> Text {
  "{items}, \"decisions\": [{decisions}]"
}

pub const one_w2 = `"documents": [{"name": "W-2", "patterns": ["*w2*"]}]`

pub const two_w2s = `
  "documents": [
    {"name": "First W-2", "patterns": ["*w2*"]}, {"name": "Second W-2", "patterns": ["*w2*"]}]
  `

pub const w2_and_mortgage = `
  "documents": [
    {"name": "W-2", "patterns": ["*w2*"]}, {"name": "Mortgage", "patterns": ["*mortgage*"]}]
  `

pub const chase_only = `"accounts": [{"name": "Chase", "patterns": ["*chase*"]}]`

// The account is named for the word that its pattern looks for.
pub fn one_account(name: Str, fields: Str) -> Text {
  `"accounts": [{"name": "` + name + `", "patterns": ["*` + name + `*"], ` + fields + "}]"
}

pub const thanks = "Dear Ann,\n\nWe have everything on your 2026 checklist. Thank you.\n"

pub fn unclear(path: Str) -> Text {
  "\"{path}\" doesn't say clearly in its name which dates it covers."
}

pub fn checking(what: Str) -> Text { "missing-papers: check a correction from Ann: {what}\n" }

pub fn ignoring(why: Str) -> Text { "missing-papers: a decision for Ann is ignored: {why}.\n" }

pub fn warning_across_folders(correction: Str, original: Str) -> Text {
  checking("\"{correction}\" would replace \"{original}\" if they shared a folder.")
}
