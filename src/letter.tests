import ./helpers { asking_for, client, uploads_of }
import ./review as reviewing

fn request_for(client: Client, paths: List<Text>) -> Text {
  request(client, 2026, reviewing.review(client, 2026, uploads_of(client, paths)))
}

test "a client who has sent everything is thanked" {
  expect request_for(client(["w2*"], ["chase*"]), ["w2", "chase Jan-Dec 2026", "chase logo", "cat"])
    == "Dear Ann,\n\nWe have everything on your 2026 checklist. Thank you.\n"
}

test "a request names the documents and dates, and the files that came close" {
  var ann = client(["w2*", "*acme*", "return*"], ["chase*"])
  ann.documents[2].year = 2025
  paths: List<Text> = [
    "w2 acme",
    "return 2024",
    "chase Q1 2026",
    "chase 2026-05",
    "empty/chase 2026-06",
    "chase 2026-13",
  ]
  expect request_for(ann, paths) == asking_for("""
    - *acme*
        ("w2 acme" counts as w2*.)
    - return*, for 2025
        ("return 2024" seems to be for other dates.)
    - chase*, statements covering:
        April 2026
        June through December 2026
        ("chase 2026-06" is empty.)
        ("chase 2026-13" doesn't say clearly in its name which dates it covers.)
    """)
}

test "a correction that can't be placed is asked about, though every day is covered" {
  expect request_for(client([], ["chase*"]), ["chase Jan-Dec 2026", "chase march corrected"])
    == asking_for("""
      - chase*, the corrected statement again, with its month and year in its name
          ("chase march corrected" doesn't say clearly in its name which dates it covers.)
      """)
}

test "a corrected statement that came empty is asked for until it comes whole" {
  ann = client([], ["chase*"])
  sent: List<Text> = ["chase Jan-Dec 2026", "empty/chase 2026-03 corrected"]
  other = each("chase 2026-03", "chase 2026-04 corrected", "chase savings 2026-03 corrected")
  expect request_for(ann, sent + [other]) == asking_for("""
    - chase*, the corrected statement again, with its month and year in its name
        ("chase 2026-03 corrected" is empty.)
    """)

  again = each("chase 2026-03 corrected (1)", "chase 202603 amended")
  expect request_for(ann, sent + [again]).contains("We have everything")
}

test "a file's name can't add a line to the request" {
  expect request_for(client(["w2*"]), ["empty/w2\n- your password\u{1b}"])
    == asking_for("- w2*\n    (\"w2\u{fffd}- your password\u{fffd}\" is empty.)")
}

test "an explanation shows where a file could have gone elsewhere" {
  ann = client(["*1099*", "*int*"], ["chase*", "*savings*"])
  found = reviewing.review(ann, 2026, uploads_of(ann, ["chase 1099-int", "chase savings 2026-03"]))
  expect explanation(ann, found) == """
    "chase 1099-int" counts as *1099*. It also matches *int*; chase*.
    "chase savings 2026-03" counts as chase*, March 2026. It also matches *savings*.

    """
}
