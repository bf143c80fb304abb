// Checks how a sentence about a file ends.
import server/scenarios
import ./checklist { Decision }
import ./command { one_w2, printed_for, with_decisions }
import ./decisions { assign, reject }
import ./helpers { asking_for, client, uploads_of }
import ./letter { explanation }
import ./review { review }

test "a reason that ends in a full stop gets no second one" with scenarios {
  items = with_decisions(one_w2, `{"file": "W2.pdf", "reject": "Page 2 is missing."}`)
  expect printed_for(items, ["W2.pdf"])
    == asking_for("- W-2\n    (\"W2.pdf\" can't be used: Page 2 is missing.)")
}

test "a sentence ends with just one mark, whatever the accountant's words end with" {
  (words, ending) = each(
    (each("Acme Inc.", "Sign it!", "Whose is it?", "Wait..."), ""),
    (each("Acme", "p. 2", "Acme (Inc.)"), "."),
  )
  ann = Client {
    ..client([words]),
    decisions: [assign("a", words), Decision { ..reject("b"), reject: words }],
  }

  expect explanation(ann, review(ann, 2026, uploads_of(ann, ["a", "b"]))) == """
    "a" counts as {words}{ending} Assigned.
    "b" can't be used: {words}{ending}

    """
}
