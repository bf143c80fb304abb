// Keeps skipped files out of a client's review, unless that would let a superseded file count.
import ./checklist { Client }
import ./review { could_count, review, suits_an_item }
import ./uploads { Upload }
import ./words { Year }

pub data Sifted { reviewed: List<Upload>, left_out: List<Upload> }

pub fn sift(uploads: [Upload], client: Client, tax_year: Year) -> Sifted {
  // Only skipped files are left out, and one that stays is still skipped.
  claim every upload in uploads { upload.is_skipped() or result.reviewed.has(upload) }
  claim every upload in result.reviewed { upload.is_skipped() or uploads.has(upload) }
  claim if not uploads.any(upload => upload.is_skipped()) {
    result.reviewed == uploads and result.left_out.is_empty()
  }

  // A file that could count never loses its last correction.
  claim every upload in result.reviewed {
    if suits_an_item(upload, client, tax_year) and uploads.any(other => other.corrects(upload)) {
      result.reviewed.any(other => other.corrects(upload))
    }
  }

  skipped = uploads.filter(upload => upload.is_skipped())
  kept = uploads.filter(upload => not upload.is_skipped())
  outdated = kept.filter(upload => {
    skipped.any(other => other.corrects(upload))
      and could_count(upload, client, tax_year)
      and not kept.any(other => other.corrects(upload))
  })

  left_out = skipped.filter(upload => not corrects_any(upload, outdated))
  Sifted { reviewed: kept + corrections_of(outdated, skipped), left_out }
}

fn corrections_of(originals: [Upload], skipped: [Upload]) -> List<Upload> {
  claim every upload in result {
    any other in skipped { other.file == upload.file }
  }

  claim every original in originals {
    every upload in skipped {
      if upload.corrects(original) {
        any other in result { other.corrects(original) }
      }
    }
  }

  needed = skipped.filter(upload => corrects_any(upload, originals))
  prove every original in originals {
    every upload in skipped {
      if upload.corrects(original) { needed.has(upload) }
    }
  }

  corrections = needed.map(upload => without_items(upload))
  prove every original in originals {
    every at, upload in needed {
      corrections[at].corrects(original) == upload.corrects(original)
    }
  }

  corrections
}

fn corrects_any(upload: Upload, originals: [Upload]) -> Bool {
  originals.any(original => upload.corrects(original))
}

// A request only remarks on files that match an item.
fn without_items(upload: Upload) -> Upload {
  claim every other: Upload { result.corrects(other) == upload.corrects(other) }

  Upload { ..upload, documents: [], accounts: [] }
}

// Nobody works from a skipped file, or from one whose correction was skipped.
pub proof fn skipping_is_safe(uploads: List<Upload>, client: Client, tax_year: Year) {
  claim if sift(uploads, client, tax_year) returns sifted {
    if review(client, tax_year, sifted.reviewed) returns found {
      every file, upload in found.uploads {
        if upload.file.defect is some(:skipped(_))
            or any other in uploads { other.corrects(upload) } {
          found.outcomes[file] is :unused(_)
        }
      }
    }
  }

  if sift(uploads, client, tax_year) returns sifted {
    if review(client, tax_year, sifted.reviewed) returns found {
      prove every upload in found.uploads { sifted.reviewed.has(upload) }
      prove every upload in sifted.reviewed { found.uploads.has(upload) }
      prove every file, upload in found.uploads {
        found.outcomes[file] is :unused(_) or suits_an_item(upload, client, tax_year)
      }

      prove every file, upload in found.uploads {
        found.outcomes[file] is :unused(_)
          or every other in sifted.reviewed { not other.corrects(upload) }
      }
    }
  }
}
