// Keeps skipped files out of a client's review, unless that would let a superseded file count.
import ./checklist { Client }
import ./review { could_count }
import ./uploads { File, Upload }
import ./words { Year }

pub data Sifted { reviewed: List<Upload>, left_out: List<File> }

pub fn sift(uploads: [Upload], client: Client, tax_year: Year) -> Sifted {
  skipped = uploads.filter(upload => upload.is_skipped())
  var reviewed = uploads.filter(upload => not upload.is_skipped()), left_out = List<File>()
  outdated = reviewed.filter(upload => {
    skipped.any(other => other.corrects(upload))
      and could_count(upload, client, tax_year)
      and not reviewed.any(other => other.corrects(upload))
  })

  for upload in skipped {
    if outdated.any(original => upload.corrects(original)) {
      // It matches no item, so that no request remarks on it.
      reviewed.push(Upload { ..upload, documents: [], accounts: [] })
    } else {
      left_out.push(upload.file)
    }
  }

  Sifted { reviewed, left_out }
}
