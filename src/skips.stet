// Keeps skipped files out of a client's review.
import ./uploads { File, Upload }

pub data Sifted { reviewed: List<Upload>, left_out: List<File> }

pub fn sift(uploads: [Upload]) -> Sifted {
  Sifted {
    reviewed: uploads.filter(upload => not upload.is_skipped()),
    left_out: uploads.filter(upload => upload.is_skipped()).map(upload => upload.file),
  }
}
