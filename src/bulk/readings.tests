// Gives the four required files, in the order of Sheet.all, to either reader.
import system { FakeDisk }
import ../hospital { Hospital }
import ../input/required as plain
import ../sheet { Sheet }
import ./reader as quick

with Fs, Disk, FileInfo, FileControl = FakeDisk.new()

pub fn plain_reading(files: [Text]) -> Hospital {
  plain.read_hospital(plain.RequiredSheets {
    instruments: files[0],
    trays: files[1],
    procedures: files[2],
    needs: files[3],
  })
}

// The test has to provide a FakeDisk.
pub fn quick_reading(files: [Text], piece_size: Size) -> Hospital? {
  for at, file in files {
    Fs.files["ward/{Sheet.all[at].file_name()}"] = copy file.bytes
  }

  quick.read_hospital("ward", piece_size)
}
