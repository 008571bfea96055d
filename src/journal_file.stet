// The file `journal` in the state folder, which nobody else may change while the worker runs.
import crc
import file_details
import io
import unix { Metadata }

pub data Changed {}

Changed is Shown {
  fn text(self) -> LogLine {
    "its state was changed while it ran: the folder or the journal was moved, replaced or edited"
  }
}

pub type JournalFile {
  folder: Path,
  folder_stat: io.Stat,
  file: io.File,

  // These two are of all that the worker has written to the file.
  size: Int = 0,
  checksum: u32 = 0,

  metadata: Metadata,  // from when the file was last known to hold just that
}

pub fn path_in(folder: Path) -> Path { "{folder}/journal" }

fn draft_in(folder: Path) -> Path { "{folder}/.journal.draft" }

// Replaces any journal that's there. After a crash it has the old contents or the new.
pub fn JournalFile.create(folder: Path, contents: Str) -> JournalFile {
  draft = write_draft(folder, contents)
  publish_draft(folder)
  draft
}

// The same, for a journal that's in use. It isn't an `io.save`, which would erase a change that
// came while it was writing.
pub fn JournalFile.rewrite(edit self, contents: Str) {
  @check()
  draft = write_draft(@folder, contents)
  @check()
  publish_draft(@folder)
  self = draft
}

fn write_draft(folder: Path, contents: Str) -> JournalFile {
  folder_stat = io.stat(folder) else fail Changed {}
  io.remove(draft_in(folder), durable: false)  // A crash may have left one.
  file = io.create_new(draft_in(folder), replacing: path_in(folder))
  metadata = file_details.metadata_of(file)
  var draft = JournalFile { folder, folder_stat, file, metadata }
  draft.write(contents)
  draft
}

fn publish_draft(folder: Path) {
  io.rename(draft_in(folder), path_in(folder), durable: false)  // Its contents are synced already.
  io.sync_parent(path_in(folder))
}

// Returns once the text would survive a power cut.
pub fn JournalFile.append(edit self, text: Str) {
  @check()
  @write(text)
}

fn JournalFile.write(edit self, text: Str) {
  @file.add(text)
  @metadata = file_details.metadata_of(@file)
  @size += text.size
  @checksum = crc.crc32(@checksum, text)
  @file.sync()
}

// Fails unless the next start would find this same folder and file, with just what was written.
pub fn JournalFile.check(edit self) {
  folder_stat = io.stat(@folder) else fail Changed {}
  if not folder_stat.is_same_file(@folder_stat) { fail Changed {} }

  found = file_details.metadata(path_in(@folder), follow: false) else fail Changed {}
  if not found.is_same_file(@metadata) or found.size != @size { fail Changed {} }
  if found.changed == @metadata.changed { return }

  // Any write moves that time, but so can a backup, as by making a hard link.
  var checksum = u32(0)
  @file.read_with(chunk => { checksum = crc.crc32(checksum, chunk) })
  if checksum != @checksum { fail Changed {} }
  @metadata = found
}
