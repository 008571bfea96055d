// Keeps the records on disk, in the file `journal` in the state folder.
//
// Each line is a checksum, a space and some Records as JSON. The first line has all of them, and is
// only ever saved whole. Each later one has those that a batch changed. Their checksums start from
// the first line's, so that what's left on the disk of an older journal can't pass for one.
//
// Once a batch's line is on the disk, it's followed by a seal, which is a line with no records. So
// damage to the last batch doesn't look like a write that a crash cut short.
import crc
import io
import json
import ./journal_file { JournalFile }
import ./records { Records }

// The journal is rewritten once its changes outgrow both this and its first line.
const min_rewrite_bytes = 4096

pub data Damaged { line_number: Int }

Damaged is Shown {
  fn text(self) -> LogLine { "the journal is damaged at line {@line_number}" }
}

pub type Journal { file: JournalFile, records: Records, seed: u32, room_left: Int }

// Returns no records if there's no journal yet.
pub fn load(folder: Path) -> Records {
  path = journal_file.path_in(folder)
  parse(io.read(path) catch io.Error { reason: :missing, .. } { return Records {} })
}

// Replaces the journal with one that has just these records.
pub fn Journal.create(folder: Path, take records: Records) -> Journal {
  body = json.encode(records)
  file = JournalFile.create(folder, line_for(body, 0))
  Journal { file, records, seed: crc.crc32(0, body), room_left: room_after(body) }
}

fn room_after(first_body: Str) -> Int { max(first_body.size, min_rewrite_bytes) }

// Saves those of the records that have changed, and returns once they'd survive a power cut. Most
// check-ins change nothing, and cost no write. It fails if somebody else has changed the state,
// even then. After a failure, the Journal mustn't be used again.
pub fn Journal.save(edit self, take latest: Records) {
  // Rule 13, changed state
  claim if succeeds { JournalFile.check returned _ }

  @write_changes(latest) catch e {
    @file.check()  // If that's why the write failed, say so.
    fail e
  }

  @file.check()
}

fn Journal.write_changes(edit self, take latest: Records) {
  latest.rollouts.retain((model, record) => @records.rollouts.get(model) != record)
  latest.terminals.retain((id, record) => @records.terminals.get(id) != record)
  if latest.rollouts.is_empty() and latest.terminals.is_empty() { return }

  (line, seal) = (line_for(json.encode(latest), @seed), seal_for(@seed))
  merge(edit @records, latest)
  if line.size + seal.size > @room_left {
    body = json.encode(@records)
    @file.rewrite(line_for(body, 0))
    (@seed, @room_left) = (crc.crc32(0, body), room_after(body))
    return
  }

  // Each line is synced by itself, or a power cut could keep a seal and tear the line before it.
  @file.append(line)
  @file.append(seal)
  @room_left -= line.size + seal.size
}

fn merge(edit records: Records, changes: Records) {
  for model, record in changes.rollouts { records.rollouts[model] = record }
  for id, record in changes.terminals { records.terminals[id] = record }
}

fn checksum(body: [u8], seed: u32) -> Text { Int(crc.crc32(seed, body)).hex(8) }

fn line_for(body: Str, seed: u32) -> Text { "{checksum(body, seed)} {body}\n" }

fn seal_for(seed: u32) -> Text { line_for(json.encode(Records {}), seed) }

fn checked_body(line: [u8], seed: u32) -> [u8]? {
  (stated, some(body)) = line.cut(' ') else return none
  if stated == checksum(body, seed).bytes { body } else { none }
}

// Bad lines at the end are a write that a crash cut short, whose answers were never sent. A bad
// line anywhere else is damage, and carrying on could forget a permission or a failure.
fn parse(contents: [u8]) -> Records {
  var records = Records {}, seed = u32(0), first_bad_line: Int? = none
  for index, line in contents.split('\n').list() {
    line_number = index + 1
    body = checked_body(line, seed) else {
      // Damage to a line's end joins its seal to it.
      if index == 0 or line.ends_with(seal_for(seed).trim_end()) { fail Damaged { line_number } }
      first_bad_line = first_bad_line else line_number
      continue
    }

    if first_bad_line is some(bad) { fail Damaged { line_number: bad } }
    if index == 0 { seed = crc.crc32(0, body) }
    merge(edit records, json.decode_saved<Records>(body) catch _ { fail Damaged { line_number } })
  }

  records
}
