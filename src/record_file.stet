// Keeps a record on disk, as a header and then a line of JSON for each step.
//
// A game locks the file itself, whatever name it's given by, so the file is changed in place and
// never replaced. The header says how many bytes of lines count, and has their checksum. It lies
// within one sector, so a write of it is all or nothing.
import crc
import io
import json
import ./record { Record, Step }

pub table Problem | message: LogLine {
  not_a_record    | "isn't a record"
  damaged         | "is damaged"
  in_use          | "is in use by another game"
}

// The size and the checksum of the lines that count.
data Seal { size: Size = 0, checksum: u32 = 0 }

fn Seal.after(self, lines: [u8]) -> Seal {
  Seal { size: @size + lines.size, checksum: crc.crc32(@checksum, lines) }
}

// Where those lines end in the file.
fn Seal.end(self) -> Int { header_size + @size }

// During a save, another line may follow those that count, and the header may not be on the disk
// yet. At rest, nothing follows them, and they're known to be durable.
type Stage = rest | save

const title = "Find the Bad Formula training record, version 1: "

fn header(seal: Seal, stage: Stage) -> Text {
  "{title}{seal.size.zero_pad(17)} {seal.checksum.hex(8)} {stage.name}\n"
}

const header_size = header(Seal {}, :rest).size

// No step's line is longer than this.
const max_line_bytes = 256

// Rule 14: whether an interrupted save could have left these bytes. A power cut can garble its
// line, line breaks and all, but can't lengthen it, or put another record in it.
fn could_be_leftover(tail: [u8]) -> Bool {
  tail.size <= max_line_bytes and not tail.contains(title)
}

fn decode(contents: [u8]) -> (Record, Seal) {
  rest = contents.strip_prefix(title) else fail Problem.not_a_record
  size = rest.cut(' ').0.parse_digits(10) else fail Problem.damaged
  if size > contents.size - header_size { fail Problem.damaged }
  lines = contents[header_size..][..size]
  seal = Seal {}.after(lines)
  tail = contents[seal.end()..]
  is_whole = (contents.starts_with(header(seal, :save)) and could_be_leftover(tail))
    or (contents.starts_with(header(seal, :rest)) and tail.is_empty())
  if not is_whole { fail Problem.damaged }

  var record = Record.new()
  for line in (lines.utf8() else fail Problem.damaged).lines() {
    step = json.decode_saved<Step>(line) catch _ { fail Problem.damaged }
    if not record.allows(step) { fail Problem.damaged }
    record.add(step)
  }

  (record, seal)
}

fn open_to_read(path: Path) -> io.File {
  file = io.open(path)
  if file.stat().kind is not :file { fail Problem.not_a_record }
  file
}

// Reads a record that a game may have open.
pub fn read(path: Path) -> Record {
  claim never uses files except [files.read, io.File.sync]

  file = open_to_read(path)
  var previous: List<u8>? = none
  loop {
    contents = file.read_all() catch io.Error { reason: :changed, .. } { continue }
    (record, seal) = decode(contents) catch problem {
      // A read that overlaps a save can look damaged, but the next one then differs from it.
      if previous == contents { fail problem }
      previous = contents
      continue
    }

    // Rule 11: a power cut mustn't take back a line that's been printed.
    if not contents.starts_with(header(seal, :rest)) {
      file.sync() catch io.Error { reason: :read_only | :unsupported, .. } {}
    }

    return record
  }
}

// A record, and where it's saved.
pub type RecordFile {
  pub readonly record: Record,
  seal: Seal,
  path: Path,
  identity: io.Stat,
  leftover: List<u8>,  // What an unfinished save may have written after the lines that count.
}

// Opens a record for a game, or begins one. Other games are kept out until the lock is dropped.
pub fn open(path: Path) -> (RecordFile, io.Lock) {
  if not io.exists(path) {
    io.save_new(path, header(Seal {}, :rest)) catch io.Error { reason: :exists, .. } {}
  }

  file = open_to_read(path)
  lock = io.lock(path, 0s) catch io.Error { reason: :busy, .. } { fail Problem.in_use }
  contents = file.read_all()
  (record, seal) = decode(contents)
  leftover = contents[seal.end()..]
  var opened = RecordFile { record, seal, path, identity: file.stat(), leftover }

  // Rule 10: this game will show what the last one was saving. If that one's sync failed, only
  // writing the header again makes it durable.
  if not contents.starts_with(header(seal, :rest)) { opened.append(opened.reopen(), "") }
  (opened, lock)
}

// Saves the step, which is durable once this returns.
pub fn RecordFile.add(edit self, step: Step) {
  require @record.allows(step)

  // Rule 10: the record only takes a step that's been written.
  claim if succeeds { RecordFile.append returned _ } else { @record == old @record }
  claim if succeeds { RecordFile.append never failed }

  file = @reopen()
  if not @is_intact(file) { fail file.error(:changed) }
  line = "{json.encode(step)}\n"
  @append(file, line) catch e {
    // Takes back whatever was written. A file whose sync has failed has to be opened again.
    as_cleanup(() => @append(@reopen(), "")) catch _ {}
    fail e
  }

  @seal = @seal.after(line)
  @record.add(step)
}

// Opens the file that was locked, if it still has its name.
fn RecordFile.reopen(self) -> io.File {
  file = io.open_to_write(@path, create: false)
  if not file.stat().is_same_file(@identity) { fail file.error(:changed) }
  file
}

// Whether the file has just this record's lines, and nothing that another program has added.
fn RecordFile.is_intact(self, file: io.File) -> Bool {
  file.read_exact(0, @seal.end()) is some(contents)
    and Stage.all.any(stage => contents.starts_with(header(@seal, stage)))
    and Seal {}.after(contents[header_size..]) == @seal
    and @has_no_addition(file)
}

// Rule 14: whether all that follows the lines that count was left by a save, and so may be cut off.
fn RecordFile.has_no_addition(self, file: io.File) -> Bool {
  var tail = List.filled(@leftover.size, u8(0))
  count = file.read_at(@seal.end(), edit tail)
  @leftover.starts_with(tail[..count]) and file.size() == @seal.end() + count
}

// Makes the file hold the sealed lines and then this one. If it stops at any point, the file reads
// as it did before, or with the whole line.
fn RecordFile.append(edit self, file: io.File, line: [u8]) {
  commit(file, @seal)

  // Other programs ignore the lock, and may have added something during that sync.
  if not @has_no_addition(file) {
    if @leftover.is_empty() { file.write_at(0, header(@seal, :rest)) }
    fail file.error(:changed)
  }

  file.resize(@seal.end())
  @leftover = copy line
  file.write_at(@seal.end(), line)
  file.sync()
  commit(file, @seal.after(line))
  @leftover = []

  // The line is saved now. If this is lost, the next game to open the record writes it again.
  file.write_at(0, header(@seal.after(line), :rest)) catch _ {}
}

fn commit(file: io.File, seal: Seal) {
  file.write_at(0, header(seal, :save))
  file.sync()
}
