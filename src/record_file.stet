// Keeps a record on disk. record_format.stet has the layout of its bytes, and `replace_tail` below
// has the order in which a save writes them.
//
// A game locks the file itself, whatever name it's given by, so the file is changed in place and
// never replaced.
import io
import ./record { Record, Step }
import ./record_format { Contents, Problem, Seal, decode, header, line_for }

fn open_to_read(path: Path) -> io.File {
  file = io.open(path)
  if file.stat().kind is not :file { fail Problem.not_a_record }
  file
}

// Reads a record that a game may have open.
pub fn read(path: Path) -> Record {
  claim never uses files except [files.read, io.File.sync]

  file = open_to_read(path)
  var previous: List<u8>? = none
  loop {
    bytes = file.read_all() catch io.Error { reason: :changed, .. } { continue }
    contents = decode(bytes) catch problem {
      // A read that overlaps a save can look damaged, but the next one then differs from it.
      if previous == bytes { fail problem }
      previous = bytes
      continue
    }

    // Rule 11: a power cut mustn't take back a line that's been printed.
    if contents.stage is :save {
      file.sync() catch io.Error { reason: :read_only | :unsupported, .. } {}
    }

    return contents.record
  }
}

// A record, and where it's saved.
pub type RecordFile {
  pub readonly record: Record,
  seal: Seal,
  path: Path,
  identity: io.Stat,
  leftover: List<u8>,  // The tail that an unfinished save may have written.
}

// Opens a record for a game, or begins one. Other games are kept out until the lock is dropped.
pub fn open(path: Path) -> (RecordFile, io.Lock) {
  if not io.exists(path) {
    io.save_new(path, header(Seal {}, :rest)) catch io.Error { reason: :exists, .. } {}
  }

  file = open_to_read(path)
  lock = io.lock(path, 0s) catch io.Error { reason: :busy, .. } { fail Problem.in_use }
  Contents { record, seal, stage, tail } = take decode(file.read_all())
  var opened = RecordFile { record, seal, path, identity: file.stat(), leftover: tail }

  // Rule 10: this game will show what the last one was saving, so that has to be durable.
  if stage is :save { opened.recover() }
  (opened, lock)
}

// Saves the step, which is durable once this returns.
pub fn RecordFile.add(edit self, step: Step) {
  require @record.allows(step)

  // Rule 10: the record only takes a step that's been written.
  claim if succeeds { RecordFile.replace_tail returned _ } else { @record == old @record }
  claim if succeeds { RecordFile.replace_tail never failed }

  file = @reopen()
  if not @is_intact(file) { fail file.error(:changed) }
  line = line_for(step)
  @replace_tail(file, line) catch e {
    as_cleanup(() => @take_back()) catch _ {}
    fail e
  }

  @seal = @seal.after(line)
  @record.add(step)
}

// Ends a save that an earlier game left unfinished. Its line stays if the header counts it, and is
// otherwise cut off. If that game's sync failed, only writing the header again makes it durable.
fn RecordFile.recover(edit self) { @replace_tail(@reopen(), "") }

// Undoes this game's failed save. `@seal` doesn't have its line yet, so that goes even if the
// header counts it. A file whose sync has failed has to be opened again.
fn RecordFile.take_back(edit self) { @replace_tail(@reopen(), "") }

// Opens the file that was locked, if it still has its name.
fn RecordFile.reopen(self) -> io.File {
  file = io.open_to_write(@path, create: false)
  if not file.stat().is_same_file(@identity) { fail file.error(:changed) }
  file
}

// Whether the file has just this record's lines, and nothing that another program has added.
fn RecordFile.is_intact(self, file: io.File) -> Bool {
  file.read_exact(0, @seal.end()) is some(bytes) and @seal.matches(bytes) and @has_no_addition(file)
}

// Rule 14: whether all that follows the lines that count was left by a save, and so may be cut off.
fn RecordFile.has_no_addition(self, file: io.File) -> Bool {
  var tail = List.filled(@leftover.size, u8(0))
  count = file.read_at(@seal.end(), edit tail)
  @leftover.starts_with(tail[..count]) and file.size() == @seal.end() + count
}

// Puts `line`, which may be empty, in place of whatever follows the lines of `@seal`, and makes it
// count. Each step says what a kill or a power cut leaves once that step is done. One that comes
// during a step leaves that, or what the step before it left.
fn RecordFile.replace_tail(edit self, file: io.File, line: [u8]) {
  // 1. Allow a tail. The file reads as the old lines, and its next game will call `recover`.
  file.write_at(0, header(@seal, :save))
  file.sync()

  // 2. Look for an addition, since other programs ignore the lock and that sync took time. If there
  // is one, give up. Unless a tail of the game's own is there too, go back to rest, where even a
  // short addition is damage and won't be cut off.
  if not @has_no_addition(file) {
    if @leftover.is_empty() { file.write_at(0, header(@seal, :rest)) }
    fail file.error(:changed)
  }

  // 3. Write the line as the tail. The file still reads as the old lines, even if the tail is torn.
  file.resize(@seal.end())
  @leftover = copy line
  file.write_at(@seal.end(), line)
  file.sync()

  // 4. Count the line. The file reads as the old lines and the new one, so the line is saved.
  sealed = @seal.after(line)
  file.write_at(0, header(sealed, :save))
  file.sync()
  @leftover = []

  // 5. Go back to rest. The file reads the same, so this needs no sync: if it's lost, `recover`
  // writes it again.
  file.write_at(0, header(sealed, :rest)) catch _ {}
}
