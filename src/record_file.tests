import file_details
import json
import system { FakeDisk }
import ./helpers { accusing, editing, record_of, set }
import ./formula { Address, max_columns, max_rows }
import ./puzzle { CaseNumber }
import ./record { Outcome }
import ./suspects { Answer }

with Fs, Disk, FileInfo, FileControl = FakeDisk.new()

const title = "Find the Bad Formula training record, version 1: "

// Enough steps to fill several sectors.
fn some_steps() -> List<Step> {
  [
    editing(3, "C4", 20),
    accusing(4),
    editing(6, "C5", 20),
    editing(3, "B2", 14),
    accusing(5),
    accusing(3),
  ]
}

fn save_all(wanted: [Step]) {
  var (file, _lock) = open("record")
  for step in wanted { file.add(step) }
}

test "a missing file begins an empty record" {
  expect open("record").0.record == Record.new()
  expect read("record") == Record.new()
}

test "a record is read back as it was saved, however many games it took" {
  steps = some_steps()
  split = each(0..=steps.size)
  save_all(steps[..split])
  save_all(steps[split..])
  expect read("record") == record_of(steps)
}

test "a record that's open can be read, but not opened again by any name" {
  steps = some_steps()
  save_all(steps)
  file_details.make_symlink("record", "link")
  _game = open("record")
  expect read("record") == record_of(steps)
  expect open("record") fails Problem.in_use
  expect open("link") fails Problem.in_use
}

fn expect_refusal(contents: [u8], problem: Problem) {
  Fs.files["record"] = copy contents
  expect read("record") fails Problem(found) and found == problem
  expect open("record") fails Problem(found) and found == problem
  expect Fs.files["record"] == contents
}

test "another kind of file is refused, and left as it was" {
  expect_refusal(each("", "hello", "hello\n"), :not_a_record)
}

test "a record is refused if any byte is changed, or if it's cut short or added to" {
  steps = some_steps()
  save_all(steps[..2])
  whole = copy Fs.files["record"]
  for at in 0..whole.size {
    problem = if at < title.size { Problem.not_a_record } else { Problem.damaged }
    var changed = copy whole
    changed[at] ^= 1
    expect_refusal(changed, problem)
    expect_refusal(whole[..at], problem)
  }

  expect_refusal(concat([whole, "\n"]), :damaged)
}

test "a right checksum doesn't excuse a step that can't be" {
  line = "{json.encode(accusing(3))}\n"
  lines = each("hello\n", line.repeat(2))
  expect_refusal("{header(Seal {}.after(lines), :rest)}{lines}", :damaged)
}

test "a save that fails at any point leaves the file as it was, and can be tried again" {
  steps = some_steps()
  save_all(steps[..5])
  before = copy Fs.files["record"]
  var (file, _lock) = open("record")
  Fs.failing_changes = [each(0..7)]
  expect file.add(steps[5]) fails io.Error { .. }
  expect Fs.files["record"] == before and file.record == record_of(steps[..5])

  file.add(steps[5])
  Disk.restart(0)
  expect read("record") == record_of(steps)
}

test "a power cut at any point keeps what was saved, and at most the step that was being saved" {
  set_time_limit(120s)
  steps = some_steps()
  var saved = 0
  Fs.garbles_torn_writes = true
  Disk.power_loss_after = each(0..60)
  {
    var (file, _lock) = open("record")
    for step in steps {
      file.add(step)
      saved += 1
    }
  } catch _ {}

  Disk.restart(each(0..6))
  kept = copy open("record").0.record
  if kept != record_of(steps[..saved]) { saved += 1 }
  expect kept == record_of(steps[..saved])

  save_all(steps[saved..])
  expect read("record") == record_of(steps)
}

test "nothing is saved to a file that was replaced or changed during the game" {
  steps = some_steps()
  save_all(steps[..2])
  whole = copy Fs.files["record"]
  var (file, _lock) = open("record")
  if each(true, false) {
    io.save("record", whole)
  } else {
    io.open_to_write("record").write_at(each(0, header(Seal {}, :rest).size), "hello")
  }

  before = copy Fs.files["record"]
  expect file.add(steps[2]) fails io.Error { reason: :changed, .. }
  expect Fs.files["record"] == before
}

test "a record that's made read-only can be read, and saved to once it can be written" {
  var (file, _lock) = open("record")
  file_details.chmod("record", 0o444)
  expect read("record") == Record.new()
  expect file.add(accusing(3)) fails io.Error { reason: :denied, .. }
  file_details.chmod("record", 0o644)
  file.add(accusing(3))
}

test "a save doesn't undo steps that its game doesn't know of" {
  steps = some_steps()
  var (file, _lock) = open("record")
  var ahead = copy file
  ahead.add(steps[0])
  expect file.add(steps[1]) fails io.Error { reason: :changed, .. }
  expect read("record") == record_of(steps[..1])
}

// Unlike `editing`, this doesn't take the time to make the case.
fn first_edit(case_number: CaseNumber) -> Step {
  Step { case_number, allowed: 8, action: :edited(set("B2", 5)) }
}

// What another program might add to the end of a record.
type Addition = line_break | zero | note | step | record

fn Addition.bytes(self) -> List<u8> {
  line = "{json.encode(first_edit(99))}\n"
  text: Text = match self {
    :line_break => "\n"
    :zero => "\0"
    :note => "Ada did well today.\n"
    :step => line
    :record => "{header(Seal {}.after(line), :rest)}{line}"
  }

  text.into_bytes()
}

// The disk fails at most twice in a save, each time after this many more changes.
type Failures = List<Changes> where it.size <= 2
type Changes = Int where 0 <= it <= 7
type Event = save(Failures) | add(Addition) | cut_back
type Events = List<Event> where it.size <= 12

fn play_out(events: [Event]) {
  var (file, _lock) = open("record")
  var added = 0
  for i, event in events {
    before = copy Fs.files["record"]
    match event {
      :add(addition) => {
        Fs.files["record"].extend(addition.bytes())
        added += addition.bytes().size
      }
      :cut_back => Fs.files["record"].truncate(before.size - replace(edit added, 0))
      :save(failures) => {
        step = first_edit(CaseNumber(i))
        if added > 0 {
          expect file.add(step) fails io.Error { reason: :changed, .. }
          expect Fs.files["record"] == before
        } else if not failures.is_empty() {
          Fs.failing_changes = failures.map(changes => Int(changes))
          file.add(step) catch _ {}
          Fs.failing_changes = []
        } else if read("record") == file.record {
          file.add(step)
          expect read("record") == file.record
        }
      }
    }
  }
}

test "a game saves just when nothing has been added to its record" (events: Events) {
  run_as_written()  // The events hold this test's faults.
  play_out(events)
}

test "a game tells an addition from what its own failed save has left" {
  failures: Failures = [each(0..=7), each(0..3)]
  play_out([:save(failures), :add(each(Addition.all)), :save([]), :cut_back, :save([])])
}

// A record of one edit, with these bytes left after it by an interrupted save. The first version of
// the game left its records like this too.
fn interrupted(leftover: [u8]) -> List<u8> {
  line = "{json.encode(first_edit(3))}\n"
  concat([header(Seal {}.after(line), :save), line, leftover])
}

fn expect_recovery(leftover: [u8]) {
  Fs.files["record"] = interrupted(leftover)
  expect read("record") == record_of([first_edit(3)])
  save_all([first_edit(4)])
  expect read("record") == record_of([first_edit(3), first_edit(4)])
}

// Generated bytes may hold a record's title, which no save leaves.
fn expect_recovery_unless_titled(leftover: [u8]) {
  if leftover.contains(title) {
    expect_refusal(interrupted(leftover), :damaged)
  } else {
    expect_recovery(leftover)
  }
}

fn longest_line() -> Text {
  at = Address { column: max_columns - 1, row: max_rows }
  most = at.column * at.row  // A case allows fewer edits than it has inputs.
  outcome = Outcome {
    accusation: Answer { at, fault: :pasted_constant },
    verdict: :wrong_fault,
    exposed: most,
    sure: most,
    fault: :pasted_constant,
  }

  step = Step { case_number: CaseNumber.max_value(), allowed: most, action: :accused(outcome) }
  "{json.encode(step)}\n"
}

test "an interrupted save of any step opens, whatever a power cut has made of its line" (
  step: Step,
  garbage: List<u8>,
) {
  line = "{json.encode(step)}\n"
  expect_recovery(line)
  expect_recovery_unless_titled(concat([garbage, line]).first_items(line.size))
}

test "after any part of a line, even the shortest record with a round in it is refused" {
  line = longest_line()
  for written in 0..=line.size {
    expect_recovery(line[..written])
    expect_refusal(interrupted(concat([line[..written], Addition.record.bytes()])), :damaged)
  }
}

test "no more than 256 bytes are ever taken for what a save left" (addition: List<u8>, fill: u8) {
  padded = addition + List.filled(257, fill)
  expect_recovery_unless_titled(padded[..256])
  expect_refusal(interrupted(padded[..257]), :damaged)
  expect_refusal(interrupted(padded), :damaged)
}
