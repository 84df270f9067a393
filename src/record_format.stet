// A record's bytes: a header, and then a line of JSON for each step.
//
// The header says how many bytes of lines count, and has their checksum. It lies within one sector,
// so a write of it is all or nothing.
import crc
import json
import ./record { Record, Step }

// Why a file can't be used as a record.
pub table Problem | message: LogLine {
  not_a_record    | "isn't a record"
  damaged         | "is damaged"
  in_use          | "is in use by another game"
}

// The size and the checksum of the lines that count.
pub data Seal { size: Size = 0, checksum: u32 = 0 }

pub fn Seal.after(self, lines: [u8]) -> Seal {
  Seal { size: @size + lines.size, checksum: crc.crc32(@checksum, lines) }
}

// Where those lines end in the file.
pub fn Seal.end(self) -> Int { header_size + @size }

// Whether these bytes are a header for this seal, and then just the lines that it was made of.
pub fn Seal.matches(self, bytes: [u8]) -> Bool {
  stage_of(bytes, self) is not none and Seal {}.after(bytes[header_size..]) == self
}

// During a save, a tail may follow the lines that count, and the header may not be on the disk yet.
// At rest, nothing follows them, and they're known to be durable.
pub type Stage = rest | save

const title = "Find the Bad Formula training record, version 1: "

pub fn header(seal: Seal, stage: Stage) -> Text {
  "{title}{seal.size.zero_pad(17)} {seal.checksum.hex(8)} {stage.name}\n"
}

const header_size = header(Seal {}, :rest).size

// Returns none if the bytes don't begin with a header for this seal.
fn stage_of(bytes: [u8], seal: Seal) -> Stage? {
  Stage.all.first_where(stage => bytes.starts_with(header(seal, stage)))
}

pub fn line_for(step: Step) -> Text { "{json.encode(step)}\n" }

// No step's line is longer than this.
const max_line_bytes = 256

// Rule 14: whether the game itself could have left this tail. A power cut can garble a save's line,
// line breaks and all, but can't lengthen it, or put another record in it.
fn Stage.could_leave(self, tail: [u8]) -> Bool {
  match self {
    :rest => tail.is_empty()
    :save => tail.size <= max_line_bytes and not tail.contains(title)
  }
}

pub data Contents {
  record: Record,
  seal: Seal,
  stage: Stage,
  tail: List<u8>,  // What follows the lines that count.
}

pub fn decode(bytes: [u8]) -> Contents {
  after_title = bytes.strip_prefix(title) else fail Problem.not_a_record
  size = after_title.cut(' ').0.parse_digits(10) else fail Problem.damaged
  if size > bytes.size - header_size { fail Problem.damaged }
  lines = bytes[header_size..][..size]
  seal = Seal {}.after(lines)
  stage = stage_of(bytes, seal) else fail Problem.damaged
  tail = bytes[seal.end()..]
  if not stage.could_leave(tail) { fail Problem.damaged }

  var record = Record.new()
  for line in (lines.utf8() else fail Problem.damaged).lines() {
    step = json.decode_saved<Step>(line) catch _ { fail Problem.damaged }
    if not record.allows(step) { fail Problem.damaged }
    record.add(step)
  }

  Contents { record, seal, stage, tail }
}
