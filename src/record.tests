import crc
import ./formula { address }
import ./helpers { accusing, editing, record_of, set }

test "a round enters the record at its first edit, or at its accusation" {
  record = record_of([editing(7, "B2", 5), accusing(3), editing(7, "B3", 6)])
  expect record.entries.map(entry => (entry.case_number, entry.edits.size)) == [(7, 2), (3, 0)]
  expect record.is_finished(3) and not record.is_finished(7) and not record.is_finished(4)
}

test "a finished round takes no more steps" {
  record = record_of([accusing(3)])
  expect not record.allows(each(accusing(3), editing(3, "B2", 5)))
}

test "a round takes no edit beyond its limit, but can still be finished" {
  record = record_of(List.filled_by(8, i => editing(3, "B2", 20 + i)))
  expect not record.allows(editing(3, "B2", 5)) and record.allows(accusing(3))
  expect not record.allows(Step { ..editing(3, "B2", 5), allowed: 9 })
}

test "the next case skips finished ones, and not unfinished ones" {
  record = record_of([accusing(5), accusing(4), editing(6, "B2", 5)])
  expect record.case_after(3) == 6 and record.case_after(6) == 7
}

test "the next case after the highest is the lowest that isn't finished" {
  highest = CaseNumber.max_value()
  expect record_of([accusing(highest), accusing(0)]).case_after(highest - 1) == 1
}

test "the trainee left off at the unfinished round that was edited last" {
  steps = [editing(3, "B2", 5), editing(6, "B2", 5), editing(3, "B3", 5), accusing(9)]
  expect record_of(steps[..2]).case_to_open() == 6
  expect record_of(steps).case_to_open() == 3
}

test "with none unfinished, the trainee left off after the round that was finished last" {
  expect record_of([]).case_to_open() is none
  steps = [editing(3, "B2", 5), accusing(4), accusing(9), accusing(3)]
  expect record_of(steps).case_to_open() == 5
}

test "a round is played again from its edits" {
  round = replay(3, [set("C4", 20), set("B2", 14)])
  expect round.edits_left() == 6 and round.shown().number(address("D11")) == 413
}

// A record names its cases by number, so if this fails, the records that people have are wrong.
test "every case keeps its sheet, its fault and its limit" {
  var checksum = u32(0)
  for number in 0..120 {
    puzzle = generate(CaseNumber(number))
    sheet = puzzle.sheet
    opening = sheet.inputs.map(input => sheet.opening.number(input.at))
    facts = "{sheet.title} {opening} {puzzle.culprit.mistake} {puzzle.edit_limit()}"
    checksum = crc.crc32(checksum, facts)
  }

  expect checksum == 2_993_517_861
}
