// What the report and the logbook say of a round.
import ./puzzle { form_of }
import ./record { Entry, Record }
import ./review { Verdict }

const headings = "case,sheet,result,edits,allowed,exposed,sure,fault"

table result_name(verdict: Verdict) -> Str {
  :proved      => "closed"
  :lucky       => "lucky"
  :wrong_fault => "wrong fault"
  :wrong_cell  => "wrong cell"
}

// The round's fact for each of the headings.
pub fn of(entry: Entry) -> [Text; 8] {
  // Rule 8: an unfinished round's fault, and whether it's exposed or sure, are left out.
  claim if entry.outcome is none { result[5] == "" and result[6] == "" and result[7] == "" }

  [
    "{entry.case_number}",
    form_of(entry.case_number).title,
    entry.outcome.map(outcome => result_name(outcome.verdict)) else "unfinished",
    "{entry.edits.size}",
    "{entry.allowed}",
    edit_number(entry.outcome?.exposed),
    edit_number(entry.outcome?.sure),
    entry.outcome?.fault.title else "",
  ]
}

fn edit_number(number: Size?) -> Text {
  if number is some(edits) { "{edits}" } else { "" }
}

// No fact has a comma or a quote in it.
pub fn csv(record: Record) -> Text {
  var text = "{headings}\n"
  for entry in record.entries { text.add("{of(entry).join(",")}\n") }
  text
}
