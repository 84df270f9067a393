// What the report and the logbook say of a round, and the CSV that `--report` prints.
import ./puzzle { form_of }
import ./record { Entry, Record }
import ./review { Verdict }

table result_name(verdict: Verdict) -> Str {
  :proved      => "closed"
  :lucky       => "lucky"
  :wrong_fault => "wrong fault"
  :wrong_cell  => "wrong cell"
}

// Each fact as it's written. It's empty if it's unknown, or mustn't be told yet.
pub data Facts {
  case_number: Text,
  sheet: Text,
  result_name: Text,
  edits: Text,
  allowed: Text,
  exposed: Text,
  sure: Text,
  fault: Text,
}

pub fn Facts.of(entry: Entry) -> Facts {
  // Rule 8: an unfinished round's fault, and whether it's exposed or sure, are left out.
  claim if entry.outcome is none {
    result.exposed == "" and result.sure == "" and result.fault == ""
  }

  Facts {
    case_number: "{entry.case_number}",
    sheet: form_of(entry.case_number).title,
    result_name: entry.outcome.map(outcome => result_name(outcome.verdict)) else "unfinished",
    edits: "{entry.edits.size}",
    allowed: "{entry.allowed}",
    exposed: edit_number(entry.outcome?.exposed),
    sure: edit_number(entry.outcome?.sure),
    fault: entry.outcome?.fault.title else "",
  }
}

fn edit_number(number: Size?) -> Text {
  if number is some(edits) { "{edits}" } else { "" }
}

const headings = "case,sheet,result,edits,allowed,exposed,sure,fault"

// No fact has a comma or a quote in it.
fn csv_line(entry: Entry) -> Text {
  // Rule 8: an unfinished round's line has nothing under the last three headings.
  claim if entry.outcome is none { result.ends_with(",,,\n") }

  Facts { case_number, sheet, result_name, edits, allowed, exposed, sure, fault } =
    take Facts.of(entry)
  "{case_number},{sheet},{result_name},{edits},{allowed},{exposed},{sure},{fault}\n"
}

pub fn csv(record: Record) -> Text {
  var text = "{headings}\n"
  for entry in record.entries { text.add(csv_line(entry)) }
  text
}
