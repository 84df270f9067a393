import ./formula { address }
import ./helpers { set, short_name, small_puzzle }
import ./puzzle { CaseNumber, generate, plant }
import ./round { played_by_the_book }
import ./sheet { Edit }
import ./suspects { Fault }

// A round in which the subtotal stops short of row 4.
fn after(edits: [Edit]) -> Round {
  var round = Round.new(small_puzzle("D5 =SUM(D2:D3)"))
  for change in edits { round.make_edit(change) }
  round
}

fn ruled_out_by(round: Round, experiment: Size?) -> List<Text> {
  findings = findings_of(round).filter(finding => finding.alibi?.experiment == experiment)
  findings.map(finding => short_name(finding.suspect))
}

fn verdict(take round: Round, name: Str, fault: Fault) -> Verdict {
  accuse(round, Answer { at: address(name), fault }).verdict()
}

test "with no experiments, nothing is ruled out" { expect ruled_out_by(after([]), none).size == 12 }

test "a suspect is ruled out by the first experiment that contradicts it" {
  round = after([set("B2", 5), set("C2", 11), set("B4", 1)])
  expect ruled_out_by(round, 0) == ["D2 =40", "D2 =B3*C2", "D3 =B2*C3", "D5 =100", "D7 =100"]
  expect ruled_out_by(round, 1).is_empty()
  expect ruled_out_by(round, 2)
    == ["D3 =60", "D4 =0", "D6 =0", "D6 =ROUND(D5*0%)", "D7 =D5+D6", "D7 =D5-D4"]

  expect ruled_out_by(round, none) == ["D5 =SUM(D2:D3)"]
}

test "an alibi names the first total that would have been different" {
  finding = findings_of(after([set("B2", 5)]))[0]
  expect short_name(finding.suspect) == "D2 =40"
  expect finding.alibi == Alibi { experiment: 0, at: address("D2"), predicted: 40, seen: 50 }
}

test "both the cell and the fault have to be right" {
  round = after([set("B2", 5), set("B4", 1)])
  expect verdict(round, "D5", :short_range) == :proved
  expect verdict(round, "D5", :pasted_constant) == :wrong_fault
  expect verdict(round, "D7", :short_range) == :wrong_cell
}

test "a right answer is only lucky while another still fits" {
  // The subtotal didn't move, but it wouldn't have if it had been pasted either.
  round = after([set("B4", 1)])
  expect ruled_out_by(round, none) == ["D5 =100", "D5 =SUM(D2:D3)"]
  expect verdict(round, "D5", :short_range) == :lucky
}

// Case 38 has 50 guests in B7 and a fee of $50 in B5, which none of these edits touches.
test "a case isn't closed while a fee could have been taken for the number of guests" {
  puzzle = plant(generate(38).sheet, suspects => {
    suspects.find_where(suspect => short_name(suspect) == "D3 =B3+C3*50") else panic("not listed")
  })

  var round = Round.new(puzzle else panic("it has no solution"))
  for change in [set("B7", 55), set("B2", 30), set("C4", 10), set("D9", 10)] {
    round.make_edit(change)
  }

  expect verdict(round, "D3", :pasted_constant) == :lucky
  expect ruled_out_by(round, none) == ["D3 =70", "D3 =B3+C3*B5", "D3 =B3+C3*50"]
}

test "a case's solution proves whichever suspect is planted" (number: CaseNumber, choice: u8) {
  sheet = generate(number).sheet
  puzzle = plant(sheet, suspects => Int(choice) % suspects.size) else panic("it has no solution")
  expect accuse(played_by_the_book(puzzle), puzzle.culprit.answer()).verdict() == :proved
}

// The edits that exposed the fault and made it sure. The accusation is a wrong one.
fn measures(edits: [Edit]) -> (Size?, Size?) {
  review = accuse(after(edits), Answer { at: address("D2"), fault: :wrong_sign })
  (review.exposed_at(), review.sure_at())
}

test "a round may be exposed before it's sure, or never" {
  expect measures([]) == (none, none)
  expect measures([set("B2", 5)]) == (none, none)
  expect measures([set("B4", 1)]) == (1, none)
  expect measures([set("B4", 1), set("B2", 5), set("B3", 7)]) == (1, 2)
}

test "a round stays exposed when the number is put back" {
  expect measures([set("B4", 1), set("B4", 0)]) == (1, none)
}
