// The state of the whole game. This module knows nothing about the screen.
import ./desk { Desk }
import ./puzzle { CaseNumber, generate }
import ./round { Round }

pub data App { case_number: CaseNumber, desk: Desk }

pub fn App.new(case_number: CaseNumber) -> App {
  App { case_number, desk: Desk.new(Round.new(generate(case_number))) }
}
