import ./formula { address }
import ./helpers { cell, set, small_order }

fn written(suspects: [Suspect]) -> List<Text> {
  suspects.map(suspect => {
    "{suspect.mistake.at} {suspect.fault.title} {suspect.mistake.formula.written()}"
  })
}

test "the suspects are the slips that the opening numbers hide" {
  expect written(lineup(small_order())) == [
    "D2 pasted constant =40",
    "D2 wrong row =B3*C2",
    "D3 pasted constant =60",
    "D3 wrong row =B2*C3",
    "D4 pasted constant =0",
    "D5 pasted constant =100",
    "D5 short range =SUM(D2:D3)",
    "D6 pasted constant =0",
    "D6 pasted constant =ROUND(D5*0%)",
    "D7 pasted constant =100",
    "D7 wrong sign =D5+D6",
    "D7 wrong row =D5-D4",
  ]
}

test "a short range is given away by filling in the row that it leaves out" {
  suspects = lineup(small_order()).filter(suspect => suspect.fault is :short_range)
  expect suspects.map(suspect => suspect.giveaway) == [set("B4", 5)]
}

test "a slip that no edit can expose isn't a suspect" {
  var sheet = Sheet.new("Nothing times anything")
  sheet.add_input(address("B2"), "Price", :dollars, 5)
  sheet.add_total(address("C2"), "Free", "nothing", :times(cell("B2"), :constant(0)))
  expect lineup(sheet).is_empty()
}

test "a sum along a row may lose its first cell, or read a row with the same total" {
  var sheet = Sheet.new("Two rows")
  for (name, number) in [("B2", 0), ("C2", 30), ("B3", 10), ("C3", 20), ("B4", 1), ("C4", 2)] {
    sheet.add_input(address(name), name, :dollars, number)
  }

  sheet.add_total(address("D2"), "Total", "the row's sum", :sum(address("B2"), address("C2")))
  expect written(lineup(sheet))
    == ["D2 pasted constant =30", "D2 short range =SUM(C2:C2)", "D2 wrong row =SUM(B3:C3)"]
}

test "a count of 20 may be taken for $20, but not for 20%" {
  var sheet = Sheet.new("Mixed column")
  sheet.add_input(address("B2"), "Guests", :count, 20)
  sheet.add_input(address("B3"), "Ticket", :dollars, 20)
  sheet.add_input(address("B4"), "Tax rate", :percent, 20)
  sheet.add_total(address("C4"), "Income", "guests × ticket", :times(cell("B2"), cell("B3")))
  expect written(lineup(sheet))
    == ["C4 pasted constant =400", "C4 wrong row =B3*B3", "C4 wrong row =B2*B2"]
}

test "a trial stays within its input's range" {
  var sheet = Sheet.new("Nearly full")
  sheet.add_input(address("B2"), "Guests", :count, 90)
  expect trial_edits(sheet) == [set("B2", 95)]
}
