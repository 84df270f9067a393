// Runs the built program on a record of 1,000 rounds. The record is written out here, so this also
// checks that a file in the first version's format still opens.
import crc
import exec
import io
import ./game { program }

// Each round is a copy of one in case 3. Only that one is opened, so the others needn't fit.
fn write_record() {
  var lines = ""
  for number in 0..1000 {
    step = `{"case_number":` + "{number}" + `,"allowed":8,"action":`
    for quantity in 14..22 {
      lines.add(step + `{"edited":{"at":{"column":1,"row":2},"number":` + "{quantity}}}}\n")
    }

    lines.add(step + `{"accused":{"accusation":{"at":{"column":3,"row":2},"fault":"wrong_row"},`)
    lines.add(`"verdict":"lucky","exposed":1,"fault":"wrong_row"}}}` + "\n")
  }

  seal = "{lines.size.zero_pad(17)} {crc.crc32(0, lines).hex(8)}"
  io.save("ada", "Find the Bad Formula training record, version 1: {seal} rest\n{lines}")
}

fn check_last_round(expected: Str) {
  report = exec.output("{program()} --report ada")
  if report.lines().size != 1002 or not report.lines()[1001].starts_with(expected) {
    panic("the report ends with {report.last_bytes(100)}")
  }
}

fn main() {
  write_record()
  var playing = game.start("{program()} --record ada")
  playing.press("", "Case 1000")
  playing.press("\r7\r", "→ $7")
  check_last_round("1000,quarterly budget,unfinished,1,")

  second = exec.run("{program()} --record ada")
  if not (second.status is :exited(1) and second.error.contains("in use")) {
    panic("a second game wasn't kept out")
  }

  playing.kill()
  playing = game.start("{program()} --record ada")
  playing.press("", "Case 1000")
  playing.press("\r", "→ $7")

  // Making every case again would take seconds for each key.
  started = Clock.monotonic()
  playing.press("r", "Solved 1000 of 1000")
  for row in 1..=100 { playing.press("j", ">{row} ") }
  playing.press("\x1b[F", ">1000 ")
  playing.press("\x1b[Hjjj\r", "D2 had a wrong row")
  playing.press("p", "Practice")
  playing.press("r\x1b[Fp", "Finish case 1000")
  playing.press("\x1b[Hjjjp", "8 edits left")
  elapsed = Clock.monotonic() - started
  if elapsed > 10s { panic("the logbook took {elapsed}") }
  playing.quit()
}
