import test_tabs { open_tab, wait }
import ./player { filled, first_answer, play }

// It plays nothing. The tests read the calls that were made to it.
type SilentSpeaker {}

SilentSpeaker is Speaker {
  fn play(self, _context: AudioContext, _pitch: F64, _delay: F64, _length: F64, _slide: F64) {}
}

with test_tabs, Speaker = SilentSpeaker {}

fn heard() -> List<Int> {
  Speaker.play.calls.map(call => call.args.pitch.round().to_int_clamped(0, 20000))
}

// The first bed has four potatoes of each size.
const plops = [440, 440, 440, 440, 523, 523, 523, 523, 587, 587, 587, 587]
const fanfare_notes = [523, 659, 784, 1047]

test "each potato plops once, at its size's pitch, and only a right answer gets the fanfare" {
  rows = each(first_answer, "321 213 132")
  play(filled(rows), "Run the belt")
  wait(12s)
  expect heard()[..12].sorted() == plops
  expect heard()[12..] == if rows == first_answer { fanfare_notes[..] } else { [] }
}

test "skipping a run skips its plops" {
  play(filled(first_answer), "Run the belt, Skip to the end")
  wait(12s)
  expect heard() == fanfare_notes
}

test "nothing plays once the sound is switched off" {
  play(filled(first_answer), "Run the belt, Sound")
  wait(12s)
  expect heard() == []
}

test "the sound stays off once it's switched off" {
  tab = open_tab("/")
  expect tab.attribute("Sound", "aria-pressed") == "true"
  tab.click("Sound")
  tab.reload()
  expect tab.attribute("Sound", "aria-pressed") == "false"
}
