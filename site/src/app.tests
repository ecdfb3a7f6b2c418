// The page as a whole. Its other tests are beside what they test, or in a file named for a subject.
import test_tabs { open_tab, wait }
import ./player { fill, hole, labels, marks_on, open_slowly, play, status }
import ./rules/grid { spots }
import ./rules/level { BedId, Level }
import ./rules/setter

with test_tabs

test "the example in README.md goes as it says" {
  tab = open_slowly("/?bed=seedlings-1")
  play(tab, "3")
  expect labels(tab, "met") == "A1"
  play(tab, "B1, m, 2, Hint")
  expect marks_on(tab, "B1") == "at most 2" and status(tab).ends_with("So A2 is size 1.")
  play(tab, "Mark it")
  fill(tab, ".21 .32 213")
  play(tab, "Run the belt")
  wait(12s)
  expect status(tab).starts_with("Graded!") and tab.is_visible("Next bed")
}

// The tests of the setter don't run in a browser, so this checks that it sets the same beds there.
test "each level's last bed has the answer that the setter gave outside the browser" {
  set_time_limit(2m)
  id = BedId { level: each(Level.all), number: 100 }
  answer = setter.set(id).answer
  tab = open_tab("/?bed={id.key()}")
  for spot in spots(answer.side) {
    tab.click(hole(spot.name()))
    tab.click("Size {answer.hole(spot)}")
  }

  tab.click("Run the belt")
  tab.click("Skip to the end")
  expect status(tab).starts_with("Graded!: All {2 * id.level.side * id.level.load} potatoes")
  tab.click("Next bed")
  expect tab.address() == "/?bed={id.level.name}-1"
}

test "clicking about at random breaks nothing" {
  set_time_limit(2m)
  tab = open_slowly(each("/", "/?bed=wonky-3"), frame_rate: 2)
  tab.run_random_steps(60)
}
