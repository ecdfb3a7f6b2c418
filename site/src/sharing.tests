import test_tabs { BrowserTab, css, open_tab, wait }
import ./player {
  endings, fill, first_answer, labels, marks_of, marks_on, open_slowly, play, save_in, status,
  unread_warning,
}
import ./rules/grid { spots }

with test_tabs

type RefusingCopier {}

RefusingCopier is Copier {
  fn copy_text(self, _text: Str) -> Copier.copy_text { :refused }
}

const copied = "Link copied."
const field = "Link to this bed"

// A whole link's path and query, which is what a test's tab is opened at.
fn path_of(whole: Str) -> Text {
  ("http" | "https", some(rest)) = whole.cut_text("://") else panic("{whole} isn't a whole link")
  "/{rest.cut('/').1 else panic("{whole} has no path")}"
}

fn copy_from(tab: BrowserTab) -> Text {
  tab.click("Copy link")
  path_of(tab.copied() else panic("nothing was copied"))
}

fn link_after(bed: Str, steps: Str) -> Text {
  tab = open_tab("/?bed={bed}")
  play(tab, steps)
  copy_from(tab)
}

fn elsewhere(sent: Str) -> BrowserTab { open_tab(sent, browser: "elsewhere") }

// What's in the regions whose changes a screen reader tells of.
fn announced(tab: BrowserTab) -> Text {
  tab.texts(css("[role=status], [role=alert], [aria-live]")).join(" ")
}

const earlies_steps = "At least 2, At most 3, Size 3, B1, At least 2, At most 2, C1, At most 3"
const prize_steps = "Size 6, F6, At most 5"

test "a link carries numbers, limits, kept limits and limits that meet" {
  tab = elsewhere(link_after("earlies-3", earlies_steps))
  expect tab.address() == "/?bed=earlies-3" and status(tab).starts_with("14 holes to number")
  expect marks_of(tab, "A1 B1 C1") == ["size 3", "size 2", "at most 3"]
  expect labels(tab, "met").contains("A1")
  play(tab, "A1, Size 3, B1, At most 2")
  expect marks_of(tab, "A1 B1") == ["from 2 to 3", "at least 2"]
}

test "a link's marks and those made after them are kept, on that bed alone" {
  tab = elsewhere(link_after("prize-7", prize_steps))
  play(tab, "B1, Size 2")
  tab.visit("/?bed=prize-7")
  expect marks_of(tab, "A1 B1 F6") == ["size 6", "size 2", "at most 5"]
  tab.visit("/?bed=prize-8")
  expect tab.is_disabled("Start over") and status(tab).starts_with("36 holes to number")
}

test "a link carries repeats" {
  tab = elsewhere(link_after("wonky-12", "Size 6, B1, Size 6, E5, At least 2, At most 5"))
  expect marks_of(tab, "A1 B1 E5") == ["size 6, repeated", "size 6, repeated", "from 2 to 5"]
  expect status(tab) == "A size repeats: Look at A1 and B1."
}

test "a blank bed's link is its plain address, however the page was reached" {
  tab = open_tab("/?from=chat&bed=wonky-12#top")
  expect copy_from(tab) == "/?bed=wonky-12"
  play(tab, "Size 1")
  expect copy_from(tab) == "/?bed=wonky-12&marks=100" + "000".repeat(24)
  play(tab, "Start over")
  expect copy_from(tab) == "/?bed=wonky-12"
}

test "a link that's cut short, or is for another kind of bed, opens a blank bed and says why" {
  set_time_limit(2m)
  tab = elsewhere(
    if each(true, false) {
      whole = link_after("earlies-3", earlies_steps)
      Text(whole.first_bytes(whole.size - 1))
    } else {
      link_after("prize-7", prize_steps).replace("prize-7", "earlies-3")
    }
  )

  expect tab.address() == "/?bed=earlies-3" and status(tab).starts_with("16 holes to number")
  expect tab.is_disabled("Start over")
    and tab.is_visible(unread_warning)
    and announced(tab).contains(unread_warning)
}

test "the fullest bed fits in 150 characters" {
  set_time_limit(3m)
  tab = open_tab("/?bed=prize-7")
  for spot in spots(6) { play(tab, "{spot.name()}, l, 2, m, 5, 3") }
  sent = copy_from(tab)
  expect sent.size <= "/?bed=prize-7".size + 150
  other = elsewhere(sent)
  expect spots(6).all(spot => marks_on(other, spot.name()) == "size 3, repeated")
  play(other, "F6, Size 3")
  expect marks_on(other, "F6") == "from 2 to 5"
}

// Copies with a hint and a try on show and L waiting, and expects all three to go on.
fn copy_while_busy() -> BrowserTab {
  tab = open_slowly("/?bed=earlies-3", frame_rate: 2)
  play(tab, "Check labels, Size 3, Hint, Try row, l")
  before = (status(tab), endings(tab), save_in(tab))
  tab.click("Copy link")
  expect (status(tab), endings(tab), save_in(tab)) == before
  expect tab.is_visible(css(".hint")) and endings(tab) != ""
  expect tab.is_visible("At least… type a size")
  tab
}

test "copying leaves a hint, a try and a wait, and sends none of them" {
  tab = copy_while_busy()
  expect tab.is_visible(copied) and announced(tab).contains(copied) and not tab.is_visible(field)
  other = elsewhere(copy_from(tab))
  expect marks_on(other, "A1") == "size 3" and other.is_checked("Check labels")
  expect not other.is_visible(css(".hint")) and endings(other) == ""
  expect not other.is_visible("At least… type a size")
}

test "copying leaves a run running" {
  tab = open_slowly("/", frame_rate: 2)
  fill(tab, first_answer)
  play(tab, "r, Copy link")
  expect tab.is_visible(copied) and status(tab).starts_with("Here they come")
  wait(20s)
  expect status(tab).starts_with("Graded!")
}

test "a link that the browser won't copy is shown, until the marks change"
    with Copier = RefusingCopier {} {
  tab = copy_while_busy()
  expect announced(tab).contains("This browser wouldn't copy the link.")
  expect not tab.screen().contains("copied") and tab.is_visible(field)
  expect path_of(tab.value(field)) == "/?bed=earlies-3&marks=300" + "000".repeat(15)
  tab.press("2")
  expect tab.texts(css(".keys [aria-pressed=true]")) == ["≥2"]
  expect not tab.is_visible(field) and not announced(tab).contains("wouldn't copy")
}

test "the link that's shown is on screen, and keys pressed in it mark nothing"
    with Copier = RefusingCopier {} {
  set_time_limit(2m)
  tab = open_tab("/?bed=prize-100")
  (width, height) = each((280, 640), (1280, 800))
  tab.resize(width, height)
  play(tab, "Size 6, Copy link")
  box = tab.bounding_box(field)
  expect 0.0 <= box.y and box.y + box.height <= F64(height) + 1.0
  expect not tab.overflows_horizontally(css("html"))
  play(tab, "tab, tab, backspace, 2")
  expect tab.is_focused(field) and marks_on(tab, "A1") == "size 6"
}
