// Opening the bed that the address names, and asking before a link's marks replace the player's.
import router
import widgets/dialog
import widgets/toasts
import ./game
import ./progress { Progress }
import ./rules/level { BedId }
import ./rules/notation
import ./rules/sheet { Sheet }
import ./work

pub fn bed() -> BedId? { BedId.parse(try router.query("bed")) }

task follow_address {
  restart on router.query("bed"), router.query("marks")

  if bed() is some(wanted) {
    game.open(wanted)
    digits = router.query("marks") else return
    await take_linked_marks(digits)
  } else if router.query("bed") is not none {
    toasts.show("That link doesn't lead to a bed.", kind: :warning)
  }

  // A link's marks leave the address, or a reload would put them over the player's later work.
  router.replace("?bed={work.bed_id.key()}")
}

fn take_linked_marks(digits: Str) {
  claim never uses Progress.keep except [put_on_bed]

  // The warning stays until it's dismissed, since a link is often opened behind another tab.
  linked = notation.read_marks(digits, work.sheet.side, work.sheet.widest)
    else return toasts.show("That link's marks couldn't be read.", kind: :warning, duration: 0s)

  if game.is_blank or linked == work.sheet or await ask_to_replace() { put_on_bed(linked) }
}

fn put_on_bed(linked: Sheet) {
  if game.is_blank { work.mark(linked) } else { work.replace(linked) }
}

// Undo would bring the player's marks back, but only until the bed next changes.
fn ask_to_replace() -> Bool {
  game.stop_waiting()
  await dialog.confirm(
    "Replace your marks on this bed?",
    detail: "This link has marks on it, and you already have different ones here.",
    accept: "Use the link's",
    decline: "Keep mine",
    is_destructive: true,
  )
}
