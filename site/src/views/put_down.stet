// The three ways to put down the bolt in hand: starting a new one, reopening a kept one, and seeing
// the example. Each first saves the name and quantity that are typed for a kept bolt.
import widgets/dialog
import widgets/toasts
import ../job
import ../rules/tray { Kept }
import ./label_fields { save_typed }

pub action start_new_bolt() {
  skip if running

  if not save_typed() or not await confirm_any_loss("Start on a new bolt?") { return }
  job.start_new_bolt()
  Window.focus(if job.is_bench_ready { "question" } else { "bench-heading" })
}

pub action reopen(kept: Kept) {
  skip if running

  if kept.bolt.number != job.bolt.number {
    if not save_typed() or not await confirm_any_loss("Reopen “{kept.name}”?") { return }
  }

  if job.reopen(kept.bolt.number) {
    Window.focus("bolt")
  } else {
    toasts.show("That bolt is no longer on the list.")
  }
}

// It's only offered while there are no readings, so none can be lost.
pub fn show_example() {
  if not save_typed() { return }
  job.show_example()
  Window.focus("verdict")
}

// Asks only if readings that aren't kept would be lost. Returns whether to go on.
fn confirm_any_loss(question: Str) -> Bool {
  if not job.has_unkept_readings { return true }
  await dialog.confirm(
    question,
    detail: "The readings in hand aren’t kept. Your own tools and nuts stay on the bench.",
    accept: "Clear the readings",
  )
}
