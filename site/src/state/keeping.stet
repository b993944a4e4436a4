// What saving the dance and saving the plan have in common. For both, the page keeps its own if the
// save is cleared or can't be read, or if its own save has failed. These differences are meant:
//
// - A plan is small and seldom changes, so it's saved at once, and another tab's is taken at once.
//   A dance changes with each beat and may be long, so saving.stet puts off both.
// - A dance can be saved without having changed, by a touch that moves nobody. So the notice that
//   it couldn't be read goes by what's shown, where the plan's goes by what's stored.
import json { Json }
import storage

// Saves to a slot, which is stored under `key`. The caller makes the slot, since `stet accept` only
// records a key that's written in that call.
pub helper keeper<T: Json + Copy + Owned>(slot: storage.slot<T>, key: Str) {
  // What the browser still held when a save last failed.
  var text_at_failure: Text? = none

  fn stored_text() -> Text? { Storage.get(:local, key) }

  pub fn save(value: T) {
    slot.set(value)
    if slot.has_failed { @text_at_failure = stored_text() }
  }

  // A save that failed is tried again, but not over a newer one.
  pub fn should_try_again() -> Bool { slot.has_failed and stored_text() == @text_at_failure }

  // A tab that's frozen, or waiting behind the Back button, doesn't hear of saves.
  task look_again_on_return {
    loop {
      await Window.wait_for(["pageshow", "visibilitychange"])
      if Window.is_visible() { slot.read_again() }
    }
  }
}
