// The plan that's on the page. The browser keeps it apart from the dance, and every tab shows it.
import storage
import ../rules/figure { Figure }
import ../rules/plan { Plan, Refusal, read_rows }

live slot = storage.slot("plan", Plan(), on.outside_change: catch_up())

pub var plan: Plan = @slot.value
pub live could_not_read = @slot.is_unreadable

// Why the latest change was refused, if it was.
pub var refusal: Refusal? = none

// What the browser still held when a save last failed.
var text_at_failure: Text? = none

pub fn add(figure: Figure) { change((edit plan) => plan.add(figure)) }

pub fn set_figure(at: Size, figure: Figure) { change((edit plan) => plan.set_figure(at, figure)) }

pub fn set_rows(at: Size, typed: Str) { change((edit plan) => plan.set_rows(at, read_rows(typed))) }

pub fn remove(at: Size) { change((edit plan) => plan.remove(at)) }
pub fn move(from: Size, to: Size) { change((edit plan) => plan.move(from, to)) }

fn change(make_change: fn(edit Plan) fails Refusal) {
  @refusal = none
  make_change(edit @plan) catch refusal {
    @refusal = refusal
    return
  }

  save()
}

fn stored_text() -> Text? { Storage.get(:local, "plan") }

fn save() {
  @slot.set(@plan)
  if @slot.has_failed { @text_at_failure = stored_text() }
}

// As with the dance, the plan stays if the save is cleared or can't be read, or if its own failed.
fn catch_up() {
  if @slot.has_failed { return }
  @plan = @slot.found else return
  @refusal = none
}

// A tab that's frozen doesn't hear of saves. One that failed is tried again, but not over a newer.
task look_again_on_leaving_or_return {
  loop {
    await Window.wait_for(["pagehide", "pageshow", "visibilitychange"])
    if @slot.has_failed and stored_text() == @text_at_failure { save() }
    if Window.is_visible() { @slot.read_again() }
  }
}
