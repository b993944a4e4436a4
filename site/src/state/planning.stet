// The plan that's on the page. The browser keeps it apart from the dance, and every tab shows it.
import storage
import ../rules/figure { Figure }
import ../rules/plan { Plan, Refusal, read_rows }
import ./keeping

live slot = storage.slot("plan", Plan(), on.outside_change: catch_up())
live keeper = keeping.keeper(@slot, "plan")

pub var plan: Plan = @slot.value
pub live could_not_read = @slot.is_unreadable

// Why the latest change was refused, if it was.
pub var refusal: Refusal? = none

pub fn add(figure: Figure) { change((edit plan) => plan.add(figure)) }

pub fn set_figure(at: Size, figure: Figure) { change((edit plan) => plan.set_figure(at, figure)) }

pub fn set_rows(at: Size, typed: Str) { change((edit plan) => plan.set_rows(at, read_rows(typed))) }

pub fn remove(at: Size) { change((edit plan) => plan.remove(at)) }
pub fn move(from: Size, to: Size) { change((edit plan) => plan.move(from, to)) }

fn change(make_change: fn(edit Plan) fails Refusal) {
  @refusal = none
  make_change(edit @plan) catch refusal {
    @refusal = refusal
    return
  }

  @keeper.save(@plan)
}

fn catch_up() {
  if @slot.has_failed { return }
  @plan = @slot.found else return
  @refusal = none
}

// The dance's save doesn't wait for "pageshow". That hardly matters, since a page that comes back
// into view gets "visibilitychange" too.
task try_again_on_leaving_or_return {
  loop {
    await Window.wait_for(["pagehide", "pageshow", "visibilitychange"])
    if @keeper.should_try_again() { @keeper.save(@plan) }
  }
}
