// The button that explains the page.
import icons { Icon }
import widgets/dialog
import widgets/shortcuts
import ../state/keys

pub view Help() {
  var is_open = false

  <button class="ghost icon" aria-label="How it works" on.click={@is_open = true}>
    <Icon name={icons.info}/>
  </button>
  if @is_open {
    <dialog.Dialog aria-labelledby="help-title" on.close={@is_open = false}>
      <h2 id="help-title" tabindex="-1" autofocus>"How it works"</h2>
      <p>
        "When two dancers pass, their ribbons cross on the pole, and whoever was nearer to it goes under. "
        "Both ribbons get shorter, and draw their dancers in."
      </p>
      <p>
        "To undo a crossing, pass back on the same side, or press the opposite arrow keys. "
        "You can also pull on a ribbon to pluck it, or drag the grass to turn the pole."
      </p>
      <p>
        "All in walks everyone in to honor the pole. All out walks them out again, as far as their ribbons allow."
      </p>
      <p>
        "Dancing something new from the middle replaces the rest. "
        "If that had a passing in it, the old dance is set aside in this tab, and Bring back opens it again."
      </p>
      <p>
        "The plan is a dance in parts, and each part starts its count afresh. "
        "After Dance the plan, you can unwind it and lead the rings through it yourself. Calls has a card to print for each dancer."
      </p>
      <p>"These keys work while the green or a dancer's name has the focus."</p>
      <shortcuts.Sheet commands={keys.commands}/>
      <footer><button class="primary" on.click={@is_open = false}>"Close"</button></footer>
    </dialog.Dialog>
  }
}
