// The button that clears the pole, and its question.
import icons { Icon }
import widgets/dialog
import ../rules/green { Troupe }
import ../state/dance

pub view NewDance() {
  var is_asking = false

  fn begin(troupe: Troupe) {
    dance.start_afresh(troupe)
    @is_asking = false
  }

  <button class="ghost" on.click={@is_asking = true}>
    <Icon name={icons.flower_2}/>"New dance"
  </button>
  if @is_asking {
    <dialog.Dialog aria-label="Begin a new dance" on.close={@is_asking = false}>
      <h2>"Begin a new dance"</h2>
      <p>
        "This clears the pole, and forgets the dance so far and any that are set aside. How many are dancing?"
      </p>
      <div class="row">
        for troupe in Troupe.all {
          <button on.click={begin(troupe)}>"{troupe.size} dancers"</button>
        }
        <button class="ghost end" autofocus on.click={@is_asking = false}>"Cancel"</button>
      </div>
    </dialog.Dialog>
  }
}
