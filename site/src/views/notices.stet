// What the page has to say about dances and plans that aren't on it.
import icons { Icon }
import ../state/dance
import ../state/hand
import ../state/planning
import ../state/saving

pub view Notices() {
  fn bring_back() {
    // A drag that went on would replace this dance, and may have set its one aside already.
    hand.let_go()
    dance.bring_back()
  }

  <div class="notices" role="status">
    if saving.could_not_read { <p class="notice">"The saved dance couldn't be read."</p> }
    if planning.could_not_read { <p class="notice">"The saved plan couldn't be read."</p> }
    if dance.dances_aside > 0 {
      <p class="notice">
        <span>"{dance.dances_aside.with_noun("dance", "dances")} set aside"</span>
        <button class="small" on.click={bring_back()}>
          <Icon name={icons.archive_restore}/>"Bring back"
        </button>
      </p>
    }
  </div>
}
