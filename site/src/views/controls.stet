// The bar below the green, for choosing a figure and playing the dance.
import icons { Icon }
import ../rules/figure { Classic, Figure, Ins, Outs }
import ../state/dance { Playback }
import ../state/hand

pub view Controls() {
  <section class="controls" aria-label="The dance">
    <div class="line"><Classics/><Counts/></div>
    <div class="line walks">
      <WalkButton walk={:all_in} label="All in" icon={icons.shrink}/>
      <WalkButton walk={:all_out} label="All out" icon={icons.expand}/>
    </div>
    <div class="line timeline">
      <PlayButton
        playback={:unwinding}
        label="Unwind"
        icon={icons.rotate_ccw}
        disabled={not dance.can_unwind}
      />
      <input
        type="range"
        aria-label="Place in the dance"
        min="0"
        max={dance.score.cues.size}
        value={dance.score.beat()}
        disabled={dance.score.cues.is_empty()}
        on.input={
          dance.pause()
          dance.seek(value)
        }
      />
      <PlayButton
        playback={:replaying}
        label="Replay"
        icon={icons.rotate_cw}
        disabled={not dance.can_replay}
      />
      <PlayButton playback={:dancing} label="Dance" icon={icons.play} class="primary"/>
    </div>
  </section>
}

view PlayButton(playback: Playback, label: Str, icon: icons.Drawing, ...button) {
  <button on.click={dance.toggle(playback)} ...>
    <LabelOrPause playback={playback} label={label} icon={icon}/>
  </button>
}

view WalkButton(walk: Playback, label: Str, icon: icons.Drawing) {
  fn press() {
    // A drag that went on would stop the walk.
    hand.let_go()
    dance.walk_or_pause(walk)
  }

  <button on.click={press()}><LabelOrPause playback={walk} label={label} icon={icon}/></button>
}

view LabelOrPause(playback: Playback, label: Str, icon: icons.Drawing) {
  if dance.playback == playback {
    <Icon name={icons.pause}/>"Pause"
  } else {
    <Icon name={icon}/>{label}
  }
}

view Classics() {
  <div class="segmented" role="group" aria-label="Figure">
    for classic in Classic.all {
      <button aria-pressed={dance.figure == classic.figure} on.click={dance.choose(classic.figure)}>
        {classic.title}
      </button>
    }
  </div>
}

// The figure as a sentence, which can be edited to make a new one.
view Counts() {
  live chosen = dance.figure

  fn set_outs(outs: Outs) { dance.choose(Figure { ..@chosen, outs }) }
  fn set_ins(ins: Ins) { dance.choose(Figure { ..@chosen, ins }) }

  <div class="counts">
    <label>
      "Warm colors go over"
      <select value={@chosen.outs} on.change={set_outs(value)}>
        for count in 1..=4 { <option value={count}>"{count}"</option> }
      </select>
    </label>
    <label>
      "and under"
      <select value={@chosen.ins} on.change={set_ins(value)}>
        for count in 0..=4 { <option value={count}>"{count}"</option> }
      </select>
    </label>
    <label>
      <input
        type="checkbox"
        checked={@chosen.is_in_pairs}
        on.change={dance.choose(Figure { ..@chosen, is_in_pairs: checked })}
      />
      "in pairs"
    </label>
  </div>
}
