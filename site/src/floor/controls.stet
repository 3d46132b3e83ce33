// The bar that says what this step does, and moves to another.
import icons { Icon }
import widgets/shortcuts
import ../rules/mailing { Mailing }
import ../rules/presort { postage_of }
import ../rules/steps { Move }
import ../rules/wording { dollars }
import ../screens
import ./playback

type Command = move(Move) | play

const commands: List<shortcuts.Command<Command>> = [
  shortcuts.Command { id: :move(:forward), label: "Next tray", keys: "t" },
  shortcuts.Command { id: :move(:back), label: "Back a step", keys: "shift+t" },
  shortcuts.Command { id: :move(:level_forward), label: "Next level", keys: "l" },
  shortcuts.Command { id: :move(:level_back), label: "Back a level", keys: "shift+l" },
  shortcuts.Command { id: :play, label: "Play or pause", keys: "p" },
]

var listener = shortcuts.Listener()

pub fn press_key(event: KeyEvent) {
  command = @listener.press(event, commands) else return
  match command {
    :move(move) => playback.make(move)
    :play => playback.toggle_playing()
  }
}

pub view Controls(mailing: Mailing) {
  live caption = playback.step.caption(mailing)

  <section class="controls level-{playback.step.level.name}" aria-label="Steps">
    <div class="caption" role="status">
      <h2>{@caption.title}</h2>
      <p>
        {@caption.detail}
        if playback.is_finished {
          <strong>" Every piece is in a tray. "</strong>
          <button class="link" on.click={screens.show(:labels)}>"See the labels"</button>
        }
      </p>
    </div>
    <Buttons/>
    <Progress mailing={mailing}/>
  </section>
}

view Buttons() {
  live next = playback.all_steps.get(playback.position + 1)
  live is_last_level = playback.all_steps.last()?.level == playback.step.level

  <div class="buttons">
    <BackButton move={:first} label="Back to the start"><Icon name={icons.rotate_ccw}/></BackButton>
    <BackButton move={:level_back} label="Back a level" data-tip-keys="Shift+L">
      <Icon name={icons.chevrons_left}/>
    </BackButton>
    <BackButton move={:back} label="Back a step" data-tip-keys="Shift+T">
      <Icon name={icons.chevron_left}/>
    </BackButton>
    <button
      class="primary"
      data-tip="Take one step"
      data-tip-keys="T"
      disabled={playback.is_finished}
      on.click={playback.make(:forward)}
    >
      if @next?.fills_tray == false { "Drop leftovers" } else { "Next tray" }
    </button>
    <button
      class="by-level"
      data-tip="Do the rest of this level"
      data-tip-keys="L"
      disabled={playback.is_finished}
      on.click={playback.make(:level_forward)}
    >
      if @is_last_level { "Finish" } else { "Next level" }
    </button>
    <button
      class="play"
      data-tip="Step by itself"
      data-tip-keys="P"
      on.click={playback.toggle_playing()}
    >
      if playback.is_playing {
        <Icon name={icons.pause}/>
        "Pause"
      } else {
        <Icon name={icons.play}/>
        "Play"
      }
    </button>
  </div>
}

view BackButton(move: Move, label: Str, children: view(), ...button) {
  <button
    class="icon ghost"
    aria-label={label}
    data-tip={label}
    disabled={playback.position == 0}
    on.click={playback.make(move)}
    ...
  >
    children()
  </button>
}

view Progress(mailing: Mailing) {
  live trayed = playback.step.trayed(mailing)
  live postage = postage_of(mailing.plan.trays[..playback.step.filled], mailing.card)

  <div class="progress">
    <input
      type="range"
      aria-label="Step"
      min="0"
      max={playback.all_steps.size - 1}
      value={playback.position}
      on.input={playback.go_to(value)}
    />
    <p>
      "{@trayed.with_commas()} of {mailing.list.pieces.size.with_commas()} in trays, for {dollars(@postage)}"
    </p>
  </div>
}
