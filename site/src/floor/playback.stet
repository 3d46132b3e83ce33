// How far the clerk has stepped through the presort.
import ../job
import ../rules/steps { Move, Step, position_after, steps_of }
import ../screens

const tray_pause = 1300ms
const level_pause = 2500ms

var wanted_position: Size = 0
pub var is_playing = false

pub live all_steps: List<Step> = job.sorted.map(mailing => steps_of(mailing))
  else [Step { level: :zip, filled: 0, fills_tray: false }]

// A new job may have fewer steps, and may be drawn before `rewind` has run.
pub live position: Size = min(@wanted_position, @all_steps.size - 1)
pub live step = @all_steps[@position]
pub live is_finished = @position == @all_steps.size - 1

pub fn go_to(target: Size) {
  @is_playing = false
  @wanted_position = target
}

pub fn make(move: Move) { go_to(position_after(move, @all_steps, @position)) }

pub fn toggle_playing() {
  @is_playing = not @is_playing
  if not @is_playing { return }
  if @is_finished { @wanted_position = 0 } else { advance() }
}

fn advance() {
  @wanted_position = position_after(:forward, @all_steps, @position)
  if @is_finished { @is_playing = false }
}

task play {
  run while @is_playing and screens.current == :floor

  loop {
    await sleep(if @step.fills_tray { tray_pause } else { level_pause })
    advance()
  }
}

task rewind {
  restart on job.list_text, job.choices, job.form

  go_to(0)
}
