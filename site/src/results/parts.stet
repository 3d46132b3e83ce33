// What the tables of results have in common.
import icons { Icon }
import ../floor/following
import ../floor/playback
import ../rules/rate_card { Level }
import ../screens

pub view LevelBadge(level: Level) {
  <span class="level-badge level-{level.name}">{level.title}</span>
}

pub view FollowButton(...button) {
  <button class="small ghost" ...><Icon name={icons.map_pin}/>"Follow"</button>
}

// Opens the floor at the step where this piece arrives at this level.
pub fn show_on_floor(number: Int, level: Level) {
  following.follow(number)
  playback.go_to(playback.all_steps.find_where(step => step.level == level) else 0)
  screens.show(:floor)
}
