// The sorting floor, where the presort is played out.
import ../rules/lanes { lane_at }
import ../rules/mailing { Mailing }
import ../rules/rate_card { Destination, Level }
import ./controls { Controls }
import ./lane { LaneView }
import ./playback

pub view Floor(mailing: Mailing) {
  // A crowded lane leaves out some piles, but never the one that's going into a tray.
  live wanted: List<Destination> = match mailing.plan.trays.get(playback.step.filled - 1) {
    some(tray) => [tray.destination]
    none => []
  }

  task keep_level_in_view {
    restart on playback.step.level

    await next_draw()
    Window.scroll_into_view("lane-{playback.step.level.name}")
  }

  <div class="floor">
    <Controls mailing={mailing}/>
    <div class="lanes">
      for level in Level.all {
        <LaneView
          lane={lane_at(mailing, level, playback.step, wanted: @wanted)}
          card={mailing.card}
        />
      }
    </div>
  </div>
}
