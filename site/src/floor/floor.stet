// The sorting floor, where the presort is played out.
import ../rules/lanes { lane_at }
import ../rules/mailing { Mailing }
import ../rules/rate_card { Destination, Level }
import ../rules/steps { Step }
import ../rules/tracking { Place, place_of }
import ./controls { Controls }
import ./flights { Flights }
import ./following { Following }
import ./lane { LaneView }
import ./playback

pub view Floor(mailing: Mailing) {
  var is_new = true
  live pinned = following.followed.map(piece => place_of(piece, mailing, playback.step))
  live wanted = places_in_use(mailing, playback.step, @pinned)

  task keep_level_in_view {
    restart on playback.step.level

    // The page opens at its top, even on a phone, where the first lane doesn't all fit.
    is_opening = @is_new and playback.position == 0
    @is_new = false
    if is_opening { return }
    await next_draw()
    Window.scroll_into_view("lane-{playback.step.level.name}")
  }

  <div class="floor">
    <Controls mailing={mailing}/>
    <div id="lanes" class="lanes">
      for level in Level.all {
        <LaneView
          lane={lane_at(mailing, level, playback.step, wanted: @wanted)}
          card={mailing.card}
          pinned={@pinned}
          on.pick={following.follow_from(value, mailing)}
        />
      }
      <Flights mailing={mailing}/>
    </div>
    <Following mailing={mailing}/>
  </div>
}

// A crowded lane leaves things out, but not the followed piece, or the pile that's being trayed.
fn places_in_use(mailing: Mailing, step: Step, pinned: Place?) -> List<Place> {
  var places = List<Place>()
  if pinned is some(place) { places.push(place) }
  if step.fills_tray {
    places.push(:pile(mailing.plan.trays[step.filled - 1].destination))
  }

  places
}
