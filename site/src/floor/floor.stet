// The sorting floor, where the presort is played out.
import ../rules/lanes { lane_at }
import ../rules/mailing { Mailing }
import ../rules/rate_card { Level }
import ../rules/steps { steps_of }
import ./lane { LaneView }

pub view Floor(mailing: Mailing) {
  <div class="lanes">
    for level in Level.all {
      <LaneView lane={lane_at(mailing, level, steps_of(mailing)[0])} card={mailing.card}/>
    }
  </div>
}
