// The presort as a series of steps. A level begins with a step that gathers its piles, and then has
// a step for each of its trays.
import ./mailing { Mailing }
import ./rate_card { Level }
import ./wording { dollars, name_of, piece_count, verdict }

// `filled` counts the trays of every level so far. If the step fills one, that's also its number.
pub data Step { level: Level, filled: Size, fills_tray: Bool }

pub type Move = first | level_back | back | forward | level_forward

pub data Caption { title: Text, detail: Text }

// Every tray of an earlier level has been filled, and none of a later level has.
pub spec fn Step.fits(self, mailing: Mailing) -> Bool {
  @filled <= mailing.plan.trays.size and every at, tray in mailing.plan.trays {
    level = Int(tray.destination.level())
    if at < @filled { level <= Int(@level) } else { level >= Int(@level) }
  }
}

// A step either fills one more tray, or goes on to the next level.
spec fn Step.follows(self, earlier: Step) -> Bool {
  if @fills_tray {
    @level == earlier.level and @filled == earlier.filled + 1
  } else {
    Int(@level) == Int(earlier.level) + 1 and @filled == earlier.filled
  }
}

pub fn steps_of(mailing: Mailing) -> List<Step> {
  // The steps begin with no tray filled, and end with them all filled.
  claim result.first() == Step { level: :zip, filled: 0, fills_tray: false }
  claim result.last()?.filled == mailing.plan.trays.size
  claim every at in 1..result.size { result[at].follows(result[at - 1]) }
  claim every step in result { step.fits(mailing) }

  var steps = List<Step>(), filled: Size = 0
  for level in Level.all {
    // A level that no piece reaches has no steps.
    if level != :zip and filled == mailing.plan.trays.size { break }
    steps.push(Step { level, filled, fills_tray: false })
    while mailing.plan.trays.get(filled) is some(tray) and tray.destination.level() == level {
      filled += 1
      steps.push(Step { level, filled, fills_tray: true })
    }
  }

  steps
}

pub fn position_after(move: Move, steps: [Step], at: Size) -> Size {
  require at < steps.size
  claim result < steps.size

  last = steps.size - 1
  match move {
    :first => 0
    :level_back => steps[..at].find_last_where(step => not step.fills_tray) else 0
    :back => max(at - 1, 0)
    :forward => min(at + 1, last)
    :level_forward => steps.find_where(step => Int(step.level) > Int(steps[at].level)) else last
  }
}

pub fn Step.has_reached(self, level: Level) -> Bool { Int(@level) >= Int(level) }

pub fn Step.trayed(self, mailing: Mailing) -> Int {
  mailing.plan.trays[..@filled].sum(tray => tray.pieces.size)
}

pub fn Step.caption(self, mailing: Mailing) -> Caption {
  if @fills_tray { tray_caption(mailing, @filled) } else { gathering_caption(mailing, @level) }
}

fn gathering_caption(mailing: Mailing, level: Level) -> Caption {
  (card, groups) = (mailing.card, mailing.groups(level))
  pieces = groups.sum(group => group.size)
  meeting = groups.count(group => group.is_accepted)
  outcome = if level == :mixed {
    "This level has no minimum, so it takes all that's left."
  } else {
    "Of {groups.size.with_noun("pile", "piles")}, {meeting.with_noun("meets", "meet")} "
      + "the minimum of {card.minimum(level).with_commas()}."
  }

  above = level.previous() else return Caption {
    title: "Gather {piece_count(pieces)} by full ZIP code",
    detail: "{outcome} A pile that reaches the dashed line is trayed, and the rest fall.",
  }

  rise = card.rate(level) - card.rate(above)
  price = if rise == 0 { "the same" } else { "{dollars(rise)} more" }
  Caption {
    title: "{pieces.with_noun("leftover falls", "leftovers fall")} to the {level.word} level",
    detail: "A piece costs {price} here. {outcome}",
  }
}

fn tray_caption(mailing: Mailing, number: Size) -> Caption {
  trays = mailing.plan.trays
  tray = trays[number - 1]
  rate = mailing.card.rate(tray.destination.level())
  Caption {
    title: "Tray {number} of {trays.size}: {name_of(tray.destination)}",
    detail: "{verdict(mailing.group(tray.destination))} "
      + "This tray takes {tray.pieces.size.with_commas()}, at {dollars(rate)} a piece.",
  }
}
