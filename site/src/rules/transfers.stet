// The mail that moves at a step, from a pile to a tray or to a broader pile.
import ./mailing { Mailing }
import ./steps { Step }
import ./tracking { Place }

pub data Transfer { from: Place, to: Place, count: Int }

pub fn transfers_at(step: Step, mailing: Mailing) -> List<Transfer> {
  if step.fills_tray {
    tray = mailing.plan.trays[step.filled - 1]
    count = tray.pieces.size
    return [Transfer { from: :pile(tray.destination), to: :tray(step.filled), count }]
  }

  above = step.level.previous() else return []
  mailing.groups(above).filter(group => not group.is_accepted).map(group => Transfer {
    from: :pile(group.destination),
    to: :pile(mailing.card.broader(group.destination)),
    count: group.size,
  })
}
