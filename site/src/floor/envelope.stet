// A picture of the piece that's being followed, which is stamped once it's in a tray.
import ../rules/mailing { Mailing }
import ../rules/presort { Piece }
import ../rules/wording { dollars }

pub view Envelope(piece: Piece, mailing: Mailing, is_trayed: Bool) {
  level = mailing.level_of(piece)
  address = mailing.list.source_of(piece).address

  <div class="envelope">
    <span class="sender">"Piece #{piece.number}"</span>
    if is_trayed {
      <span class="stamp paid level-{level.name}">{dollars(mailing.card.rate(level))}</span>
    } else {
      <span class="stamp">"Rate to come"</span>
    }
    <p>
      if not address.is_empty() {
        <span class="address">
          for at, line in address.split(',').list() key at { <span>{line}</span> }
        </span>
      }
      <strong>{piece.zip.zero_pad(5)}</strong>
    </p>
  </div>
}
