// The piece that the clerk is following, and the panel that tells its story.
import icons { Icon }
import widgets/combobox
import ../job
import ../rules/mailing { Group, Mailing }
import ../rules/presort { Piece }
import ../rules/rate_card { RateCard }
import ../rules/tracking { Place, find_pieces, piece_from }
import ../rules/wording { dollars, verdict }
import ./envelope { Envelope }
import ./playback

var followed_number = 1

pub live followed: Piece? = job.list.pieces.get(@followed_number - 1)

pub fn follow(number: Int) { @followed_number = number }

pub fn follow_from(place: Place, mailing: Mailing) {
  if piece_from(place, mailing) is some(piece) { follow(piece.number) }
}

// In a changed list, the same number may be some other piece.
task start_over {
  restart on job.list_text, job.choices

  follow(1)
}

pub view Following(mailing: Mailing) {
  piece = @followed else return

  <aside class="following" aria-label="The piece being followed">
    <h2><Icon name={icons.map_pin}/>"Follow one piece"</h2>
    <Finder/>
    <p class="hint">"Or click any pile or tray."</p>
    <Envelope
      piece={piece}
      mailing={mailing}
      is_trayed={mailing.tray_number(piece) <= playback.step.filled}
    />
    <ol class="journey">
      for group in mailing.journey(piece.zip) key group.level() {
        if playback.step.has_reached(group.level()) {
          <Stop group={group} card={mailing.card} tray={mailing.tray_number(piece)}/>
        }
      }
    </ol>
  </aside>
}

view Finder() {
  var query = ""

  <combobox.Combobox
    aria-label="Find a piece"
    placeholder="ZIP code, name or #number"
    no_options="No piece matches that."
    mode={:auto_highlight}
    text={@query}
    options={find_pieces(job.list, @query)}
    on.input={@query = value}
    on.pick={
      follow(value.number)
      @query = ""
    }
  >
    view row(piece) {
      address = job.list.source_of(piece).address
      <span class="match">
        "#{piece.number} · {if address.is_empty() { piece.zip.zero_pad(5) } else { address }}"
      </span>
    }
  </combobox.Combobox>
}

view Stop(group: Group, card: RateCard, tray: Int) {
  level = group.level()

  <li class="level-{level.name}" class.accepted={group.is_accepted}>
    <h3>"{level.title}, at {dollars(card.rate(level))}"</h3>
    <p>{verdict(group)}</p>
    <p class="outcome">
      if not group.is_accepted {
        rise = card.rate(card.broader(group.destination).level()) - card.rate(level)
        verb = if playback.step.level == level { "will fall" } else { "fell" }
        "So it {verb} a level, which adds {dollars(rise)}."
      } else if tray <= playback.step.filled {
        "It's in tray {tray}."
      } else {
        "It will go in tray {tray}."
      }
    </p>
  </li>
}
