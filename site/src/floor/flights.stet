// The little envelopes that fly across the floor after a step forward, to show where the mail went.
import codec
import page
import ../rules/mailing { Mailing }
import ../rules/steps { Step }
import ../rules/tracking { Place, place_of }
import ../rules/transfers { transfers_at }
import ./following
import ./playback

const max_transfers = 40
const max_envelopes = 9
const pieces_per_envelope = 16
const ms_between_envelopes = 55
const longest_flight = 1300ms
const foot_height = 32.0

// A point is in pixels from the top left corner of the lanes.
data Point { x: F64, y: F64 }
data Flight { from: Point, to: Point, delay_ms: Int = 0, is_followed: Bool = false }

// A region's name may have any characters in it, so it's spelled in hex.
pub fn id_of(place: Place) -> HtmlName {
  match place {
    :pile(destination) => "pile-{codec.hex("{destination}")}"
    :tray(number) => "tray-{number}"
  }
}

pub view Flights(mailing: Mailing) {
  var flights = List<Flight>()
  var last_position = playback.position

  task launch {
    restart on playback.position

    (from, to) = (@last_position, playback.position)
    @last_position = to
    @flights = []
    if to <= from { return }
    await next_draw()
    @flights = flights_over(playback.all_steps[from..to + 1], mailing)
    await sleep(longest_flight)
    @flights = []
  }

  for at, flight in @flights key at {
    <span
      class="flight"
      class.followed={flight.is_followed}
      style.left="{flight.from.x}px"
      style.top="{flight.from.y}px"
      style.--across="{flight.to.x - flight.from.x}px"
      style.--down="{flight.to.y - flight.from.y}px"
      style.animation-delay="{flight.delay_ms}ms"
    ></span>
  }
}

// The first of these steps is the one that was showing before.
fn flights_over(steps: [Step], mailing: Mailing) -> List<Flight> {
  var transfers = steps[1..].flat_map(step => transfers_at(step, mailing))
  transfers.sort_by(transfer => -transfer.count)
  transfers.truncate(max_transfers)

  var flights = List<Flight>()
  for transfer in transfers {
    flight = flight_between(transfer.from, transfer.to) else continue
    for at in 0..min(transfer.count.ceil_div(pieces_per_envelope), max_envelopes) {
      flights.push(Flight { ..flight, delay_ms: at * ms_between_envelopes })
    }
  }

  if followed_flight(steps, mailing) is some(flight) { flights.push(flight) }
  flights
}

fn followed_flight(steps: [Step], mailing: Mailing) -> Flight? {
  piece = try following.followed
  from = place_of(piece, mailing, try steps.first())
  to = place_of(piece, mailing, try steps.last())
  if from == to { none } else { Flight { ..try flight_between(from, to), is_followed: true } }
}

// There's no flight to or from a place that a crowded lane has left out.
fn flight_between(from: Place, to: Place) -> Flight? {
  Flight { from: try foot_of(from), to: try foot_of(to) }
}

fn foot_of(place: Place) -> Point? {
  (lanes, box) = (try page.rect("#lanes"), try page.rect("#{id_of(place)}"))
  Point { x: box.x + box.width / 2.0 - lanes.x, y: box.y + box.height - foot_height - lanes.y }
}
