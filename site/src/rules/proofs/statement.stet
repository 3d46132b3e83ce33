// The lemmas which show that the lines by level add up.
part of statement

proof fn levels_add_up(lines: [LevelLine], mailing: Mailing) {
  require lines.size == 4
    and every at, line in lines { Int(line.level) == at and sums_up(line, mailing) }
  claim lines.sum(line => line.postage.units) == mailing.plan.postage.units
  claim lines.sum(line => line.pieces) == mailing.list.pieces.size
  claim lines.sum(line => line.trays) == mailing.plan.trays.size

  (pieces, card) = (mailing.list.pieces, mailing.card)

  lines_share_out(
    lines,
    line => line.postage.units,
    pieces,
    piece => earned_level(piece, pieces, card),
    level => card.rate(level).units,
  )
  lines_share_out(
    lines,
    line => line.pieces,
    pieces,
    piece => earned_level(piece, pieces, card),
    _ => 1,
  )
  lines_share_out(
    lines,
    line => line.trays,
    mailing.plan.trays,
    tray => tray.destination.level(),
    _ => 1,
  )
}

// What the things at one level come to, if each is worth what `worth` gives for its level.
spec fn share_of<T: Exact>(
  level: Level,
  things: [T],
  level_of: fn(T) -> Level,
  worth: fn(Level) -> Int,
) -> Int {
  claim result == worth(level) * things.count(thing => level_of(thing) == level)

  things.sum(thing => if level_of(thing) == level { worth(level) } else { 0 })
}

proof fn lines_share_out<T: Exact>(
  lines: [LevelLine],
  figure: fn(LevelLine) -> Int,
  things: [T],
  level_of: fn(T) -> Level,
  worth: fn(Level) -> Int,
) {
  require lines.size == 4 and every at, line in lines {
    Int(line.level) == at and figure(line) == share_of(line.level, things, level_of, worth)
  }

  claim lines.sum(figure) == things.sum(thing => worth(level_of(thing)))

  prove lines.sum(figure)
    == figure(lines[0]) + figure(lines[1]) + figure(lines[2]) + figure(lines[3])
}
