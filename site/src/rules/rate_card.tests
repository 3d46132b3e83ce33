import ./helpers { small_card }

test "each level has its own terms" {
  card = small_card()
  expect Level.all.map(level => "{card.rate(level)}") == ["0.301", "0.352", "0.413", "0.504"]
  expect Level.all.map(level => card.minimum(level)) == [4, 5, 6, 1]
  expect Level.all.map(level => card.capacity(level)) == [3, 4, 5, 2]
}

test "a ZIP code joins a broader group at each level" {
  card = small_card()
  expect Level.all.map(level => card.destination(level, 43299))
    == [:zip(43299), :prefix(432), :region("Columbus"), :anywhere]
  expect card.destination(:region, 43100) == :no_region
}

test "a group is accepted from its minimum up, unless it's in no region" {
  card = small_card()
  expect card.accepts(:zip(43215), 4) and not card.accepts(:zip(43215), 3)
  expect card.accepts(:anywhere, 1)
  expect not card.accepts(:no_region, 1000)
}
