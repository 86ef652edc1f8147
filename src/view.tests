import ./player { Player }

test "a small terminal gets a notice, and the job waits until it's larger" {
  var player = Player.new(30_000)
  player.session.resize(each((79, 24), (80, 23)))
  expect player.type_keys("ma").contains("needs 80 columns and 24 rows")
  player.session.resize((80, 24))
  expect player.type_keys("").contains("Bench time 0 min")
}
