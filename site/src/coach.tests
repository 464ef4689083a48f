import ./rules/stepping { bare }

test "the advice follows a step from start to finish" {
  var play = Play(bare(weight: 60))
  expect advice(play) == :begin
  play.hold()
  expect advice(play) == :plant
  play.pause()
  expect advice(play) == :paused
  play.hold()
  play.release()
  expect advice(play) == :lift
}

test "the advice warns of each slip before it comes" {
  var play = Play(bare(weight: 61)), said = List<Advice>()
  said.push(advice(play))
  for _ in 0..2 {
    play.hold()
    said.push(advice(play))
    play.advance(1500.0)
    play.advance(1000.0)
    said.push(advice(play))
  }

  expect said == [:keep_short, :stop_short, :slipped, :stop_short, :last_chance]
}
