test "footsteps add up, as far as the limit" {
  var ground = Ground()
  for _ in 0..3 { ground.tread(7, 12) }
  expect ground.wear[7] == 36 and ground.wear.sum() == 36
  for _ in 0..20 { ground.tread(7, 12) }
  expect ground.wear[7] == 160
}

test "light and heavy wear fade by the same amount, and stop at nothing" {
  var ground = Ground()
  ground.tread(0, 5)
  ground.tread(1, 20)
  ground.tread(2, 160)
  ground.fade()
  expect ground.wear[..4] == [0, 12, 152, 0]
}
