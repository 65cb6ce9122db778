import ./winding { place_at }

fn Chains.wrap(edit self, side: Side, from: Int, to: Int) {
  for step in 0..=100 {
    @follow(side, place_at(from + (to - from) * step / 100), false)
  }
}

fn Chains.spin(edit self, from: Int, to: Int) {
  for step in 0..=100 { @twist.follow(place_at(from + (to - from) * step / 100)) }
}

expect Chains {}.centimeters(:left) == Lengths { hanging: 180, wrapped: 0, twisted: 0 }
expect share_out(90_000, 180_000).hanging == chain_length
expect share_out(-9_000_000, 900_000) == Lengths { hanging: 0, wrapped: chain_length, twisted: 0 }

test "wraps shorten only their own chain, and a twist shortens both" {
  var chains = Chains {}
  chains.wrap(:left, 0, -720)
  chains.spin(0, 1260)
  expect (chains.left.turns, chains.right.turns) == (-2, 0)
  expect chains.centimeters(:left) == Lengths { hanging: 96, wrapped: 63, twisted: 21 }
  expect chains.centimeters(:right) == Lengths { hanging: 159, wrapped: 0, twisted: 21 }
}

test "unwinding gives back every micrometer" (wrap: i8, twist: i8) {
  var chains = Chains {}
  chains.wrap(:right, 0, Int(wrap) * 20)
  chains.spin(0, Int(twist) * 50)
  chains.wrap(:right, Int(wrap) * 20, 0)
  chains.spin(Int(twist) * 50, 0)
  expect chains.is_unwound() and chains.lengths(:right).hanging == chain_length
}
