import ./physics/helpers { launched }

fn heard_after(speed: F64) -> List<Noise> {
  var swing = launched(speed), heard = List<Noise>()
  for _ in 0..1440 {
    before = copy swing
    impacts = swing.step()
    heard += between(before, swing, impacts)
  }

  heard
}

expect heard_after(0.0) == []
expect heard_after(3.0).count(noise => noise is :creak(_)) == 3
expect heard_after(3.0).all(noise => noise is :creak(_))
expect heard_after(8.2).any(noise => noise is :crash(_))
expect heard_after(12.0).count(noise => noise == :clink) >= 9
