// The page's state, and what can be done to it.
import ./physics/playground { Playground }

pub var playground = Playground()

pub fn advance(seconds: F64) { @playground.advance(seconds) }
