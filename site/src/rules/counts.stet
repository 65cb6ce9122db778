// A number of wraps for each chain, as a swing has them, a save keeps them or a throw changes them.
import json { Json }

pub data Counts { left: Int, right: Int }
pub Counts is Json
