// The state of the game that's being played.
import ./reef { ReefId }

pub var reef = ReefId {}.build()
