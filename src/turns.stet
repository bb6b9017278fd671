// Long work takes turns with the core's other connections. A shutdown cancels a connection's task,
// and the work finds that out at the end of a turn.
import tasks

// The task was canceled partway through its work.
pub data Canceled {}

const steps_per_turn = 16_384

// Lets the core's other connections have a turn.
pub fn share_core() fails Canceled {
  if not tasks.yield_now() { fail Canceled {} }
}

// For a loop over cells or regions, whose steps are too short to have a turn each.
pub fn share_core_now_and_then(step: Size) fails Canceled {
  if (step + 1) % steps_per_turn == 0 { share_core() }
}
