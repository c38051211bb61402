// Storage that fails may work a moment later, so whatever reads it keeps trying.

// A stored run has to be back within two seconds of that moment.
const pause = 500ms

// An attempt returns whether it has worked.
pub fn keep_trying(attempt: fn() -> Bool) {
  while not await attempt() { await sleep(pause) }
}
