// The game that's being played, and all that the player can do to it.
import router
import ./deal { deal }

pub var game = deal(8, first_seed())

pub live crossings = @game.crossings()

// An address such as /?web=7 always opens with the same web.
fn first_seed() -> Int {
  router.query("web")?.to_int() else Random.below(1_000_000_000)
}
