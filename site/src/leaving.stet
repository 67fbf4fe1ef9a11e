// Nothing is saved, so the browser asks before the player leaves a typed worry or a game behind.
import router
import ./play
import ./worries

task ask_before_leaving {
  run while (play.has_played or worries.has_typed) and not play.is_asleep

  await router.ask_before_leaving("Leave? Nothing is saved.")
}
