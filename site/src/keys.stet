// Which bead the keys are on. A press focuses a bead too, but then it isn't the keys' bead until a
// key is used.
import ./crossings { Bead }

var focused: Bead? = none
var are_in_use = true
pub live bead: Bead? = if @are_in_use { @focused } else { none }

pub fn focus_on(bead: Bead?) { @focused = bead }

pub fn take_over() { @are_in_use = true }

pub fn give_way() { @are_in_use = false }
