// How far the cutter may go into a finished wall or floor without gouging it, in microns. G-code is
// rounded, so it needs some, and typed moves get none.
import ./course { max_stray }
import ./job { Language }
import ./plain_sweep { Diameter }

pub type Allowance = Int where 0 <= it < 10

// This much is always allowed, on the move's true path.
pub table for_move(language: Language) -> Allowance {
  :typed => 0
  :gcode => 5
}

// A chord may stray from the true path, so it gets that much more. Where it strays the other way,
// the move goes as much deeper again, which still has to come to under 10.
pub table for_chord(language: Language) -> Allowance {
  :typed => 0
  :gcode => for_move(:gcode) + max_stray
}

// A cutter's core is the part of it that's more than the allowance in from its rim.
pub fn core_diameter(diameter: Diameter, allowed: Allowance) -> Diameter {
  max(diameter - 2 * allowed, 1)
}
