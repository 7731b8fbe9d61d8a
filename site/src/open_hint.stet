// A hint that's on the screen, and how far the player has read.
import ./rules/climb { Hint }

pub type OpenHint {
  pub readonly hint: Hint,
  pub readonly times_asked: Int = 1,
  pub readonly reason_index: Int = 0,  // Which of a clue's reasons is showing.
}

pub fn OpenHint.new(take hint: Hint) -> OpenHint { OpenHint { hint } }

pub fn OpenHint.ask_again(edit self) { @times_asked += 1 }

// At first a hint only says where to look. Asking again explains it.
pub fn OpenHint.is_explained(self) -> Bool { @times_asked > 1 }

// Goes forward or back through a clue's reasons, and round again at either end.
pub fn OpenHint.turn_reason(edit self, by: Int) {
  :ruling(ruling) = @hint else return
  @reason_index = (@reason_index + by).floor_mod(ruling.reasons.size)
}
