// The line at the foot of the screen that answers a key, or brings news: which notice is up, what
// it says, and what ends it.

pub type Notice =
  | plain(Text)  // one that offers no key
  | opening
  // `undo_count` is the bench's, just after the recipe was replaced.
  | recipe_replaced(message: Text, undo_count: Size)
  | sent(place_in_line: Size)
  | length_finished

pub const notice_time = 6s

// What can end a notice, besides another taking its place.
pub type Event =
  | time_ran_out
  | room_changed
  // `undo_count` is the bench's, just after the undo.
  | undone(undo_count: Size)

// One notice is up at a time. `number` tells it from the one before, even if they read the same, so
// that each gets its own time.
pub type Board { pub readonly notice: Notice? = none, pub readonly number: Size = 0 }

pub fn Board.new() -> Board { Board {} }

pub fn Board.announce(edit self, take notice: Notice) {
  // A length comes off the loom unasked, so it mustn't cut another notice short. Nor may it renew
  // the last length's, or a racing loom would hide the hints for good.
  if notice is :length_finished and @notice is not none { return }

  @notice = notice
  @number += 1
}

pub fn Board.hear(edit self, event: Event) {
  if @notice is some(notice) and notice.is_ended_by(event) { @notice = none }
}

fn Notice.is_ended_by(self, event: Event) -> Bool {
  match event {
    :time_ran_out => true
    // What the opening notice says is only true at the loom.
    :room_changed => self is :opening
    // The recipe that the notice tells of has left the bench.
    :undone(count_now) => self is :recipe_replaced(_, undo_count) and count_now < undo_count
  }
}

// What the keys that a notice can offer would do just now.
pub data Situation { is_at_bench: Bool, undo_count: Size, can_hurry: Bool, would_save_newest: Bool }

// A notice stays up while more keys are pressed, so it's worded each time that it's shown. It
// offers a key only if that would do as it says.
pub fn Notice.wording(self, now: Situation) -> Text {
  match self {
    :plain(message) => message
    :opening => "Keep the weights even with the arrows. Tab goes to the dye bench, and ? helps."
    :recipe_replaced(message, undo_count) if now.is_at_bench and undo_count == now.undo_count =>
      "{message} Press u to go back."
    :recipe_replaced(message, _) => message
    :sent(place) if now.can_hurry =>
      "Dyed and sent. It's number {place} in line, and + hurries the loom."
    :sent(place) => "Dyed and sent. It's number {place} in line."
    :length_finished if now.would_save_newest =>
      "A length has come off the loom and onto the shelf, where s saves it."
    :length_finished => "A length has come off the loom. To save it, press End and then s."
  }
}
