// Chooses moves for a seat that has nobody to play it. It sees only what a player there would see.
import ./cards { Hand }
import ./game { Move }
import ./house { Height, House, Mark, Seat }

// A card's worth is counted in inches, because a taller mark tends to stay on top for longer. These
// were tuned by playing bots against each other, and against simple habits such as playing high.
const frame_worth = 20
const top_mark_worth = 40

// Plays the card that's worth the most now. It erases first if that makes a card worth more.
pub fn choose(doorframes: House, seat: Seat, hand: Hand) -> Move {
  proved require not hand.numbers.is_empty()

  claim match result {
    :play(height) => hand.numbers.has(height)
    :erase(frame) => hand.erasers > 0 and frame is some(end) and doorframes.can_erase(end)
  }

  (height, worth) = best_card(doorframes, seat, hand.numbers)
  var best = Move.play(height), best_worth = worth
  if hand.erasers == 0 { return best }

  for end in doorframes.erasable_frames() {
    new_worth = worth_after_erasing(copy doorframes, end, seat, copy hand.numbers)
    if new_worth > best_worth {
      best = :erase(end)
      best_worth = new_worth
    }
  }

  best
}

fn worth_after_erasing(
  take doorframes: House,
  end: Size,
  seat: Seat,
  take numbers: List<Height>,
) -> Int {
  returned = doorframes.erase(end)[0]
  if returned.owner == seat { numbers.push(returned.height) }
  best_card(doorframes, seat, numbers).1
}

// Returns the card and what it's worth.
fn best_card(doorframes: House, seat: Seat, numbers: [Height]) -> (Height, Int) {
  choices = numbers.map(height => (height, worth_of(copy doorframes, Mark { height, owner: seat })))
  choices.max_by(((_, worth)) => worth) else panic("a hand always has a number")
}

fn worth_of(take doorframes: House, mark: Mark) -> Int {
  chain = doorframes.play(mark)
  frame_worth * chain.size + top_mark_worth * doorframes.top_marks(mark.owner) + mark.height
}
