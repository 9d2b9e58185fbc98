// The card "turns" when the page puts an order on it that the foreman didn't ask for. This counts
// the turns, and knows whether he has had time to notice the last one.

// Half a second for him to notice another order's card, and a little more for it to be painted.
const time_to_notice = 600ms

pub var turns = 0
var turns_noticed = 0

// Whether the page chose the order that's on the card.
pub var is_turned = false

pub live is_unnoticed = @is_turned and @turns_noticed != @turns

pub fn note_a_turn() {
  @turns += 1
  @is_turned = true
}

pub fn note_his_choice() { @is_turned = false }

task let_him_notice {
  run while @is_unnoticed
  restart on @turns

  await next_draw()
  await sleep(time_to_notice)
  @turns_noticed = @turns
}
