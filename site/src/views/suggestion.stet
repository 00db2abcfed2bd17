import icons { Icon }
import ../rules/advice { advice_for }
import ../rules/kitchen { Id }
import ../rules/tweaks { Tweak }
import ../store

// What to change on an order, and then all that its stand-ins bring.
pub view Suggestion(dish: Id, tweaks: [Tweak]) {
  live advice = advice_for(store.current, dish, tweaks)

  <strong>
    <Icon name={if @advice.has_swaps() { icons.arrow_left_right } else { icons.scissors }}/>
    {@advice.heading()}
  </strong>
  for warning in @advice.warnings() { <p class="brings">{warning}</p> }
}
