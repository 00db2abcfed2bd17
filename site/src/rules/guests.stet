// Answers a guest who has to avoid several allergens at once.
import ./allergens { Allergen }
import ./kitchen { Id, Kitchen }
import ./orders { works }
import ./suggestions { is_good_order, is_hopeless, suggestion }
import ./tweaks { Tweak }

pub data Order { key dish: Id, tweaks: List<Tweak> }

pub data Choices { as_served: List<Id> = [], adjusted: List<Order> = [], ruled_out: List<Id> = [] }

pub fn choices_for(kitchen: Kitchen, avoided: [Allergen]) -> Choices {
  // Each dish that's on the menu is in just one list, once, and nothing else is in any.
  claim every id: Id {
    times_listed(result, id)
      == if kitchen.is_a(id, :dish) and not kitchen.is_off_menu(id) { 1 } else { 0 }
  }

  claim is_good_advice(kitchen, avoided, result)

  dishes = kitchen.all(:dish).filter(id => not kitchen.is_off_menu(id))
  var choices = Choices {}
  for at, dish in dishes {
    invariant every id: Id { times_listed(choices, id) == dishes[..at].count_of(id) }

    match suggestion(kitchen, dish, avoided) {
      none => choices.ruled_out.push(dish)
      some(tweaks) if tweaks.is_empty() => choices.as_served.push(dish)
      some(tweaks) => choices.adjusted.push(Order { dish, tweaks })
    }
  }

  choices
}

spec fn times_listed(choices: Choices, id: Id) -> Int {
  choices.as_served.count_of(id)
    + choices.adjusted.count(order => order.dish == id)
    + choices.ruled_out.count_of(id)
}

spec fn is_good_advice(kitchen: Kitchen, avoided: [Allergen], choices: Choices) -> Bool {
  every dish in choices.as_served { works(kitchen, dish, [], avoided) }
    and every order in choices.adjusted {
      order.tweaks.size > 0 and is_good_order(kitchen, order.dish, order.tweaks, avoided)
    }
    and every dish in choices.ruled_out { is_hopeless(kitchen, dish, avoided) }
}
