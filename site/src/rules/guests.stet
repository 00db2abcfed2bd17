// Answers a guest who has to avoid several allergens at once.
import ./allergens { Allergen }
import ./kitchen { Id, Kitchen }
import ./omissions { omission, removes }

pub data Order { key dish: Id, leave_off: List<Id> }

pub data Choices { as_served: List<Id> = [], adjusted: List<Order> = [], ruled_out: List<Id> = [] }

pub fn choices_for(kitchen: Kitchen, avoided: [Allergen]) -> Choices {
  claim every dish in result.as_served { is_free_of(kitchen, dish, [], avoided) }
  claim every order in result.adjusted { is_free_of(kitchen, order.dish, order.leave_off, avoided) }

  var choices = Choices {}
  for dish in kitchen.all(:dish) {
    match omission(kitchen, dish, avoided) {
      none => choices.ruled_out.push(dish)
      some(leave_off) if leave_off.is_empty() => choices.as_served.push(dish)
      some(leave_off) => choices.adjusted.push(Order { dish, leave_off })
    }
  }

  choices
}

spec fn is_free_of(kitchen: Kitchen, dish: Id, left_off: [Id], avoided: [Allergen]) -> Bool {
  every allergen in avoided { removes(kitchen, dish, left_off, allergen) }
}
