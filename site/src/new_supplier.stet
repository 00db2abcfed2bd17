// Another name in an ingredient's Supplier field, which may mean a product with another label.
import unicode
import ./rules/allergens { Label }
import ./rules/kitchen { Id, Refusal }
import ./store

pub data Question { id: Id, ingredient: Text, first_name: Text, supplier: Text }

pub type Answer = new_product | correction

// This outlasts the panel, since the click that leaves the field may close that too.
pub var question: Question? = none

pub fn enter(id: Id, typed: Str) {
  supplier = Text(unicode.trim(typed))
  var asked: Question? = none
  store.change(kitchen => {
    item = kitchen.items.get(id) else fail Refusal.no_such_item
    if item.supplier.is_empty() or supplier.is_empty() or supplier == item.supplier {
      kitchen.set_supplier(id, supplier)
    } else {
      asked = Question { id, ingredient: item.name, first_name: item.first_name(), supplier }
    }
  })

  @question = asked
}

pub fn answer(given: Answer) {
  asked = @question.take() else return
  store.change(kitchen => {
    // Another tab may have given the id to something else while the question was open.
    if kitchen.items.get(asked.id)?.first_name() != asked.first_name { fail Refusal.no_such_item }
    kitchen.set_supplier(asked.id, asked.supplier)
    if given == :new_product { kitchen.set_label(asked.id, Label {}) }
  })
}

pub fn cancel() { @question = none }
