// Questions that lead to the sample's more interesting marks, shown until something is changed.
import ../rules/allergens { Allergen }
import ../selection
import ../store

table Example | dish: Str         | allergen: Allergen | question: Str {
  fryer       | "Basket of fries" | :fish              | "Why might the fries contain fish?"
  garnish     | "Beet salad"      | :milk              | "Can the beet salad be made without milk?"
  not_enough  | "Basket of fries" | :eggs              | "Would no aioli make the fries free of eggs?"
  unread      | "Tofu rice bowl"  | :peanuts           | "Why is the tofu bowl unknown for peanuts?"
}

pub view Tour() {
  <section>
    <h3>"Select any mark, or ask"</h3>
    for example in Example.all {
      dish = store.current.find(:dish, example.dish) else continue
      <button class="link" on.click={selection.select(dish, example.allergen)}>
        {example.question}
      </button>
    }
  </section>
}
