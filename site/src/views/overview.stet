// What the panel shows while nothing is selected: how to use the page, and what's left to find out.
import ../rules/allergens { Allergen }
import ../rules/kitchen { Id }
import ../rules/words { in_words }
import ../store
import ./item_link { ItemLink }

fn unknowns_of(id: Id) -> List<Allergen> {
  label = store.current.items.get(id)?.label else return []
  store.current.tracked.filter(allergen => label.mark(allergen) == :unknown)
}

pub view Overview() {
  live unread = store.current.all(:ingredient).filter(id => not unknowns_of(id).is_empty())
  live unwritten = (store.current.all(:dish) + store.current.all(:prep)).filter(
    id => store.current.items[id].parts.is_empty()
  )

  <section>
    <h2>"From the label to the plate"</h2>
    <ol>
      <li><b>"Add a dish,"</b>" and list what goes in it. A recipe can include other recipes."</li>
      <li><b>"Check off shared equipment,"</b>" such as the fryer, which passes traces along."</li>
      <li><b>"Mark each ingredient"</b>" from its label, in the lower grid."</li>
      <li>
        <b>"Select any mark"</b>
        " to see its path, and whether leaving off a garnish or serving a stand-in would remove it."
      </li>
    </ol>
  </section>
  if not (@unread.is_empty() and @unwritten.is_empty()) {
    <section>
      <h3>"Still to find out"</h3>
      <ul id="unknowns">
        for id in @unread {
          unknown = unknowns_of(id)
          <li>
            <ItemLink id={id} allergen={unknown.first()}/>
            " "
            <small>
              if unknown.size == store.current.tracked.size {
                "every allergen"
              } else {
                {in_words(unknown.map(allergen => allergen.word()))}
              }
            </small>
          </li>
        }
        for id in @unwritten {
          <li><ItemLink id={id}/>" "<small>"what's in it"</small></li>
        }
      </ul>
    </section>
  }
}
