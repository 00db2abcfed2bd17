// For the question at the table: "I can't have milk or sesame. What can I order?"
import ../rules/allergens { Allergen }
import ../rules/guests { Choices }
import ../rules/kitchen { Id }
import ../screens
import ../selection
import ../store
import ./marks { Symbol }
import ./pictures { AllergenIcon }
import ./suggestion { Suggestion }

// This outlasts the screen, so that it's still there after a look at a path in the matrix.
var pressed = List<Allergen>()

live avoided = Allergen.all.filter(allergen => @pressed.has(allergen))

// A guest's allergen still counts if an Undo or another tab takes its column away.
live offered =
  Allergen.all.filter(allergen => store.current.tracked.has(allergen) or @pressed.has(allergen))

fn toggle(allergen: Allergen) {
  if @pressed.has(allergen) {
    @pressed.retain(other => other != allergen)
  } else {
    @pressed.push(allergen)
  }
}

pub view GuestScreen() {
  <div class="screen">
    <header>
      <hgroup>
        <h2>"A guest asks"</h2>
        <p>"Choose all that they have to avoid. A trace or an unknown rules a dish out."</p>
      </hgroup>
      <button disabled={@avoided.is_empty()} on.click={@pressed.clear()}>"Next guest"</button>
    </header>
    <div class="allergens" role="group" aria-label="Allergens to avoid">
      for allergen in @offered {
        <button class="toggle" aria-pressed={@pressed.has(allergen)} on.click={toggle(allergen)}>
          <AllergenIcon allergen={allergen}/>{allergen.title}
        </button>
      }
    </div>
    if @avoided.is_empty() {
      <p class="sheet muted">
        "The dishes that they can order will be listed here, with anything to swap or leave off."
      </p>
    } else {
      <Answers choices={guests.choices_for(store.current, @avoided)}/>
    }
  </div>
}

view Answers(choices: Choices) {
  <div class="answers">
    <Answer id="as-served" title="As it's served" count={choices.as_served.size}>
      for dish in choices.as_served { <li><b>{store.current.name_of(dish)}</b></li> }
    </Answer>
    <Answer id="adjusted" title="With a change" count={choices.adjusted.size}>
      for order in choices.adjusted {
        <li>
          <b>{store.current.name_of(order.dish)}</b>
          <Suggestion dish={order.dish} tweaks={order.tweaks}/>
        </li>
      }
    </Answer>
    <Answer id="ruled-out" title="Ruled out" count={choices.ruled_out.size}>
      for dish in choices.ruled_out {
        <li><b>{store.current.name_of(dish)}</b><Reasons dish={dish}/></li>
      }
    </Answer>
  </div>
}

view Answer(title: Str, count: Int, children: view(), ...section) {
  <section class="sheet" ...>
    <h3>{title}" "<span class="badge">"{count}"</span></h3>
    if count == 0 { <p class="muted">"No dishes."</p> } else { <ul>children()</ul> }
  </section>
}

view Reasons(dish: Id) {
  fn show_path(allergen: Allergen) {
    selection.select(dish, allergen)
    screens.show(:matrix)
  }

  row = store.dishes.first_where(it => it.id == dish) else return

  <div class="reasons">
    for allergen in @avoided {
      finding = row.cell(allergen).finding
      if finding.mark() == :absent { continue }
      <button class="plain" data-tip="See its path" on.click={show_path(allergen)}>
        <Symbol mark={finding.mark()}/>{finding.phrase(allergen)}
      </button>
    }
  </div>
}
