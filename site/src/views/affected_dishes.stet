import ../rules/exposures { Exposure }
import ../rules/kitchen { Id }
import ../rules/line_names { line_in_words }
import ../rules/paths { steps_in_words }
import ../rules/suppliers { Affected }
import ../screens
import ../store
import ../supplier_draft
import ./change_list { ChangeList }
import ./menu_tag { MenuTag }

pub view AffectedDishes() {
  <h3>"Dishes affected"</h3>
  if supplier_draft.report is some(affected) {
    <p class="alert success" role="status">
      <span>
        "The change is saved. "
        <button class="link" on.click={screens.show(:menu)}>"Go to the online menu"</button>
      </span>
    </p>
    <DishList affected={affected}/>
  } else if supplier_draft.labels.is_empty() {
    <p class="muted">
      "Every dish that it reaches will be listed here, even by way of a sauce, the fryer or a stand-in."
    </p>
  } else {
    <DishList affected={supplier_draft.affected}/>
  }
}

view DishList(affected: [Affected]) {
  changed = affected.count(it => not (it.changes.is_empty() or store.current.is_off_menu(it.dish)))

  <p id="affected-count" role="status">
    "It reaches {affected.size.with_noun("dish", "dishes")}, and changes the menu for {changed}."
  </p>
  <ul id="affected">
    for it in affected {
      <li>
        <h4>{store.current.name_of(it.dish)}<MenuTag id={it.dish}/></h4>
        for ingredient, exposure in it.exposures {
          <small class="via">{describe(ingredient, exposure)}</small>
        }
        if it.changes.is_empty() {
          is_by_swap = it.exposures.any((_, exposure) => exposure.swap is not none)
          <p>"Its marks {if is_by_swap { "and notes " } else { "" }}stay the same."</p>
        } else {
          <ChangeList changes={it.changes}/>
        }
      </li>
    }
  </ul>
}

fn describe(ingredient: Id, exposure: Exposure) -> Text {
  path = steps_in_words(store.current, exposure.dish, [ingredient] + exposure.between)
  role = match exposure.swap {
    some(swap) =>
      ", a stand-in for {line_in_words(store.current, exposure.dish, swap.dish, swap.line)}"
    none => ""
  }

  if exposure.is_trace { "Traces of {path}{role}" } else { path + role }
}
