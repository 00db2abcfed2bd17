// Why a dish, a prep or a piece of equipment has the mark that it has.
import icons { Icon }
import ../rules/allergens { Allergen }
import ../rules/findings { Finding }
import ../rules/kitchen { Id }
import ../rules/line_names { line_in_words, lines_and_stand_ins, name_among, omission_in_words }
import ../rules/matrix
import ../rules/paths { Path }
import ../rules/tweaks { Tweak }
import ../store
import ./item_link { ItemLink }
import ./marks { Symbol }
import ./pictures { AllergenIcon }
import ./suggestion { Suggestion }

pub view Explanation(id: Id, allergen: Allergen) {
  live cell = matrix.row_for(store.current, id).cell(allergen)
  live found = paths.paths_to(store.current, id, allergen)

  <Verdict finding={@cell.finding} allergen={allergen}/>
  if @cell.tweaks.is_empty() {
    <FailedOmission id={id} allergen={allergen}/>
    <FailedSwaps id={id} allergen={allergen}/>
  } else {
    <Remedy id={id} allergen={allergen} tweaks={@cell.tweaks}/>
  }
  if not @found.is_empty() {
    <section>
      <h3>"How it gets here"</h3>
      <ul class="paths" id="paths">
        for at, path in @found key at { <PathLine end={id} path={path} allergen={allergen}/> }
      </ul>
    </section>
  }
}

view Remedy(id: Id, allergen: Allergen, tweaks: [Tweak]) {
  <section class="advice works" id="advice">
    <Suggestion dish={id} tweaks={tweaks}/>
    <p>"That removes every recorded path for {allergen.word()}, shared equipment included."</p>
  </section>
}

view FailedOmission(id: Id, allergen: Allergen) {
  obstacle = paths.obstacle(store.current, id, allergen) else return

  <section class="advice" id="advice">
    <strong>
      <Icon name={icons.ban}/>
      "Leaving off {omission_in_words(store.current, id, obstacle.omissions)} isn't enough"
    </strong>
    <p>"This would remain: {remainder(id, allergen, obstacle.path)}."</p>
  </section>
}

view FailedSwaps(id: Id, allergen: Allergen) {
  lines = lines_and_stand_ins(store.current, id)

  for failed in paths.failed_swaps(store.current, id, allergen) {
    line = line_in_words(store.current, id, failed.line.dish, failed.line.id)
    <section class="advice failed-swap">
      <strong>
        <Icon name={icons.ban}/>
        if failed.paths.is_empty() {
          "{line} can't be replaced for now"
        } else {
          "Replacing {line} isn't enough"
        }
      </strong>
      for stand_in, path in failed.paths {
        <p>
          "With {name_among(store.current, lines, stand_in)}, this would remain: {remainder(id, allergen, path)}."
        </p>
      }
      for stand_in in failed.off_menu {
        <p>"{name_among(store.current, lines, stand_in)} is off the menu."</p>
      }
    </section>
  }
}

fn remainder(dish: Id, allergen: Allergen, path: Path) -> Text {
  doubt = if path.mark == :unknown { "unknown for " } else { "" }
  "{doubt}{allergen.word()} through {paths.steps_in_words(store.current, dish, path.steps)}"
}

view Verdict(finding: Finding, allergen: Allergen) {
  mark = finding.mark()

  <div class="verdict {mark.name}" id="verdict">
    <AllergenIcon allergen={allergen}/>
    <div>
      <strong>{mark.phrase(allergen)}</strong>
      if finding.is_open_question() {
        <p>"Something that reaches it is still unknown, so there may be more than a trace."</p>
      } else if mark == :unknown {
        <p>"It can't be called absent until each source below is filled in."</p>
      } else if mark == :absent {
        <p>"Everything that reaches it, through recipes or shared equipment, is marked absent."</p>
      }
    </div>
  </div>
}

// A path is drawn like a line on a transit map, and is dashed from where it crosses equipment.
view PathLine(end: Id, path: Path, allergen: Allergen) {
  <li class={path.mark.name}>
    <b><Symbol mark={path.mark}/>{path.mark.phrase(allergen)}</b>
    for at, step in path.steps key at {
      <div class="step" class.crossing={store.current.is_a(step, :equipment)}>
        <i>"through {paths.step_prefix(store.current, end, step)}"</i>
        <ItemLink id={step} allergen={allergen}/>
      </div>
    }

    if not store.current.is_a(path.source, :ingredient) {
      <small>"{store.current.name_of(path.source)} has no ingredients yet."</small>
    }
  </li>
}
