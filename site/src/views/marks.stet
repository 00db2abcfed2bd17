// The symbols for the four marks. Each has a shape of its own, so none depends on its color.
import icons { Icon }
import ../rules/allergens { Mark }
import ../rules/matrix { Cell }

pub view Symbol(mark: Mark) { <span class="symbol {mark.name}" aria-hidden="true"></span> }

pub view CellMark(cell: Cell) {
  needs_swap = cell.tweaks.any(tweak => tweak.is_swap())
  needs_omission = not needs_swap and not cell.tweaks.is_empty()

  <span class="cell-mark {cell.finding.mark().name}">
    <Symbol mark={cell.finding.mark()}/>
    if cell.finding.is_open_question() { <Symbol mark={:unknown}/> }
    if needs_omission { <Icon name={icons.scissors} class="omit"/> }
    if needs_swap { <Icon name={icons.arrow_left_right} class="omit"/> }
    <span class="sr-only">
      {cell.finding.title()}
      if needs_omission { ", can be left off" }
      if needs_swap { ", can be swapped" }
    </span>
  </span>
}

pub view Legend() {
  <ul class="legend" aria-label="Legend">
    for mark in Mark.all { <li><Symbol mark={mark}/>{mark.title}</li> }
    <li><Icon name={icons.scissors} class="omit"/>"Can be left off"</li>
    <li><Icon name={icons.arrow_left_right} class="omit"/>"Can be swapped"</li>
  </ul>
}
