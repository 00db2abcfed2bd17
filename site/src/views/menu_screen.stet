// The table as guests will read it, and the ways to get it onto the restaurant's site.
import icons { Icon }
import extra/data_table
import ../publishing
import ../rules/allergens { Allergen }
import ../rules/menu { Dish, Menu }
import ../store
import ./copy_notices { CopyNotices }
import ./grid_rows { GridRow }

pub view MenuScreen() {
  live is_empty = store.online_menu.dishes.is_empty()

  <div class="screen">
    <header>
      <hgroup>
        <h2>"Online menu"</h2>
        <p>
          "The table that your guests read. It follows the matrix, and is ready to paste into your site."
        </p>
      </hgroup>
      <div class="row">
        <button disabled={@is_empty} on.click={publishing.print()}>
          <Icon name={icons.printer}/>"Print"
        </button>
        <button disabled={@is_empty} on.click={publishing.download_csv()}>
          <Icon name={icons.download}/>"CSV"
        </button>
        <button disabled={@is_empty} on.click={publishing.download_html()}>
          <Icon name={icons.download}/>"Web page"
        </button>
        <button class="primary" disabled={@is_empty} on.click={publishing.copy_html()}>
          <Icon name={icons.clipboard}/>"Copy HTML"
        </button>
      </div>
    </header>
    <CopyNotices/>
    <MenuCard shown={store.online_menu}/>
  </div>
}

view MenuCard(shown: Menu) {
  live dish_by_id = Map.of(shown.dishes, dish => (dish.id, dish))
  live table = data_table.table(
    shown.dishes.map(
      dish => GridRow(dish.id, dish.name, allergen => dish.entry(allergen)?.finding.title() else "")
    ),
    row => "{row.id}",
    grid_rows.columns("Dish", shown.allergens),
    is_paged: false,
  )
  live why_empty = if store.dishes.is_empty() {
    "There are no dishes yet. Add them in the matrix."
  } else {
    "Every dish is off the menu."
  }

  <article class="sheet menu-card" class.is-sample={shown.is_sample}>
    <h3>{shown.title()}</h3>
    if shown.is_sample { <p class="sample-warning">{menu.sample_warning}</p> }
    <small class="narrow-only">"Scroll the table sideways for more allergens."</small>
    <data_table.Table
      table={@table}
      label={shown.title()}
      empty={@why_empty}
      cards={false}
      class="matrix pin-first"
      style.--allergens="{shown.allergens.size}"
      id="menu"
    >
      // The table would draw only the rows in view, and the Print button prints what's drawn.
      view body() {
        for index, row in @table.page key row.id {
          <data_table.TableRow table={@table} index={index} row={row}>
            view cell(record, field) {
              if @dish_by_id.get(record.id) is some(dish) {
                <MenuCell dish={dish} allergen={Allergen.from_name(field)}/>
              }
            }
          </data_table.TableRow>
        }
      }
    </data_table.Table>
    <footer>
      for sentence in menu.fine_print { <p>{sentence}</p> }
      <p class="print-only">"Printed {publishing.print_date}."</p>
    </footer>
  </article>
}

view MenuCell(dish: Dish, allergen: Allergen?) {
  if allergen is some(column) {
    entry = dish.entry(column) else return
    <span class="cell-mark {entry.finding.mark().name}">{entry.text()}</span>
  } else {
    <div class="dish">
      <b data-name={dish.name}>{dish.name}</b>
      for note in dish.notes() { <small>{note}</small> }
    </div>
  }
}
