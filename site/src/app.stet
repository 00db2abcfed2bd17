import site
import ./store
import ./views/recipe_grid { RecipePane }

const config = site.Config { base: "./" }

view Page() {
  <div class="app">
    <header class="bar">
      <hgroup>
        <h1>{store.current.name}</h1>
        <p>"Menu Allergen Matrix"</p>
      </hgroup>
    </header>
    <main><RecipePane/></main>
  </div>
}
