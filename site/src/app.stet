import site
import ./store
import ./views/matrix_screen { MatrixScreen }

const config = site.Config { base: "./" }

view Page() {
  <div class="app">
    <header class="bar">
      <hgroup>
        <h1>{store.current.name}</h1>
        <p>"Menu Allergen Matrix"</p>
      </hgroup>
    </header>
    <main><MatrixScreen/></main>
  </div>
}
