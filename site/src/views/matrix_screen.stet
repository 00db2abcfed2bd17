import ./inspector { Inspector }
import ./recipe_grid { RecipePane }

pub view MatrixScreen() {
  <div class="matrix-screen">
    <div class="grids"><RecipePane/></div>
    <Inspector/>
  </div>
}
