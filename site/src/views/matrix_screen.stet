import extra/panes { Pane, Panes }
import ./ingredient_grid { IngredientPane }
import ./inspector { Inspector }
import ./recipe_grid { RecipePane }

const layout = [Pane { label: "Recipes", least: 140 }, Pane { label: "Ingredients", least: 140 }]

pub view MatrixScreen() {
  <div class="matrix-screen">
    <Panes panes={layout} is_stacked={true}>
      view pane(index) {
        if index == 0 { <RecipePane/> } else { <IngredientPane/> }
      }
    </Panes>
    <Inspector/>
  </div>
}
