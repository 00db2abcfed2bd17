// The icons that stand for allergens and for kinds of item.
import icons { Icon }
import ../rules/allergens { Allergen }
import ../rules/kitchen { Kind }

pub view AllergenIcon(allergen: Allergen) {
  <Icon
    name={match allergen {
      :milk => icons.milk
      :eggs => icons.egg
      :fish => icons.fish
      :crustaceans => icons.shrimp
      :tree_nuts => icons.nut
      :peanuts => icons.bean
      :gluten => icons.wheat
      :soy => icons.sprout
      :sesame => icons.grip
      :mollusks => icons.shell
      :mustard => icons.droplet
      :celery => icons.leafy_green
      :sulfites => icons.wine
      :lupin => icons.flower
    }}
  />
}

pub view KindIcon(kind: Kind) {
  <Icon
    name={match kind {
      :dish => icons.utensils
      :prep => icons.cooking_pot
      :equipment => icons.flame
      :ingredient => icons.carrot
    }}
  />
}
