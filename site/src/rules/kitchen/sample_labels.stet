// Keeps track of which labels are the sample's, and so are made up.
part of kitchen

pub fn Kitchen.mark_as_sample(edit self, made_up: [Id]) {
  @origin = :sample
  for id in made_up {
    invariant @origin == :sample

    if edit @items.get(id) is some(item) { item.is_from_sample = true }
  }
}

pub fn Kitchen.mark_as_own(edit self) {
  require @origin != :sample

  @origin = :own
}

// Makes the sample the cook's own.
pub fn Kitchen.keep_recipes(edit self) {
  claim @origin == :own and @name == old @name and have_same_recipes(old self, self)

  // No made-up mark is left, and nothing that the cook added is touched.
  claim every id, was in old @items {
    if was.is_from_sample {
      every allergen: Allergen { @items[id].label.mark(allergen) == :unknown }
    } else {
      identical(@items[id], was)
    }
  }

  for _, edit item in @items {
    if item.is_from_sample {
      item.label = Label {}
      item.is_from_sample = false
    }
  }

  @origin = :own
}
