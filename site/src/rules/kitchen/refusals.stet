// Why an edit is refused, and what the cook is told.
part of kitchen

pub type Refusal =
  | blank_name
  | name_taken
  | in_use
  | is_a_stand_in
  | includes_itself
  | own_stand_in
  | repeated_stand_in
  | garnish_with_stand_ins
  | no_such_item
  | nothing_tracked

pub table explain(refusal: Refusal) -> Str {
  :blank_name             => "Give it a name."
  :name_taken             => "That name is already in use."
  :in_use                 => "A recipe still uses it. Take it out of that recipe first."
  :includes_itself        => "A recipe can't include itself, even through another recipe."
  :is_a_stand_in          => "It's a stand-in in a dish. Take it out of that dish first."
  :own_stand_in           => "A line can't stand in for itself."
  :repeated_stand_in      => "That's already a stand-in for this line."
  :garnish_with_stand_ins => "A garnish can't have stand-ins, since it can be left off."
  :no_such_item           => "That's no longer in the kitchen."
  :nothing_tracked        => "Keep at least one allergen."
}
