// The menus that one key chooses from. A choice has its key, its hint and its action together.
import extra/tui { Key }
import ./app { App, Menu, SexFor }
import ./family { Relation, Sex }
import ./marks { Marks }

pub type Choice { pub readonly key: Char, pub readonly label: Text, action: Action }

type Action =
  | add(Relation)
  | join(Relation)
  | merge
  | unlink
  | choose_sex(Sex, SexFor)
  | set_marks(Marks)
  | ask_age

table relation_key(relation: Relation) -> Char {
  :parent          => 'p'
  :partner         => 'r'
  :child           => 'c'
  :sibling         => 's'
  :twin            => 't'
  :identical_twin  => 'i'
  :adopted_child   => 'd'
  :adoptive_parent => 'o'
}

table sex_key(sex: Sex) -> Char {
  :female  => 'f'
  :male    => 'm'
  :unknown => 'u'
}

pub fn choices(state: App, menu: Menu) -> List<Choice> {
  match menu {
    :relatives => Relation.all.map(relation => {
      label = if relation is :parent { "parents" } else { relation.label }
      Choice(relation_key(relation), label, :add(relation))
    })
    :links => Relation.all.map(
      relation => Choice(relation_key(relation), relation.label, :join(relation))
    ) + [Choice('m', "same person", :merge), Choice('x', "unlink them", :unlink)]
    :sexes(purpose) =>
      Sex.all.map(sex => Choice(sex_key(sex), "{sex.symbol} {sex.name}", :choose_sex(sex, purpose)))
    :marks => mark_choices(state.marks_of(state.cursor))
  }
}

fn mark_choices(now: Marks) -> List<Choice> {
  life = if now.is_deceased { "living" } else { "deceased" }
  proband = if now.is_proband { "not proband" } else { "proband" }
  [
    Choice('a', "affected", :set_marks(Marks { ..now, status: :affected })),
    Choice('c', "carrier", :set_marks(Marks { ..now, status: :carrier })),
    Choice('n', "neither", :set_marks(Marks { ..now, status: :neither })),
    Choice('d', life, :set_marks(Marks { ..now, is_deceased: not now.is_deceased })),
    Choice('p', proband, :set_marks(Marks { ..now, is_proband: not now.is_proband })),
    Choice('y', "age", :ask_age),
  ]
}

fn Choice.new(key: Char, label: Str, action: Action) -> Choice { Choice { key, label, action } }

// Esc or a choice closes the menu, even if that choice is then refused. Other keys leave it open.
pub fn press(edit state: App, menu: Menu, key: Key) {
  chosen = choices(state, menu).first_where(choice => key == :char(choice.key))?.action
  if key is :escape or chosen is not none { state.mode = :browsing }
  if chosen is some(action) { perform(edit state, action) }
}

fn perform(edit state: App, action: Action) {
  match action {
    :add(:parent) => state.add_parents()
    :add(:identical_twin) =>
      state.add_relative(:identical_twin, state.chart().family.people[state.cursor].sex)
    :add(relation) => state.mode = :choosing(:sexes(:relative(relation)))
    :join(relation) => state.join(relation)
    :merge => state.merge()
    :unlink => state.unlink()
    :choose_sex(sex, :stranger) => state.add_stranger(sex)
    :choose_sex(sex, :relative(relation)) => state.add_relative(relation, sex)
    :choose_sex(sex, :current) => state.set_sex(sex)
    :set_marks(marks) => state.set_marks(marks)
    :ask_age => state.ask(:age)
  }
}
