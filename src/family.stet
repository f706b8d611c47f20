// The people of a family. This module knows nothing about where they're drawn.

// A person's position in `Family.people`.
pub type Id = Size

pub table Sex | symbol: Str {
  female      | "○"
  male        | "□"
  unknown     | "◇"
}

pub data Person { name: Text, sex: Sex }

pub data Family { people: List<Person> = [] }

const female_names = """
  Ada Bea Cora Dina Elsa Faye Gita Hana Iris Jade Kira Lena Mina Nora Opal Pia Rosa Sana Tess Uma
  Vera Wren Yara Zoe
  """
const male_names = """
  Abel Ben Carl Dev Emil Finn Gus Hugo Ivan Jon Kofi Leo Max Nils Omar Paul Ravi Sam Theo Umar Vik
  Walt Yuri Zane
  """
const neutral_names = "Alex Blair Casey Drew Eden Jules Kit Lee Noor Quinn Robin Sky"

// Adds a person with an invented name and no relatives.
pub fn Family.add_person(edit self, sex: Sex) -> Id {
  @people.push(Person { name: @unused_name(sex), sex })
  @people.size - 1
}

// When the list of names runs out, it starts again with "Ada 2".
fn Family.unused_name(self, sex: Sex) -> Text {
  names = match sex {
    :female => female_names
    :male => male_names
    :unknown => neutral_names
  }

  used = Set.of(@people.map(person => person.name))
  var round = 1
  loop {
    for name in names.words() {
      candidate: Text = if round == 1 { name } else { "{name} {round}" }
      if not used.has(candidate) { return candidate }
    }

    round += 1
  }
}
