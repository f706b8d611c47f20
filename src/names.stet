// Invents names, so that a trainee needn't stop to think of one for each person.
import ./family { Person, Sex }

const female_names = """
  Ada Bea Cora Dina Elsa Faye Gita Hana Iris Jade Kira Lena Mina Nora Opal Pia Rosa Sana Tess Uma
  Vera Wren Yara Zoe
  """
const male_names = """
  Abel Ben Carl Dev Emil Finn Gus Hugo Ivan Jon Kofi Leo Max Nils Omar Paul Ravi Sam Theo Umar Vik
  Walt Yuri Zane
  """
const neutral_names = "Alex Blair Casey Drew Eden Jules Kit Lee Noor Quinn Robin Sky"

// When the list of names runs out, it starts again with "Ada 2".
pub fn unused_name(people: [Person], sex: Sex) -> Text {
  names = match sex {
    :female => female_names
    :male => male_names
    :unknown => neutral_names
  }

  used = Set.of(people.map(person => person.name))
  var round = 1
  loop {
    for name in names.words() {
      candidate: Text = if round == 1 { name } else { "{name} {round}" }
      if not used.has(candidate) { return candidate }
    }

    round += 1
  }
}
