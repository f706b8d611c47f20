// An invented family to explore. It has a marriage of cousins, identical twins and an adoption.
import ./chart { Chart }
import ./family { Couple, Family, Id, Name, Person, Sex, Twin }

fn person(name: Str, sex: Sex, birth_parents: [Id] = []) -> Person {
  Person { name: Name.of(name) else panic("the example's names are valid"), sex, birth_parents }
}

pub fn example_chart() -> Chart {
  twin = Twin { birth: 1, egg: 1 }
  people: List<(Person, Size, Int)> = [
    (person("Arthur", :male), 0, 2),
    (person("Beryl", :female), 0, 4),
    (person("Hana", :female), 1, 0),
    (person("Colin", :male, [0, 1]), 1, 2),
    (person("Daisy", :female, [0, 1]), 1, 4),
    (person("Omar", :male), 1, 6),
    (Person { ..person("Emil", :male, [3, 2]), twin }, 2, 0),
    (Person { ..person("Finn", :male, [3, 2]), twin }, 2, 2),
    (person("Gita", :female, [5, 4]), 2, 4),
    (Person { ..person("Ivy", :female), adoptive_parents: [5, 4] }, 2, 6),
    (person("Jade", :female, [7, 8]), 3, 2),
    (person("Kofi", :male, [7, 8]), 3, 4),
  ]

  couples: List<Couple> = [Couple.of(0, 1), Couple.of(2, 3), Couple.of(4, 5), Couple.of(7, 8)]
  Chart.new(
    Family { people: people.map(entry => entry.0), couples },
    people.map(((_, generation, column)) => chart.place_at(generation, column)),
  )
}
