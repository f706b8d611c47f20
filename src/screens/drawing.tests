// Which lines join and which only cross, on the screen and in the text export.
import ../app { App }
import ../chart { Chart }
import ./scenes { with_leo }
import ./trainee { down, escape, expect_drawn, lit_text, right, type_into }

test "a stepchild hangs from his father alone, and the couple's child from their line" {
  var state = with_leo("acm")
  _ = type_into(edit state, "{right.repeat(3)}jr{escape}")
  expect_drawn(edit state, """
       Emil      Finn  │   Gita      Ivy
        │└─────────────│──────────────┘
        │         ┌────┴────┐
        │1        │2        │3
        □         ○         □
       Leo       Jade      Kofi
    """)

  _ = type_into(edit state, "acf{down}rMia\r")
  expect_drawn(edit state, """
       Emil      Finn  │   Gita      Ivy
        │└─────────────│┬─────────────┘
        │              │└─────────────┐
        │         ┌────┴────┐         │
        │1        │2        │3        │4
        □         ○         □         ○
       Leo       Jade      Kofi      Mia
    """)
}

test "an adopted son's line doesn't join his father's line to a partner, where it bends down" {
  var state = with_leo("adm")
  _ = type_into(edit state, "{down}{right}jr{escape}")
  expect_drawn(edit state, """
       Emil      Finn  │   Gita      Ivy
        ╎╘══╕          │
        ╎   │     ┌────┴────┐
        ╎1  │     │2        │3
       [□]  │     ○         □
       Leo  │    Jade      Kofi
            ╘═════╛
    """)
}

test "a son's line joins none of his mother's four partners, and is lit alone" {
  var state = App.new(Chart.empty())
  frame = type_into(edit state, "nfacm{"arm".repeat(4)} {down}")
  expect lit_text(frame, :by_birth) == "┃ ┃ ┃ ┃"

  _ = type_into(edit state, escape)
  expect_drawn(edit state, """
    Ben       Dev       Emil      Ada       Carl
     │         └──────────────────┤│
     └────────────────────────────┘│
                                   │
                                   │1
    """)
}
