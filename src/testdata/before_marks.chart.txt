                   1         2
  I               □────┬────○
                Arthur │  Beryl
                  ┌────┴────┐
         1        │2        │3         4
 II     ○────┬────□         ○────┬────□
       Hana  │  Colin     Daisy  │   Omar
             │              ┌────┴╌╌╌╌┐
        ┌────△────┐         │         ╎
        │1        │2        │3        ╎4
III     □         □════╤════○        [○]
       Emil      Finn  │   Gita      Ivy
                  ┌────┴────┐
                  │1        │2
 IV               ○         □
                 Jade      Kofi

□ male   ○ female   ◇ sex unknown   [ ] adopted   ╌╌ adoption
══ partners related by birth   ∧ twins   △ identical twins
