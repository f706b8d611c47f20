# pedigree

Draws family charts in the terminal, and works out how any two members are related. It's for learning to draw pedigrees with invented families.

```
                   1         2
  I               □────┬────○
                Arthur │  Beryl
                  ┌────┴────┐
         1        │2        │3         4
 II     ○────┬────□         ○────┬────□
       Hana  │  Colin     Daisy  │   Omar
             │              ┌────┴╌╌╌╌┐
        ┌────△────┐         │         ╎
        │1        │2        │3        ╎4
III     □         □════╤════○        [○]
       Emil      Finn  │   Gita      Ivy
                  ┌────┴────┐
                  │1        │2
 IV               ○         □
                 Jade      Kofi
```

## Running it
Build it with `stet build`, and run it in a terminal that shows Unicode:

    tmp/main                # keeps the chart in family.json
    tmp/main smiths.json    # or in a file that you name

On an empty chart, press `o` for the family above. Then press ↓ ↓ ↓ Space → to compare Jade and Kofi. Their six shared lines light up, and it says:

    Kofi (IV-2) is Jade's (IV-1) brother, and also double second cousin.
    Expected share of inherited material: 9/16 (56.25%).

| Key | What it does |
|-|-|
| arrows | Go from person to person |
| `n` | Place a new person |
| `a` | Add parents, a partner, a child, a sibling, a twin or an adoption |
| Space | Select a person. The cursor stands in for the second until you select one. Esc clears them |
| Tab | Light their shared lines one at a time, with what each adds to the share |
| `j` | Join the two people, or unlink them |
| `m`, `M` | Move a whole branch, or one person |
| `t` | Tidy the chart |
| `r`, `s`, `x` | Rename, set the sex, remove |
| `u`, `U` | Undo, redo |
| `e` | Export with generation numbers. family.json gives family.chart.txt and family.chart.svg, in the working folder |
| `?`, `q` | Help, quit. The chart is saved as you go |

□ is male, ○ female and ◇ unknown. Brackets and a dashed line mean adoption, a double line joins partners who are related by birth, ∧ marks twins and △ identical twins.

## How we know that it's right
**Checked on every change, and when a file is opened:** each child is below all their parents, twins are in one generation, and no two people overlap. It's proved that no chart can exist without passing that check, and that on a chart that passes, nobody is their own ancestor by any mix of birth and adoption.

**Proved:**
- The fraction for two people is exactly the one that the tabular method defines, which follows only birth parents and identical twins.
- That fraction is 0 unless the two have a common ancestor by birth, or go back to identical twins. So no adoption or marriage can create a share.
- Moving and tidying change nobody's links.

**Only tested:**
- That the fraction equals the sum over the shared lines, agrees with following a gene through every possible inheritance, and stays the same when all adoptions are removed. Writing it in lowest terms and as a percentage.
- That the lit lines are all the shared ones and no others, against a search that tries every path.
- The names of relationships.
- That a fair change isn't refused, and that partners and siblings are level where they can be.
- The routing of lines, the keys, undo, saving (with crashes and two copies at once) and the exports.

test/large.py runs tangled families of 1,000 people, where an edit takes about a tenth of a second. At 10,000, one takes several seconds.
