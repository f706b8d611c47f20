# pedigree

This program draws family charts in the terminal, and works out how any two members are related. It names their relationship, lights up every line of descent that they share, and gives their expected share of inherited material as an exact fraction. It's for learning to draw pedigrees with invented families.

## Your first chart
Build the program, and start it in a terminal that shows Unicode:

    stet build
    tmp/main first.json

The chart is kept in the file that you name, or in family.json if you name none. A new file starts with an empty chart.

**Draw a family.** Press these keys one at a time. Each new person is given a name, which you can change with `r`.

| Press | What happens |
|-|-|
| `n` `m` | A man, Abel, is placed, and the cursor is on him. |
| `a` `r` `f` | He gets a female partner, Ada. |
| `a` `c` `f` | They get a daughter, Bea. |
| `a` `c` `m` | They get a son, Ben. |
| ↓ | The cursor goes to Bea. |
| `a` `r` `m` | She gets a male partner, Carl. |
| `a` `c` `f` | They get a daughter, Cora. |

**Compare two people.** Press ↓ and Space to select Cora, and then ↑ → → to go to Ben. The lines that they share light up, and the screen says:

    Ben (II-3) is Cora's (III-1) uncle.
    Expected share of inherited material: 1/4 (25%).
    2 shared lines by birth.

**Export the chart.** Press `e` to write first.chart.txt and first.chart.svg in the working folder, and `q` to quit. The text file holds this:

```
                   1         2
  I               □────┬────○
                 Abel  │   Ada
                  ┌────┴────┐
         1        │2        │3
 II     □────┬────○         □
       Carl  │   Bea       Ben
             │
             │1
III          ○
            Cora

□ male   ○ female   ◇ sex unknown   [ ] adopted   ╌╌ adoption
══ partners related by birth   ∧ twins   △ identical twins
```

## The keys
A key that opens a menu shows its choices at the bottom of the screen, and Esc closes it.

| Key | What it does |
|-|-|
| arrows | Go from person to person. |
| `n` | Place a new person. |
| `a` | Add parents, a partner, a child, a sibling, a twin or an adoption. |
| Space, Enter | Select a person. The cursor stands in for the second until you select one, and Esc clears them. |
| Tab | Light their shared lines one at a time, with what each adds to the share. |
| `j` | Join the two people, or unlink them. `m` there merges them, if they're the same person. |
| `m`, `M` | Move a whole branch, or one person, by the arrows. Enter puts them down. |
| `t` | Tidy the chart. |
| `r`, `s`, `x` | Rename the person, set their sex, or remove them. |
| `c` | Mark the person: `a` affected, `c` carrier, `n` neither, `d` deceased or living, `p` proband or not, `y` age (0 to 130). |
| `f` | Read the proband's family history. |
| `u`, `U` | Undo and redo. |
| `e` | Export the chart, with generation numbers. |
| `o` | Open the example family, if the chart is empty. |
| `?`, `q` | Show the help, or quit. |

## Reading a chart
On an empty chart, `o` opens this family:

```
                   1         2
  I               □────┬────○
                Arthur │  Beryl
                  ┌────┴────┐
         1        │2        │3         4
 II     ○────┬────□         ○────┬────□
       Hana  │  Colin     Daisy  │   Omar
             │              ┌────┴╌╌╌╌┐
        ┌────△────┐         │         ╎
        │1        │2        │3        ╎4
III     □         □════╤════○        [○]
       Emil      Finn  │   Gita      Ivy
                  ┌────┴────┐
                  │1        │2
 IV               ○         □
                 Jade      Kofi
```

□ is male, ○ female and ◇ unknown. Brackets and a dashed line mean adoption, a double line joins partners who are related by birth, ∧ marks twins and △ identical twins.

■ ● ◆ are affected, and ▣ ◉ ◈ carriers. † marks the deceased, and ↗ the proband, who brought the family to attention. An age is "42 y", or "d. 42 y" at death. The SVG uses the standard signs: a filled symbol, a central dot, a diagonal stroke, and an arrow with "P".

## The family history
The family history lists each affected person and carrier other than the proband, and both exports end with it. To try it, start on an empty chart and press these keys:

| Press | What happens |
|-|-|
| `o` | The example opens, with the cursor on Arthur. |
| `c` `a`, `c` `d`, `c` `y` `81` Enter | Arthur is affected, and died at 81. |
| ↓ ↓ ↓, `c` `p` | Jade is the proband. |
| →, `c` `a`, `c` `y` `7` Enter | Kofi is affected, and is 7. |
| ↑ →, `c` `a` | Ivy is affected. |
| `f` | The history opens, and stays until you press Esc. |

It says:

    Family history of Jade (IV-1)
    IV-2 Kofi, affected, 7 y: brother, and also double second cousin. 9/16, first degree.
    I-1 Arthur, affected, d. 81 y: great-grandfather (twice over). 1/4, second degree.
    Not related by birth
    III-4 Ivy, affected: aunt by adoption, and also first cousin once removed by adoption.
    Affected relatives by birth: 1 first degree, 1 second, 0 third, 0 distant.

The degree goes by the share alone: first from 1/2, second from 1/4, third from 1/8, and "distant" below that. So Arthur, a great-grandfather twice over, is of the second degree. Somebody whose share is 0 is listed under "Not related by birth", has no degree, and isn't counted.

## How relationships are named
Two people may be related in several ways. In the example, Jade and Kofi are the children of cousins, so they share six lines, and comparing them gives:

    Kofi (IV-2) is Jade's (IV-1) brother, and also double second cousin.
    Expected share of inherited material: 9/16 (56.25%).

"Partner" comes first, then the names by descent, with the fewest links first, and then step-relatives and in-laws. If none of those fits, the shortest chain of links is spelled out, as in "daughter's partner's father".

**Where names are equally near, birth goes before adoption, and otherwise they go in alphabetical order.** So it's "first cousin, and also half first cousin". Of equally short chains only the first is given, and they're compared a part at a time, so "daughter's partner's father" wins over "son's partner's father". The same links and sexes thus give the same words, however people were entered, named or placed. The one limit to that is in very tangled families.

### Very tangled families
Every shared line is lit and counted, but the names and Tab use only the nearest 200 lines by birth and 200 by adoption. If there are more, the names at the distance where the list stops say "at least". Which of those appear, and their counts, can depend on how the family was entered, and so can which later names fit in the four that are shown. Nearer names, shares and spelled-out chains never do.

### Missing parents
A parent who isn't on the chart counts as a stranger. So two children of a lone parent are half siblings who share 1/4, though they hang from one bar, and a sentence after the share says that they may share more. Joining the two as siblings (`j`, then `s`) makes them full ones.

## Merging somebody who was entered twice
Select the entry that should stay, go to the other, and press `j` and then `m`. The first keeps their name, and has the parents, adoptive parents, partners, twins, children and marks of both. A link that both had is kept once, and an unknown sex takes the other's. If one had only a father and the other only a mother, those two become partners. One `u` undoes it all.

Nothing is guessed, so a merge is refused if one is male and the other female, if one is affected and the other a carrier, if their ages differ, or if they're each other's partner or twin. It's refused if there would be more than two birth parents, so merge the parents first. It's also refused if it would break another rule of the chart, as by making somebody their own ancestor.

If both of two twins were entered twice, merging the first twin's entries makes the other's two entries each other's twin, so merging those is refused. Unlink them (`j`, then `x`), and then merge them (`j`, then `m`). Unlinking takes the second of the pair out of the twins, so keep the same drawing's entries throughout, and the twins stay as it had them, identical or not.

## Where people go
A tidy chart is tidied again after each edit. Once you've moved somebody by hand, people move only to make room, until you press `t`.

When a join or merge brings two separate families together, the smaller goes to the level of the larger. On a chart that you've arranged by hand, it keeps its columns. If somebody is in the way there, it slides sideways by the fewest columns that make room, and to the right on a tie.

## Saving and exporting
The chart is saved as you go. If you've changed the chart and its file is deleted, quitting saves it again. If another program has changed the file, or the save fails, quitting prints the chart as JSON instead. There's no rescue file, so **closing the terminal while the chart can't be saved loses the unsaved work.**

An export has the chart's whole name, less only a final ".json", so "Smith v1.1" gives "Smith v1.1.chart.txt". It replaces the last export of that name in the working folder, without asking. So these charts share their exports' names: two of one name in different folders, such as a/family.json and b/family.json; two whose names differ only by a final ".json", such as smiths and smiths.json; and, if the working folder ignores case, Smiths.json and smiths.json.

## Large charts
In a tangled family of 1,000 people, an edit or a merge takes about a tenth of a second, and a history of 100 of them takes under a second. test/large.py runs such families. At 10,000 people, an edit takes several seconds.

## How we know that it's right
### Checked on every change, and when a file is opened
- Each child is below all their parents, twins are in one generation, and no two people overlap.
- Every link names somebody on the chart, and none is there twice. Nobody has more than two birth parents, and two are a couple who aren't both male or both female.
- Twins have the same two birth parents, and identical ones the same sex.
- There's at most one proband.

It's proved that every chart passes this check, and that the check refuses only a chart that breaks one of those rules. It's also proved that nobody is their own ancestor, by any mix of birth and adoption.

### Proved, for a family of any size
Shares and lines:
- The share of two people is exactly what the tabular method of pedigree analysis gives. It's the same whichever of them is selected first.
- It equals the sum over their shared lines by birth, with each line counted once. src/descent_rules.stet defines a shared line.
- It depends only on birth parents and twins. So moving, tidying, and making or unlinking an adoption or a couple change no share.
- It's 0 unless the two go back by birth to one person, or to identical twins.
- The count of shared lines is exact, both by birth and by adoption. Every shared line is chosen to be lit, and no other, unless Tab has picked out one.
- The share and the lines are never left over from an earlier pair, or from before a change.

Changes:
- A refused change leaves the chart, the cursor, the selection and undo as they were.
- Moving and tidying change nobody's links.
- Joining two people, or adding a relative, makes the link that was asked for. Nobody loses a parent, a partner or a twin by it, and nobody's name or sex changes.
- Marking somebody gives them just those marks. A new proband takes the arrow from the previous one, and nothing else on the chart changes.
- Nobody's marks change when people are added, joined, unlinked, renamed, given a sex, moved or tidied, or when somebody else is removed.

Merging:
- The one who stays has their own name, the sex of either if it was known, and just the marks of both.
- With the two counted as one, everybody keeps every parent, adoptive parent, partner and twin. Identical twins stay identical.
- A merge makes no other link, except that the merged person's birth parents become partners, and the twins of the two become each other's twins.
- Nobody else's name, marks or sex changes, except that an identical twin takes the merged person's sex.

The family history:
- It has one row for each affected person and carrier other than the proband, and none for anybody else. Each row has the exact share, and the degree that goes with it.
- The count for each degree is of the affected people who have that degree, so an adoption can't add to it.

These proofs are about the numbers and links, and not how they're worded or drawn. They don't say that a change which breaks no rule is accepted, or that the program can't crash.

### Only tested
Shares and names:
- The share agrees with following a gene through every possible inheritance, and it's written correctly in lowest terms and as a percentage.
- Tab and the names use a list of the nearest shared lines. That list agrees with a search that tries every path.
- Relationships get the right names, and a missing parent is remarked on just when it should be.
- A family gets the same words when it's entered, named and placed in another way. The chain that's chosen agrees with spelling out every shortest one.

Changes and merges, which are compared with a plain set of facts in src/model.tests:
- An edit or a merge is accepted if it breaks no rule, and is refused otherwise.
- An edit adds no link that it shouldn't, and keeps identical twins identical. A new person has no marks.
- Unlinking, removing, renaming and setting a sex do what they should.

More on merging:
- A refused merge gives the right reason.
- Entering somebody twice and merging them gives the same chart as entering them once, and so the same shares, relationships and history. If the later entry stays, people are in another order, so it's the words and shares that are compared.

Where people go:
- A move goes where it was asked to, and shifts others only to make room.
- Partners and siblings are level where they can be. A new stranger, or one person's new relative, leaves the others in their generations.
- A join or merge brings the smaller family to the level of the larger. On a chart arranged by hand, it moves people sideways only to make room, and a family that changes generation slides whole, by the fewest columns.

Drawing:
- Apart from those between partners, lines lead from a parent only to their children, and from a fork only to those twins.
- A child's line joins the line between two partners when they're the child's birth parents or only adoptive ones, and never otherwise.
- The cells that glow are those along the links that were chosen to be lit.
- Marks can all be read, hide no name or number, and break no line.

The history and the exports:
- The history has the right order and wording, and its names are those from selecting each pair. The page and the exports have the current one.
- The SVG is read back as shapes, and its symbols, marks, brackets, lines and forks are compared with the chart. No test opens it in a viewer.
- A chart from before there were marks is exported byte for byte as it was.

Keys and files:
- The keys do what they should and select the right two people, and undo leads back to the start. The two walkthroughs on this page give what they show.
- Saving is tried with crashes, failed saves, two copies at once, linked files, and a file that's deleted or replaced before quitting.
