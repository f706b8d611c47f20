# Notes

## Open questions about the spec
None.

## Rules that must always hold
1. Nobody can become their own ancestor, by birth, by adoption or by a mix of the two.
2. Generations stay level. A child is always below every parent, twins are always in one generation, and nobody is drawn on top of anybody else.
3. Relatedness is an exact fraction that counts every shared line once, including those created when cousins marry.
4. Adoption is drawn and named as family, but never changes that fraction.
5. Selecting two people lights every line of descent that they share, and no other.
6. Moving people never changes how anybody is related.
7. A trainee's work isn't lost. A refused change alters nothing, and a file that can't be read is left alone. After a run that changed the chart, it's in its file or has been printed, and nobody else's change is overwritten.
8. A child hangs from a couple's line only if they're that couple's child.
9. The family history lists every other affected person and carrier exactly once, with their exact share on the chart as it now is. Adoption never adds anybody to its count.
10. Marks stay with their person, whoever is added, removed or moved, and there's at most one proband.
11. Marking somebody changes nobody's links, share, place or number.
12. A merged person has every link and mark that either had, and nobody else loses one.
13. After a merge, every share, relationship and family history is what it would be had that person been entered once.
14. On a chart arranged by hand, a join or merge moves people sideways only to make room.
15. The words for a relationship depend only on links and sexes: not on the order of entry, names, places or which entry stays in a merge. This and rule 13 have the one limit that README.md gives, for more than 200 lines.

## Other rules that a user would notice
- Siblings and twins are given any birth parents that they lack. Twins have to keep both, so unlink the twins before removing a parent.
- Nobody has more than two birth parents, and those can't both be male or both be female. Partners and adoptive parents may be of any sex and number.
- A child's two birth parents become partners, and can't be unlinked while they have that child.
- A parent who has to be invented is a father, unless the child already has one.
- Unlinking takes away one link: a parent's if there is one, or else being twins, or else being partners. Twins stay siblings. It's the second of the pair who leaves a set of triplets, or who stops being identical when the two are joined as plain twins.
- A merge is also refused if its result would break another rule: if one of the two is the other's ancestor, if a child would have two fathers or two mothers by birth, or if somebody would be both born to and adopted by one person. No link is dropped to make it fit.
- Of several reasons to refuse a merge, being partners, twins or ancestor and descendant is given first. Then come the sex and the marks, and then the parents.
- A merge makes the twins of both one birth, and the identical twins of both identical. Those take the merged person's sex. It makes partners of two birth parents, whatever their sex, but not of adoptive ones, and gives no sibling a parent.
- If just one of two merged people is deceased, the other's age becomes the age at death.
- When two separate families are joined or merged, the smaller moves to the level of the larger. On a tidy chart, somebody with no links who stays in a merge takes the place of the one who goes.
- On a chart arranged by hand, a family of two or more that a join or merge takes to other generations keeps its columns. If somebody is in the way there, it slides whole, by the fewest columns that make room on the chart, and to the right on a tie. Whoever goes in a merge isn't in the way, and parents who are invented for the join go to the nearest free columns rather than push that family.
- A new child also belongs to the person's partner, if just one could be their parent. With several, select that partner first.
- The share is the sum over shared lines, which is twice the kinship coefficient. It's Wright's coefficient whenever neither person is inbred. It can pass 1, as for identical twins born to cousins (17/16), and is then shown as it is, with a remark.
- A parent who isn't on the chart counts as a stranger to everybody. So two children of a lone parent are half siblings who share 1/4, though they hang from one bar.
- A sentence after the share says so, once, when a name by birth that's shown has "half" in it and either of the half siblings that it comes from has just one birth parent. A name that goes through an adoption or a couple, such as "half-brother's partner", doesn't get it.
- Identical twins have the same sex, and count as one person in the fraction. A line can end at the two of them, and goes on past them only if it has an adoption further up, as when one person adopted both.
- Wherever a name calls somebody a twin, it says "identical" if they are, as in "sister's partner's identical twin brother". A name with no twin in it, such as "brother-in-law" or "uncle's partner", doesn't say so.
- Partners may come from different generations, as an uncle and a niece do. Each stays in their own, and the line between them bends.
- Full siblings are level unless an adoption puts one below the other. Partners are level unless their other links already put them in different generations, as with cousins once removed.
- A new person changes nobody's generation, except by adding one at the top, or as a child whose two parents can be brought level.
- The line from one parent to a child who isn't a couple's may cross a line between partners, but never shares or joins one, on the screen or in an export. If both leave from below one name, they do so side by side.
- A couple who are a child's only adoptive parents share a line. Otherwise each adoptive parent has their own, and those meet just above the child.
- A branch is a person, their descendants by birth or adoption, and any partner of those who has no parents on the chart. Moving up or down takes everybody who's linked to the person.
- A tidy chart is tidied again after each edit. Once somebody has been moved by hand, people move only to make room, until `t` is pressed.
- Every shared line is lit and counted. Tab and the names of the relationship use the nearest 200 by birth and 200 by adoption, and at most four names are shown.
- The text below the chart is cut off at nine rows, which on an ordinary screen takes a line of some 50 links, or a fraction of hundreds of digits.
- A name of more than seven columns is shortened on the chart, and given in full below it and in the exports. A name can't be blank or hold control characters.
- Marks are never guessed or copied, even between identical twins, so a new person has none. Removing the proband leaves none. Each mark is one step of undo, unless it changes nothing.
- An age is typed in digits alone, so a sign or a space is refused. A refusal closes the question, as it does for a name. The age is kept when somebody is marked deceased or living again.
- A file with two probands or an impossible mark is refused, like any other that breaks a rule.
- ↗ goes before the name and † after it, and neither shortens it. A generation in which somebody has an age takes one more row. Lines step aside for marks, and people never do.
- The text below the chart gives the marks of the person at the cursor. While two people are compared, it's about the pair instead, and the menu of marks still gives them.
- An export's legend explains just the marks that are on its chart, and the SVG's does so by its own signs.
- A row of the family history has the names and the share that come from selecting the proband and then that person. The largest share comes first, and ties go by generation and then number. Those whose share is 0 follow under "Not related by birth".
- The history's count is of affected relatives by birth, living or dead, without carriers or the proband. The sentence about a missing parent follows it, once, if any row's pair would get it.
- Only Esc closes the history. Its rows wrap on the screen, and each is one line in the exports.
- An export replaces the last one of the same name, and doesn't show the selection. It's refused if that name is a link to another folder, though the chart itself may be behind one.
- A chart reaches 100,000 columns each way, and neighbors are two columns apart.
- Once a run has saved a change, or tried to, it looks at the file again on leaving, by `q`, Ctrl-C or a signal. A file that's gone is saved again. One that another program has changed, by even a byte, is left alone.
- A chart that can't be saved at the end, for that or any other reason, is printed as JSON. The exit code is then 1, unless a signal stopped the program, which still ends by that signal. There's no rescue file, even if the terminal has been closed.
- Leaving during a move keeps the chart as the screen showed it.
- A run that changed nothing writes and prints nothing. So does one whose only changes were undone in the quarter of a second before the first save. Undo doesn't outlast a run.
