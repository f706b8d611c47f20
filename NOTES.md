# Notes

## Open questions about the spec
None.

## Rules that must always hold
1. Nobody can become their own ancestor, by birth, by adoption or by a mix of the two.
2. Generations stay level. A child is always below every parent, twins are always in one generation, and nobody is drawn on top of anybody else.
3. Relatedness is an exact fraction that counts every shared line once, including those created when cousins marry.
4. Adoption is drawn and named as family, but never changes that fraction.
5. Selecting two people lights every line of descent that they share, and no other.
6. Moving people never changes how anybody is related.
7. A trainee's work isn't lost. A refused change alters nothing, and a file that can't be read is left alone. After a run that changed the chart, it's in its file or has been printed, and nobody else's change is overwritten.
8. A child hangs from a couple's line only if they're that couple's child.
9. The family history lists every other affected person and carrier exactly once, with their exact share on the chart as it now is. Adoption never adds anybody to its count.
10. Marks stay with their person, whoever is added, removed or moved, and there's at most one proband.
11. Marking somebody changes nobody's links, share, place or number.
12. A merged person has every link and mark that either had, and nobody else loses one.
13. After a merge, every share, relationship and family history is what it would be had that person been entered once.
14. On a chart arranged by hand, a join or merge moves people sideways only to make room.
15. The words for a relationship depend only on links and sexes: not on the order of entry, names, places or which entry stays in a merge. This and rule 13 have the one limit that README.md gives, for more than 200 lines.

## Other rules that a user would notice
### Links
- Siblings and twins are given any birth parents that they lack. An invented parent is a father, unless the child already has one. Twins have to keep both, so unlink the twins before removing a parent.
- A child's two birth parents become partners, and can't be unlinked while they have that child. Partners and adoptive parents may be of any sex and number.
- A new child also belongs to the person's partner, if just one could be their parent. With several, select that partner first.
- Unlinking takes away one link: a parent's if there is one, or else being twins, or else being partners. Twins stay siblings. When identical twins are joined as plain twins, it's the second of the pair who stops being identical.
- A merge drops no link to make it fit. So it's refused if a child would have two fathers or two mothers by birth, or if somebody would be both born to and adopted by one person. Of several reasons, being partners, twins or ancestor and descendant is given first, then the sex and the marks, and then the parents. A merge that's accepted makes the identical twins of both identical. If just one of the two is deceased, the other's age becomes the age at death.

### Shares and names
- The share is twice the kinship coefficient, which is Wright's coefficient whenever neither person is inbred. It can pass 1, as for identical twins born to cousins (17/16), and is then shown as it is, with a remark.
- Identical twins count as one person in the share. A line can end at the two of them, and goes on past them only if it has an adoption further up, as when one person adopted both.
- Wherever a name calls somebody a twin, it says "identical" if they are, as in "sister's partner's identical twin brother". A name with no twin in it, such as "brother-in-law" or "uncle's partner", doesn't say so.
- The sentence on a missing parent comes once, when a name by birth that's shown has "half" in it and either of the half siblings that it comes from has just one birth parent. A name that goes through an adoption or a couple, such as "half-brother's partner", doesn't get it. In the history it follows the count, if any row's pair would get it.

### Where people go
- Full siblings are level unless an adoption puts one below the other. Partners are level unless their other links already put them in different generations, as with an uncle and a niece, and the line between them then bends.
- A new person changes nobody's generation, except by adding one at the top, or as a child whose two parents can be brought level.
- When two families come together on a chart arranged by hand, only a family of two or more slides, and never off the chart. Whoever goes in a merge isn't in its way, and parents who are invented for a join go to the nearest free columns rather than push it. On a tidy chart, somebody with no links who stays in a merge takes the place of the one who goes.
- A branch is a person, their descendants by birth or adoption, and any partner of those who has no parents on the chart. Moving up or down takes everybody who's linked to the person.
- A chart reaches 100,000 columns each way, and neighbors are two columns apart.

### What's shown
- The line from one parent to a child who isn't a couple's may cross a line between partners, but never shares one. If both leave from below one name, they do so side by side. Adoptive parents who don't share a couple's line each have their own, and those meet just above the child.
- A name can't be blank or hold control characters. One of more than seven columns is shortened on the chart, and given in full below it and in the exports. The SVG has room for eleven.
- ↗ goes before the name and † after it, and neither shortens it. A generation in which somebody has an age takes one more row. Lines step aside for marks, and people never do.
- The text below the chart gives the marks of the person at the cursor. While two people are compared, it's about the pair instead, and the menu of marks still gives them. It's cut off at nine rows, which on an ordinary screen takes a line of some 50 links, or a fraction of hundreds of digits.
- In the history, the largest share comes first, and ties go by generation and then number. Its count includes the dead, but not carriers or the proband. Only Esc closes it. Its rows wrap on the screen, and each is one line in the exports.

### Marks
- Marks are never guessed or copied, even between identical twins. Removing the proband leaves none. Each mark is one step of undo, unless it changes nothing.
- An age is typed in digits alone, so a sign or a space is refused. A refusal closes the question, as it does for a name. The age is kept when somebody is marked deceased or living again.

### Files
- An export doesn't show the selection, and its legend explains just the marks that are on its chart, by that export's own signs. It's refused if its name is a link to another folder, though the chart itself may be behind one.
- A file with an impossible mark is refused, like any other that breaks a rule.
- Once a run has saved a change, or tried to, it looks at the file again on leaving by `q`, Ctrl-C or a signal, and a difference of even a byte counts as another program's change. Leaving during a move keeps the chart as the screen showed it. If the chart has to be printed, the exit code is 1, unless a signal stopped the program, which still ends by that signal. A run that changed nothing writes and prints nothing, and so does one whose only changes were undone in the quarter of a second before the first save.
- Undo doesn't outlast a run.
