# Reviews

## 2027-01-09, after merging was added
I found one small bug, in the wording of a relationship. I found no wrong share, lost link, lost file or crash.

### What I tried
All of it was on the built program, by its keys.
- About 8,000 random edits on 120 charts, with 441 accepted merges, and a restart after each edit. Shares and family histories were compared with a separate calculation.
- 1,200 charts with somebody split in two and merged again, with either entry staying. Links and shares always came back. Seven histories were worded differently, which is the bug below.
- Random keys on terminals that were tiny or being resized, pasted text, and odd names and file names.
- Files that were empty, cut short, doubled, linked, deleted or replaced. Two copies at once, signals, and a closed terminal.
- 1,000 people who are all affected, a father with 300 partners, 1,000 generations, and people at both edges of the chart. Each step took under a second.

I read the text exports, but only checked that the SVG parses.

### Bug: which entry stays in a merge changes how two other people are said to be related
**Input.** A brother and a sister have a sister and a brother as partners. On an empty chart:
1. Place Abel (`n` `m`). Give him a son, Ben, and then a daughter, Ada.
2. Give Ada a male partner, Carl. Give Carl parents, Dev and Bea, and a sister, Cora.
3. Give Cora a male partner, Emil, who is really Ben.
4. Merge Ben into Emil: select Emil, go to Ben, and press `j` and then `m`.
5. Select Abel and go to Dev. For the history, make Abel the proband and Dev affected.

**Right answer.** "Dev (I-2) is Abel's (I-1) son's partner's father." It says that if Ben is entered once, and joined to Cora in place of steps 3 and 4. It also says that if Emil is merged into Ben. Rule 13 in NOTES.md, from the ticket, says that every relationship and family history after a merge is what it would be had the person been entered once.

**What it did.** It said "daughter's partner's father", and so did Dev's row in the history. That's true too, and the share is 0 either way, so the harm is small. But two trainees who draw the same family get different answers, and neither is told that there are two.

### For the owner to decide
I saw each of these. They follow the ticket or NOTES.md, so they aren't counted as bugs.
1. **Should a merge turn a living person's age into an age at death?** Merge somebody who is 40 with somebody who is deceased and has no age. The chart then says "d. 40 y", which nobody entered, though the ticket says that nothing is guessed.
2. **Should twins who were both entered twice be easier to merge?** Merging the first twin's entries makes triplets. Merging the other's is then refused with "They're each other's twin, so they can't be the same person", although only the first merge made them so. Unlinking them (`j`, then `x`) gets past it, but neither the message nor README.md says so.
3. **Should a merge make a couple of a father and a parent of unknown sex?** Bo is born to Al alone, and Bob to Alex alone, whose sex is unknown. Merging Bob into Bo makes Al and Alex partners, without saying so. If they're one man, they can now be neither merged nor unlinked, until the trainee undoes the merge or takes Bo from one of them. The ticket names only a father and a mother.
4. **Is it still acceptable that closing the terminal can lose work?** If another program has changed the file, every later edit is lost when the terminal is closed. The screen says "Not saved", and README.md warns of it.

## 2027-01-09, a second review, of what the first left out
I found one small bug, in where people go. I found no wrong share, false relationship, misleading line, lost work or crash. The bug and the questions above are still open.

### What I tried
All of it was on the built program, by its keys.
- About 6,500 random edits and moves on 150 charts. I checked NOTES.md's rules on generations, order and staying tidy, and undid and redid a third of the edits.
- About 4,000 pairs, against a search of every path: the count of lines by birth, the names by birth, and that up to six of Tab's lines add up to the share. For in-laws and adoptions, I only read a sample of the names.
- The lines between partners, which README.md leaves out of its sentence on routing. I read the couples and their double lines back from the characters of 3,600 text exports, many of them shuffled or marked. All were right.
- Two SVGs, drawn by a small renderer of my own, since there was no browser. Their lines, marks, names and history were clear, and nothing was cut off.
- 1,000 people whose generations overlap, with many adoptions. Each step took under a second.
- In tmux: keys typed in a burst, Tab while renaming, Chinese, Persian and Hindi names, and Ctrl-Z followed by `fg` or by closing the terminal.
- Odd ages, an export that fails, `kill -9` during steady edits, and opening the JSON that's printed when a save fails.
- The nine rows below the chart. At 80 columns, a line of 24 people with full names is cut off, but it ends in "…".

### Bug: a join throws a family that was placed by hand to the far side of the chart
**Input.** On an empty chart:
1. Press `o`, and then ↓ three times, to Jade.
2. Place Abel (`n` `m`), and give him a partner, Ada (`a` `r` `f`).
3. Press `m`, ← eight times, and Enter. The two are now left of Jade, with Ada in Hana's column.
4. Select Hana, go to Abel, and press `j` and then `p`, to make him her father.

**Right answer.** Abel and Ada go up to generation I in the columns where they were put, as I-1 and I-2, just above Hana. Those places are free, and next to Arthur's. NOTES.md says: "Once somebody has been moved by hand, people move only to make room, until `t` is pressed." With nine ← in step 3, they do keep their columns.

**What it did.** It moved both of them ten columns, to the right of everybody else, as I-3 and I-4. Hana is at the far left, so her line to Abel now runs the width of the chart, and crosses the lines to Colin and Daisy. The links and shares are right, but the trainee has to place the family again.

A merge does the same. Give Abel and Ada a daughter before step 3, and merge her into Hana in place of step 4.

### For the owner to decide
I saw each of these. Nothing rules them out, so they aren't counted as bugs.
1. **Should one chart's export replace another's without a word?** a/family.json and b/family.json both export to family.chart.txt and family.chart.svg in the working folder. Charts named "Smith v1.1" and "Smith v1.2" also share their exports' names. NOTES.md allows it, and the first chart can be exported again, but a trainee could hand in the wrong family.
2. **Should a move that was never put down be kept?** In the example, go to Colin, press `M` and → twice, and then Ctrl-C, or send the signal of a closed terminal. The file has Colin and Daisy swapped and renumbered, and undo doesn't outlast the run.
3. **Should a name that goes through a couple say that twins are identical?** Abel and Ben are identical twins, and Cora is the sister of Abel's partner. Ben is called Abel's "identical twin brother", but Cora's "sister's partner's twin brother". Between two twins, "twin brother" means that they aren't identical.

## 2027-01-09, what became of both reviews
Both bugs are fixed, and so are the questions about exports' names, merging twins, and identical twins in a name. The owner settled the other questions as the program behaved, and NOTES.md has those rules. Nothing above is still open.
