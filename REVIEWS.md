# Reviews

## 2027-01-09, after merging was added
I found one small bug, in the wording of a relationship. I found no wrong share, lost link, lost file or crash.

### What I tried
All of it was on the built program, by its keys.
- About 8,000 random edits on 120 charts, with 441 accepted merges, and a restart after each edit. Shares and family histories were compared with a separate calculation.
- 1,200 charts with somebody split in two and merged again, with either entry staying. Links and shares always came back. Seven histories were worded differently, which is the bug below.
- Random keys on terminals that were tiny or being resized, pasted text, and odd names and file names.
- Files that were empty, cut short, doubled, linked, deleted or replaced. Two copies at once, signals, and a closed terminal.
- 1,000 people who are all affected, a father with 300 partners, 1,000 generations, and people at both edges of the chart. Each step took under a second.

I read the text exports, but only checked that the SVG parses.

### Bug: which entry stays in a merge changes how two other people are said to be related
**Input.** A brother and a sister have a sister and a brother as partners. On an empty chart:
1. Place Abel (`n` `m`). Give him a son, Ben, and then a daughter, Ada.
2. Give Ada a male partner, Carl. Give Carl parents, Dev and Bea, and a sister, Cora.
3. Give Cora a male partner, Emil, who is really Ben.
4. Merge Ben into Emil: select Emil, go to Ben, and press `j` and then `m`.
5. Select Abel and go to Dev. For the history, make Abel the proband and Dev affected.

**Right answer.** "Dev (I-2) is Abel's (I-1) son's partner's father." It says that if Ben is entered once, and joined to Cora in place of steps 3 and 4. It also says that if Emil is merged into Ben. Rule 13 in NOTES.md, from the ticket, says that every relationship and family history after a merge is what it would be had the person been entered once.

**What it did.** It said "daughter's partner's father", and so did Dev's row in the history. That's true too, and the share is 0 either way, so the harm is small. But two trainees who draw the same family get different answers, and neither is told that there are two.

### For the owner to decide
I saw each of these. They follow the ticket or NOTES.md, so they aren't counted as bugs.
1. **Should a merge turn a living person's age into an age at death?** Merge somebody who is 40 with somebody who is deceased and has no age. The chart then says "d. 40 y", which nobody entered, though the ticket says that nothing is guessed.
2. **Should twins who were both entered twice be easier to merge?** Merging the first twin's entries makes triplets. Merging the other's is then refused with "They're each other's twin, so they can't be the same person", although only the first merge made them so. Unlinking them (`j`, then `x`) gets past it, but neither the message nor README.md says so.
3. **Should a merge make a couple of a father and a parent of unknown sex?** Bo is born to Al alone, and Bob to Alex alone, whose sex is unknown. Merging Bob into Bo makes Al and Alex partners, without saying so. If they're one man, they can now be neither merged nor unlinked, until the trainee undoes the merge or takes Bo from one of them. The ticket names only a father and a mother.
4. **Is it still acceptable that closing the terminal can lose work?** If another program has changed the file, every later edit is lost when the terminal is closed. The screen says "Not saved", and README.md warns of it.
