# Reviews

## 2027-01-09, at d5f426c

**No bug found.**

### What I tried
- 40,000 drawn tours of seven runs each, through the built program, with a main and an overflow hotel whose limits, terms and roles changed. A separate script applied the letters as written and worked out each fee. It also checked for one bed each, that roommates stay together, that no wholly paid room is given up, and that a second run or a sorted sheet writes no letter. It flagged only refusals and unshared rooms like 5 and 7 below, and NOTES.md allows those of them that I read.
- Sheets with a BOM, CRLF, blank rows, stray quotes, rare characters in names, and odd prices, dates and limits.
- A history cut short, a history and letters/ reached through links, a lost letter, a greeting in GBK, nine commands at once, and folders written by the first release and by the one before fees were stated.
- 2,000 travelers at 16 hotels, 150 amendments, and a stay of 45 years. Each run took under a second.

### For the owner to decide
README.md, NOTES.md or the ticket allows each of these, but they could hurt a user. The worst is first. "The example" is example/, after a first `amend` on 2027-03-01.

1. **A filler that the program doesn't know puts a child with a stranger.** A mother, her daughter and an unrelated man all have the family 散客 and nobody has `anyone`. The three get one room, with no note. 无家属, 单人, 空 and #DIV/0! make a family too. Should more fillers be refused?
2. **A cancellation can put a woman with her father-in-law, with no note.** H and W name each other, and H's father P has the same family. H cancels, and the run notes "W asks for H, who isn't in the group". Once the operator clears that cell, W and P share. The note on relatives isn't printed, since the family now has only two adults. Should it be printed whenever a man and a woman are newly put together without naming each other?
3. **A slip in hotels.csv can cancel a whole hotel, and its fee can't be taken off.** In the example, losing the last two rows on 2027-04-02 is accepted, and tells zhongdian that it's owed 2,080.00 yuan. Changing the id dali to erhai on 2027-03-20, with the same name and reference, tells that hotel that it's owed 2,100.00. Changing it back makes 4,200.00, even if no letter was sent. Losing five of the ten travelers' rows on 2027-03-29 leaves 2,588.00 after they're restored, and typing that day for 2027-03-09, with T05 and T07 canceled, leaves 916.00 after `--backdate`. Should dropping a booked hotel need an option, and should there be a way to withdraw an unsent run?
4. **A hotel that pulls out is offered a fee, if its row is replaced.** In the example, putting another hotel in dali's row on 2027-03-20 tells dali "The cancellation fee for this amendment is 2,100.00 yuan", though it never confirmed a list. Rooms count as taken back only if the row stays and `rooms` is lowered.
5. **A run is refused for too few rooms when everyone would fit.** With `rooms` 2, three women of one family (the first `anyone`, the others `known`) and a fourth woman with `anyone` are refused. With the first moved below her relatives, they're accepted. Likewise, with `rooms` 1 and a two-bed overflow hotel, a single above a family of three takes the main room, and the run is refused. Neither refusal says that the sheet's order would help.
6. **A guest may change hotels twice in one stay.** With `rooms` 1, B stays three nights, and A, who is above B in the sheet, stays only the second. The first lists send B to the overflow hotel for that night alone, with no note.
7. **Two strangers left alone at different hotels stay apart, at the operator's cost.** A is alone at the main hotel before its deadline, and C is alone in a wholly paid overflow room. Both have `anyone`, and each room costs 400 a night, for two nights. The run shows 800.00 yuan, which moving A to C's room would save. Does "together at the main hotel" cover this too?
8. **A misspelled `rooms` heading lifts every limit.** With the heading `room` and a limit of 1, two rooms are booked, with no note.
9. **A dry run doesn't mention a lost letter.** With letters/dali-01-amendment.txt removed, it says "No hotel's list has changed". The real run then says "Wrote letters/dali-01-amendment.txt", just as for a new one, so an operator who files sent letters elsewhere may send one twice.
