# Reviews

## 2027-01-09, at d5f426c

**No bug found.**

### What I tried
- 40,000 drawn tours of seven runs each, through the built program, with a main and an overflow hotel whose limits, terms and roles changed. A separate script applied the letters as written and worked out each fee. It also checked for one bed each, that roommates stay together, that no wholly paid room is given up, and that a second run or a sorted sheet writes no letter. It flagged only refusals and unshared rooms like 5 and 7 below, and NOTES.md allows those of them that I read.
- Sheets with a BOM, CRLF, blank rows, stray quotes, rare characters in names, and odd prices, dates and limits.
- A history cut short, a history and letters/ reached through links, a lost letter, a greeting in GBK, nine commands at once, and folders written by the first release and by the one before fees were stated.
- 2,000 travelers at 16 hotels, 150 amendments, and a stay of 45 years. Each run took under a second.

### For the owner to decide
README.md, NOTES.md or the ticket allows each of these, but they could hurt a user. The worst is first. "The example" is example/, after a first `amend` on 2027-03-01.

1. **A filler that the program doesn't know puts a child with a stranger.** A mother, her daughter and an unrelated man all have the family 散客 and nobody has `anyone`. The three get one room, with no note. 无家属, 单人, 空 and #DIV/0! make a family too. Should more fillers be refused?
2. **A cancellation can put a woman with her father-in-law, with no note.** H and W name each other, and H's father P has the same family. H cancels, and the run notes "W asks for H, who isn't in the group". Once the operator clears that cell, W and P share. The note on relatives isn't printed, since the family now has only two adults. Should it be printed whenever a man and a woman are newly put together without naming each other?
3. **A slip in hotels.csv can cancel a whole hotel, and its fee can't be taken off.** In the example, losing the last two rows on 2027-04-02 is accepted, and tells zhongdian that it's owed 2,080.00 yuan. Changing the id dali to erhai on 2027-03-20, with the same name and reference, tells that hotel that it's owed 2,100.00. Changing it back makes 4,200.00, even if no letter was sent. Losing five of the ten travelers' rows on 2027-03-29 leaves 2,588.00 after they're restored, and typing that day for 2027-03-09, with T05 and T07 canceled, leaves 916.00 after `--backdate`. Should dropping a booked hotel need an option, and should there be a way to withdraw an unsent run?
4. **A hotel that pulls out is offered a fee, if its row is replaced.** In the example, putting another hotel in dali's row on 2027-03-20 tells dali "The cancellation fee for this amendment is 2,100.00 yuan", though it never confirmed a list. Rooms count as taken back only if the row stays and `rooms` is lowered.
5. **A run is refused for too few rooms when everyone would fit.** With `rooms` 2, three women of one family (the first `anyone`, the others `known`) and a fourth woman with `anyone` are refused. With the first moved below her relatives, they're accepted. Likewise, with `rooms` 1 and a two-bed overflow hotel, a single above a family of three takes the main room, and the run is refused. Neither refusal says that the sheet's order would help.
6. **A guest may change hotels twice in one stay.** With `rooms` 1, B stays three nights, and A, who is above B in the sheet, stays only the second. The first lists send B to the overflow hotel for that night alone, with no note.
7. **Two strangers left alone at different hotels stay apart, at the operator's cost.** A is alone at the main hotel before its deadline, and C is alone in a wholly paid overflow room. Both have `anyone`, and each room costs 400 a night, for two nights. The run shows 800.00 yuan, which moving A to C's room would save. Does "together at the main hotel" cover this too?
8. **A misspelled `rooms` heading lifts every limit.** With the heading `room` and a limit of 1, two rooms are booked, with no note.
9. **A dry run doesn't mention a lost letter.** With letters/dali-01-amendment.txt removed, it says "No hotel's list has changed". The real run then says "Wrote letters/dali-01-amendment.txt", just as for a new one, so an operator who files sent letters elsewhere may send one twice.

## 2027-01-09, second review, at d492292

**Two bugs found.** Neither loses data or gives a wrong fee.

### Bugs
1. **A night that's added on the day itself can part two roommates who changed nothing.** Take these sheets, under the usual headings:

       kunming,Kunming,R1,2027-04-01,2027-04-02,2,400,2027-03-25,50
       dali,Dali,R2,2027-04-02,2027-04-03,2,400,2027-03-25,50
       kunming,Kunming,R1,2027-04-03,2027-04-06,2,400,2027-03-25,50

       A,Ann,F,adult,,,anyone,,,
       B,Bea,F,adult,,,anyone,,,2027-04-03
       C,Cat,F,adult,,,anyone,,,

   Run `amend --today 2027-03-01`. Clear Bea's `departs`, and run `amend --today 2027-03-10`. Ann now shares with Bea on the first two nights, and with Cat in Room 1 on the last three. Then the flight home is canceled, so change the last `check_out` to 2027-04-07, and run `amend --today 2027-04-06`.
   - **Right answer:** Ann and Cat stay together, and Bea stays alone. NOTES.md says that people keep a roommate they have on other nights, "the latest first", and its rule 6 is "I keep my roommate". The same sheets give that answer with `--today 2027-04-05`.
   - **What it did:** kunming-02-amendment.txt adds Room 1 for Ann and Bea, and Room 4 for Cat. So Cat is put out of her room, and Bea has to move too, with no note.
   - It also happened after the first hotel was replaced, at a single hotel after a cancellation, and at four hotels after travelers' dates changed. Of 6,000 drawn tours that gained a last night, 205 parted the previous night's roommates when it was added on the day, and none when it was added a day earlier.
2. **A mistyped year takes minutes if the hotel has a limit.** This is minor, since it needs a slip. In example/, give every hotel `rooms` 20, add 20 women with `anyone`, and type the last `check_out` as 2207-04-12. Run `amend --today 2027-03-01 --dry-run`.
   - **Right answer:** the letters or a refusal, within seconds. With `rooms` blank, the same run takes 2.6 seconds.
   - **What it did:** it took 3 minutes 30 seconds. With just the example's ten travelers, a real run took 33 seconds.

### What else I tried
I found no bug in these:
- 500 runs killed at random moments, and then run again. Each ended with the same history and letters as an unbroken run, and no stray file in letters/.
- A history that can't be saved, a full output, a letter saved as UTF-16 or replaced by a dead link, a private history.json, and another tour's sheets inside letters/.
- Odd dates, numbers, options and folder names on the command line, and three time zones.
- Sheets with CR line endings, cut short in the last cell, or with ditto marks.

### For the owner to decide
The written rules allow each of these, but they could hurt a user. They follow on from the nine above, the worst first, and "the example" is as above.

10. **A girl can be put with her uncle while both parents are there, with no note.** H and W name each other. Their daughter's `own_adult` is H, their son's is W, and H's brother has the same family. With `beds` 3, the brother joins H and the girl on every night. NOTES.md mentions this only for a night when the wife is away. Should a note be printed when a child shares with an adult whom their own adult didn't name?
11. **Copying a tour's folder for the next group cancels the first group.** In a copy of the example, move every date on by a month, and give new references and new travelers' names, with the ids still T01 to T10. On 2027-03-20 that's accepted. Dali's letter cancels April's rooms under May's reference, and the run shows 5,820.00 yuan. Should a run be refused when most ids have another name?
12. **A wrong year in the last `check_out` books a year of rooms, with no note.** With 2028-04-12 in example/, the first run says only that it wrote eight lists and that there's no extra cost. Correcting it on 2027-04-09 costs 439,200.00 yuan. Should a very long stay need an option?
13. **Two ditto marks can cancel travelers whose rows are still there.** In the example, add a `remarks` column in a text editor, with `"` for T05 and T07. That's valid CSV for one long remark, so T06 and T07 are canceled, for 2,376.00 yuan on 2027-03-29. Should `amend` print who joined and who left?
14. **A hotels.csv that's cut short in its last cell changes the fee.** Without its last two bytes, the example's last `late_fee` is 10 and not 100. With T05 and T07 canceled on 2027-04-09, the letter gives up a wholly paid room and states 30.00 yuan. Should a run say which terms have changed?
15. **Two who name each other can be kept apart, with no note.** A father has the family B1 and a child, and his wife has b1. They name each other, but she gets her own room, which costs 400.00 yuan for two nights at 400. Should every request that's returned but not granted have a note?
