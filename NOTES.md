# Notes

## Rules that must always hold
1. I have exactly one bed for each night of my trip, counting both hotels, and none is booked for me on any other night.
2. My child sleeps in my room, and never with anyone from outside our family.
3. I share with a stranger only if we both agreed.
4. A hotel that applies its amendments in order to its first list has exactly the current list.
5. A hotel hears only about rooms that changed, and a letter never changes once it's written.
6. I keep my roommate, unless one of us leaves, changes their wishes or can share with family or a chosen roommate, or rule 10 parts us.
7. The operator never gives up a room late without saving money by it, unless the itinerary drops that night or the hotel takes the room back, and sees every extra cost. Giving a room up late is compared with keeping it empty.
8. A hotel's letters never go to another name unless I've said that it's the same hotel.
9. A refused run changes nothing.
10. I never share with an adult relative of the other sex while either of us names someone else.
11. From the run's day on, no hotel's list has more rooms on a night than its limit, counting empty ones.
12. No overflow room is added while the main hotel has one to spare.
13. The fee that an amendment states is exactly what its run adds to that hotel's late fees in the cost table.
14. A night that hotels.csv no longer gives to a hotel is canceled only if I've named that hotel with `--drop`.
15. On an added night I keep my latest roommate if I can, whichever day it's added. This rule allows one exception. Two roommates who lengthen their trips into a night that the tour already has, and that's wholly paid, fill its free beds first, even if that parts them.

## Other rules
A room is *wholly paid* once its deadline has passed, if giving it up would cost its whole price. A *newcomer* to a night has no bed at either of the hotels that hotels.csv now gives that night.

### Who may share
- Rule 10 holds even if the one who's named is away, has left the group or is a child. It keeps only adults apart, so a father who names his wife still shares with his daughter, and his brother may join them.
- Two adults get a room each if both have a child, if they and their children don't fit the main hotel's `beds`, or if one has a child and they aren't family. That holds even if they name each other, and no note says so.
- A child has one own adult for the whole trip, and the program never picks one. A run is refused if that adult has canceled, or has more children than a room at the main hotel can sleep.
- Only 1 to 9 and １ to ９ count as a family label's digit, so 一 and ① don't. Labels are compared exactly, so B1 and B１ are two families.

### Who gets which roommate and room
- **The order of pairing.** Each night is paired by itself, across both of its hotels, so a guest's roommate or room may change during a stay. Pairs are made in this order, even if another order would need fewer rooms:
  1. Two who name each other.
  2. Relatives who already share that night, and then other relatives.
  3. Strangers who already share that night, even if it has moved to another hotel.
  4. Strangers who share on other nights, unless the night has a wholly paid room (rule 15).
  5. A newcomer and someone who has a free bed, and then two newcomers.
  6. Two strangers who each have a room, if they should move together.
- **The latest roommate.** Where a step has a choice, those who share on other nights come first, and then the sheet's order decides. A roommate or a room on an earlier night, even one that's over, counts before one on a night to come. If two want the same roommate back, the one who shared with them later wins.
- **Moving together.** Two strangers who each have a room move together only to save a room that isn't wholly paid, or to free one that someone needs. If the overflow hotel has wholly paid rooms, that's judged for each hotel in turn:
  - The main hotel's guests move together until its own wholly paid rooms are enough, so an empty overflow room doesn't keep them apart.
  - Then anyone moves together, until the overflow hotel's wholly paid rooms are enough for those who are left to it. Newcomers count as taking the main hotel's free booked rooms first.
- An empty, wholly paid room is kept for whoever joins, and no room is added at a hotel while a booked one is free. So two who arrive a night earlier may get another room than their own for that night.
- Room numbers are the list's own, and not the hotel's door numbers.

### Who gets which hotel
- **The order of placing.** The main hotel's rooms go to its own guests, then to newcomers, then to overflow guests who have lost their room or no longer fit it, and last to other overflow guests. Roommates are its own guests if any of them, even a child, has a bed there that night. Within each kind, those who keep their room come first, and then the sheet's order decides, by each room's first adult. The rest go to the overflow hotel, and the run is refused if they don't fit its `beds`. Nobody is parted or passed over to make them fit.
- **Keeping the group together.** The main hotel comes first while it has a room to spare, even if it's dearer. There are two exceptions:
  - If none of its booked rooms is free, a newcomer takes an empty, wholly paid overflow room that they fit. One that's only partly paid is given up instead.
  - Overflow guests whose room carries a fee or is wholly paid, and who still fit it, come back only if the two hotels are then paid less in all.
- If `rooms` is lowered below what's booked, the rooms that the hotel's own guests don't need go first, and then the highest numbers. If more are canceled than were over the limit, the highest numbers are the ones with no fee.
- An overflow hotel may be a main hotel on other nights. All the rows with one id have the same name and reference.

### Costs
- Each night's amount is rounded to the nearest fen, and half a fen goes up. A child's extra bed isn't counted, and a cheaper overflow room earns nothing.
- A room is booked when we ask for it, confirmed or not, and the day of the run decides whether it's canceled in time, however late its letter is written or sent.
- A late fee stays owed even if the room is booked again or the terms change. The other costs go away if the bed is filled before its night, and are fixed once that night is over.
- A changed price, deadline or fee counts from the next run on, even for rooms that are already booked. A night that `--drop` cancels goes by the terms that it last had.
- In the cost table, the row for a dearer overflow room follows any other for that room that begins on the same night.

### Letters and notes
- Each amendment follows the last letter that was written, confirmed or not. Confirming a letter confirms all before it, and can't be undone.
- A letter whose file is missing is written again, word for word, so one from before letters stated fees still has no line on its fee. If letters/ has a letter that the history doesn't, or has it in other words, every command is refused.
- A hotel's new name or reference causes no letter by itself, and new terms do only if a room has become worth giving up. A hotel that has left hotels.csv is written to under its last accepted name, and the reference of its last letter.
- The notes on a man and a woman come before all others, with one line for each pair and the man's id first. Those on children follow, with one line for each child and other adult, and the child's own adult first. Each kind is sorted as text. Every adult in travelers.csv counts toward a family's size, whatever their nights or wishes.

### Slips
- A run with several slips is refused once, with all of them named.
- Names are compared exactly, and an id that has a letter keeps its name even while hotels.csv leaves it out. `--renamed` and `--drop` do nothing for a hotel that doesn't need them.
- Each traveler counts once toward `--cancel-most`, children included, and new rows don't make up for missing ones.
- A backdated run takes its day as today, so it can rewrite nights that are over, and show a late cancellation as free. The last day is that of the last `amend` that was saved, even one that was backdated or wrote no letter.
- A history that remembers no name for a hotel takes it from the hotel's last letter, and one that remembers no last day takes the latest date on any letter.
