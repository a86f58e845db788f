# Notes

## Rules that must always hold
1. I have exactly one bed for each night of my trip, counting both hotels, and none is booked for me on any other night.
2. My child sleeps in my room, and never with anyone from outside our family.
3. I share with a stranger only if we both agreed.
4. A hotel that applies its amendments in order to its first list has exactly the current list.
5. A hotel hears only about rooms that changed, and a letter never changes once it's written.
6. I keep my roommate, unless one of us leaves, changes their wishes or can share with family or a chosen roommate, or rule 10 parts us.
7. The operator never gives up a room late without saving money by it, unless the itinerary drops that night or the hotel takes the room back, and sees every extra cost. Giving a room up late is compared with keeping it empty.
8. A hotel's letters never go to another name unless I've said that it's the same hotel.
9. A refused run changes nothing.
10. I never share with an adult relative of the other sex while either of us names someone else.
11. From the run's day on, no hotel's list has more rooms on a night than its limit, counting empty ones.
12. No overflow room is added while the main hotel has one to spare.
13. The fee that an amendment states is exactly what its run adds to that hotel's late fees in the cost table.
14. A night that hotels.csv no longer gives to a hotel is canceled only if I've named that hotel with `--drop`.
15. On an added night I keep my latest roommate if I can, whichever day it's added. This rule allows one exception. Two roommates who lengthen their trips into a night that the tour already has, and that's wholly paid, fill its free beds first, even if that parts them.

## Other rules
- Roommates are chosen in this order: those who name each other, relatives who already share, other relatives (first those who share on other nights, then in the order of the sheet), strangers who already share, and then other strangers.
- Naming a roommate keeps only adults apart. So a father who names his wife still shares with his daughter, and his brother may join them on a night when she's away.
- Rule 10 holds even if the one who's named is away that night, has left the group or is a child. It parts two who already share, from the run's day on, and each may then share with others. A man and a woman of one family may share if one names the other and the other names nobody.
- The note on relatives who haven't named each other has one line for each pair, with the man's id first. The lines are sorted as text, and come before the other notes. Every adult in travelers.csv counts toward a family's size, whatever their nights or wishes.
- The notes on children follow directly, with one line for each child and other adult, sorted as text. The child's own adult is named first. They change no room, and a man and a woman who share with a child get both kinds of note.
- Only 1 to 9 and １ to ９ count as a family label's digit, so 一 and ① don't. Labels are compared exactly, so B1 and B１ are two families.
- Among other strangers, people keep a roommate they have on other nights if they can, the latest first, and a newcomer fills a free bed before anyone is moved.
- A roommate or a room on an earlier night, even one that's over, counts before one on a night that's still to come. If two want the same roommate back, the one who shared with them later wins.
- Pairs aren't chosen to need the fewest rooms. Of three relatives, the one who'd share with a stranger may be paired first, which can leave both a relative and a stranger alone.
- Strangers of different sexes share only if each names the other as roommate.
- A room has at most two adults. Two adults who each have a child get a room each. Relatives also part if a child joins, or `beds` is lowered, and they no longer fit.
- Two who name each other aren't put together if they aren't family and one has a child with them. No note says so.
- A child's own adult is the one named on the child's row. If that adult cancels, the run is refused until another is named. The program never picks one, and a child can't pass from one adult to another during the trip.
- An adult with more children than a room at the main hotel can sleep is refused.
- Two strangers who are each left alone move together if that saves money, even partway through a stay. So hotels with different deadlines may have different pairs.
- Each night's rooms are chosen by themselves, so guests may have to change rooms during a stay. Two who arrive a night earlier take any booked room that's free that night, even while it could be swapped for their own at no charge.
- Once the whole price is owed, an empty room is kept for whoever joins, and two strangers are moved together only to free a room that someone else needs.
- Roommates are chosen across a night's two hotels, by the main hotel's `beds`. Two strangers aren't moved together just to leave a wholly paid overflow room empty, and an empty one doesn't keep two apart at the main hotel.
- The main hotel's rooms go first to those who have a bed there that night, then to newcomers, then to overflow guests who have lost their room or no longer fit it, and last to other overflow guests. The rest go to the overflow hotel. Within each kind, those who keep their room come first, and then the sheet's order decides, by each room's first adult.
- Roommates count as the main hotel's guests if any of them, even a child, has a bed there that night. Those whose hotel no longer has that night in hotels.csv count as newcomers.
- A newcomer takes a free booked room at the main hotel, or else an empty, wholly paid one that they fit at the overflow hotel, before one is added.
- The owner wants the group together at the main hotel. So while it has a room to spare, a newcomer doesn't take a freed overflow room that carries only part of its price as a fee. That room is given up and one is added at the main hotel, even if using it would cost less.
- Overflow guests come back while the main hotel has a room to spare, which an empty one is. If their room carries a fee or is wholly paid, they do so only if the two hotels are then paid less in all, or if they no longer fit it.
- If the overflow hotel's `late_fee` is 0, its guests come back after the deadline as they do before it, even if the main hotel is dearer. That too keeps the group together.
- If `rooms` is lowered below what's booked, rooms that the hotel's own guests don't need go first, and then the highest numbers. As many as were over the limit carry no fee. If more are canceled, the highest numbers are the free ones.
- A run is refused if a night's rooms run out, or a room that has to go doesn't fit the overflow hotel's `beds`. Nobody is parted or passed over to make it fit.
- A stay of more than 30 nights that's already booked stays booked. `amend` is refused until its row is split, which causes no letter, and the other commands work as ever.
- Where an overflow row stands in hotels.csv changes nothing. Its id may be a main hotel's on other nights, with the same name and reference.
- The extra cost is the late fees, the whole price of each empty room, and half the price for each night that someone sleeps alone without having asked for a single. A child's extra bed isn't counted. Amounts are rounded to the nearest fen, and half a fen goes up.
- An overflow room with guests also costs what it's dearer than the main hotel's, and a cheaper one earns nothing. That row of the table follows any other for the room that begins on the same night. Someone alone there costs half the lower of the two prices. Empty rooms and late fees go by the room's own hotel.
- The operator pays when a traveler who won't share with strangers is left alone. Only someone who asked for a single room is taken to have paid for it.
- A late cancellation costs one percentage of the room's price for each night given up. There is no sliding scale.
- The day of the run decides whether a cancellation is in time, even if its letter goes out late. That holds even if that run failed to write the file, and a run after the deadline writes it.
- A room is booked when we ask for it. Giving it up late is charged even if no confirmation was recorded, so a forgotten `confirm` can't hide a fee. For the same reason, each amendment follows the last letter written, confirmed or not.
- A price, a deadline or a fee that's changed in hotels.csv counts from the next run on, even for rooms that are already booked. It doesn't change a late fee that's already owed.
- A late fee stays owed even if the room is booked again, or the letter is never sent. The other costs go away if the bed is filled before its night.
- Nights before today never change, and nor do their costs.
- With `--drop`, a night or a hotel that's removed from hotels.csv has its rooms canceled, on the terms that it last had. If the night moves to another hotel, roommates move together.
- Room numbers are the list's own, and not the hotel's door numbers.
- The first list is letter 0. Confirming a letter confirms all before it, and can't be undone.
- `status` asks for a confirmation by the earliest deadline of any room that an unconfirmed letter cancels in time, which includes the deadline's own day.
- A letter whose file is missing is written again, word for word. If letters/ has a letter that the history doesn't, every command is refused, since history.json must have been lost or taken from another copy. That includes a letter with the right name and other words, so the wording of a letter that's been written can't change in a later release. A greeting before or after it is fine.
- An amendment that cancels any room states its cancellation fee, or that it has none. That's the late fees for the rooms and nights that this letter cancels, each night rounded by itself, and no other cost.
- A letter keeps the fee that it stated, whatever the terms become. One that was recorded before letters stated fees has no such line, even if its file is written again (rule 5).
- A change to a hotel's reference, or a name that `--renamed` accepts, doesn't cause a letter by itself. A change to its terms does only if a room has become worth giving up.
- An id that has a letter keeps its name even while hotels.csv leaves it out. Its cancellation goes to the name that was last accepted, with the reference of its last letter. An id with no letter may be given any name.
- Names are compared exactly. `--renamed` does nothing for an id whose name is the same, or that has no letter.
- Those who count toward `--cancel-most` are the travelers, children included, who have a bed booked at any hotel on any night from the run's day on. Each counts once, and new rows don't make up for missing ones. Exactly half missing is accepted.
- The last day is that of the last `amend` that was saved, even one that wrote no letter or was backdated. The same day is accepted. A backdated run takes its day as today, so it can rewrite nights that are over, and show a late cancellation as free.
- A run with several slips is refused once, with all of them named.
- A history that remembers no name for a hotel takes it from the hotel's last letter, and one that remembers no last day takes the latest date on any letter.
- A history.json that has been edited or damaged is refused.
