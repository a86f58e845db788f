# rooming

Keeps a tour group's room sharing stable as travelers join and cancel, and tells each hotel only what changed since its last list. Each run finds roommates for people left alone, weighs each hotel's cancellation deadline, writes numbered letters and shows the extra cost that the operator must bear.

## Try it

Build it with `stet build`, which writes tmp/main. A tour is a folder with two spreadsheets, as in example/.

    cp -r example tmp/tour
    tmp/main tmp/tour amend --today 2027-03-01            # writes eight first lists
    tmp/main tmp/tour confirm dali 0                      # Dali confirmed its first list
    sed -i.bak '/^T0[57]/d' tmp/tour/travelers.csv        # two women cancel
    tmp/main tmp/tour amend --today 2027-03-20 --dry-run  # shows the letters, and saves nothing
    tmp/main tmp/tour amend --today 2027-03-20            # writes them, and shows 1,260 yuan extra
    tmp/main tmp/tour status                              # who has confirmed what, and the cost
    tmp/main tmp/tour list dali                           # the current list
    tmp/main tmp/tour list dali --confirmed               # the list that Dali last confirmed
    tmp/main tmp/tour night 2027-04-03                    # who sleeps where, for the tour leader

Without `--today`, deadlines are judged by today's date in China. The letters go in the tour's letters/ folder, for you to send that day. You may add a greeting, but translate or reword only a copy under another name. Keep history.json, which is the record of them all. The body of letters/dali-01-amendment.txt reads:

    CHANGE Room 3, in 2027-04-03, out 2027-04-05
      was: 王芳 (T04, F) + 刘洋 (T05, F)
      now: 王芳 (T04, F) + 陈静 (T06, F)

    CANCEL Room 4, in 2027-04-03, out 2027-04-05
      was: 陈静 (T06, F) + 杨丽 (T07, F)

    The cancellation fee for this amendment is 420.00 yuan.
    The whole list has 8 room-nights and 16 guest-nights.

An amendment that cancels any room states the late fees for just those rooms and nights, or says "This amendment carries no cancellation fee." Rooms that the hotel took back count for nothing, provided that you keep its row and lower its `rooms`. Removing the row counts as your own cancellation, and needs `--drop`.

The exit code is 1 if the input is refused, in which case nothing is saved, 2 for a wrong command line or a file that can't be read or written, and 3 if the output was lost.

## Slips that are refused

`amend` refuses a run that looks like a slip, even with `--dry-run`. If you mean it, add the option, which lifts only its own refusal.

| Refused | If you mean it |
|-|-|
| An id that has a letter has another name than before. A new reference alone is fine | For a different hotel, use a new id. For the same one, add `--renamed ID`, once for each hotel. The name is remembered, unless it's a dry run |
| A hotel, main or overflow, has a room booked on a night from the run's day on that no row with its id now covers. An empty room counts | If you're canceling, add `--drop ID`, once for each hotel. It counts for that run alone, and does nothing for any other id. If the hotel took the rooms back, keep its row with `rooms` 0 |
| More than half of the travelers who have a bed from the run's day on have no row. Losing half the rows or fewer isn't caught, and cancels those travelers | Add `--cancel-most` |
| The day, from `--today` or the clock, is earlier than that of the last `amend` that was saved. A day that's too late isn't caught | Add `--backdate`. That day becomes the last one, unless it's a dry run |

## The spreadsheets

Save them as "CSV UTF-8". Every column below has to be there, apart from `rooms` and `overflow_for`, and others are ignored. A date is 2027-04-01 or 2027/4/1. Format a column of long numbers as text, or Excel saves them as 2.02704E+11, which is refused.

**hotels.csv** has a row for each stay, in order, with no night left out. An overflow hotel's row may stand anywhere. List a night train as a hotel.

| Column | Meaning |
|-|-|
| id | A short name in lower-case letters, digits and `_`. Use it again for a second stay, and keep it if the hotel is renamed. A different hotel needs a new id |
| name, reference | The hotel's name, and what it calls this booking |
| check_in, check_out | The days that the stay begins and ends. A row with more than 30 nights is refused, so write a longer stay as several rows. A wrong date that leaves a row within 30 nights may pass |
| beds | The most that a room can sleep. Beds beyond two are only for children |
| price | Yuan for one room and one night |
| free_until | The last day on which a room can be given up at no charge |
| late_fee | The percentage of the price that's owed after that |
| rooms | The most rooms that the hotel has for us on each night of this row: a whole number from 0, or blank for no limit |
| overflow_for | Blank for a main hotel. For an overflow hotel, the id of another hotel, where each of this row's nights is spent. A night has at most one overflow row |

When a hotel turns down a room, set its `rooms`, and add a row for the hotel that takes the rest:

    id,name,reference,check_in,check_out,beds,price,free_until,late_fee,rooms,overflow_for
    dali,Erhai Inn,R1,2027-04-01,2027-04-03,3,400,2027-03-18,50,2,
    lake,Lake Lodge,L1,2027-04-01,2027-04-03,3,500,2027-03-25,30,,dali

The overflow hotel gets a first list once it's needed, and is then treated like any other. If a night's rooms run out, `amend` is refused, and names the first such night and its main hotel. `night DATE` prints both hotels' rooms as the letters have them, confirmed or not.

**travelers.csv** has a row for each current traveler. To cancel someone, delete the row.

| Column | Meaning |
|-|-|
| id, name | The id has to stay the same from run to run |
| sex | M or F (or 男 or 女) |
| type | adult or child |
| family | The same label for relatives, any two of whom may be put in one room, except a man and a woman if either names someone else as roommate. Use a booking number, or leave it blank for someone with no family on the tour. A label is refused unless it has a digit from 1 to 9, which may be full-width: B1 and 家庭1 are accepted, and 散客, Wang and 0 aren't. Strangers who are given the same numbered label are still a family |
| own_adult | For a child: the id of the adult in the family whose room they sleep in |
| sharing | For an adult: `single` has paid for their own room, `known` (or blank) shares only with family or a chosen roommate, and `anyone` also with a stranger of the same sex |
| roommate | The id of a chosen roommate. A request is granted only if each names the other. Name them in a family with more than two adults, since relatives who name nobody are paired by the sheet's order |
| arrives, departs | Blank for the whole tour |

If a man and a woman from a family with more than two adults share on any night from the run's day on, without each naming the other, `amend` prints a note for you to check. It prints another for each child from such a family who shares with two adults, of either sex, who don't each name the other.

NOTES.md has the rules for choosing roommates, for who goes to an overflow hotel and comes back, and for counting costs.

## What's proved, checked and tested

The proofs start from the two sheets as they were read, and end at the history that's saved. The words of the letters, and all that's printed, are only tested. The proofs don't say that a run succeeds, so accepting valid sheets is only tested too.

The proofs trust what you type. "Today" is the run's day, even if it's mistyped or backdated. "Family" is everyone with the same `family` label, so strangers who are given the same numbered label can be put together, children included. Refusing a label with no number is only tested.

**Checked on every `amend`, by a check that's proved.** The new lists are audited before anything is saved, and a fault stops the run. It's proved that `amend` can't skip the audit, and that lists which pass it keep these rules (src/rules.stet), for the nights from today on:
- Every traveler has exactly one bed for each night of their trip, counting that night's main and overflow hotels. No bed is booked for anyone else, and no room has more guests than beds.
- No hotel's list has more rooms on a night than its limit, counting empty ones.
- An overflow room is added only if the main hotel is at its limit, with guests in every room.
- A child is in the same room as their own adult, and with nobody from outside the family.
- Strangers share only if both agreed, and only their own children join someone who paid for a single.
- A man and a woman of one family don't share if either names someone else as roommate.
- Each guest's name and sex, and whether they're a child, are as the sheet says.

That the planner's lists always pass the audit is only tested.

**Proved**
- After `amend`, each hotel's recorded amendments, applied in order to its first list, give exactly the list that was planned. A hotel gets at most one new letter, which is dated that day and mentions only rooms that changed. Nights before today don't change.
- No command saves a history in which a letter or a confirmation that it loaded has been changed or lost. Writing the letters never replaces or removes a file.
- A confirmation is accepted exactly when the history has that letter. It confirms no later letter, and changes no other hotel's account and no cost. Passing it on from the command line and saving it are only tested.
- No command saves a letter to another name than its hotel last had, or changes that name, unless the command line has `--renamed` for that id. The name that's accepted is the one that's remembered.
- No command saves a history that cancels a room on a night for which its hotel has no row, unless the command line has `--drop` for that id.
- Every `amend` that succeeds or saves has passed the check for slips, which refuses exactly what "Slips that are refused" lists. The day that it saves becomes the last day. Passing on `--cancel-most` and `--backdate`, wording the refusals, and finding the name and the last day in an older history are only tested.
- A refused `amend`, a dry run and `night` neither save the history nor write letters. A real run writes its letters only after it has saved the history.
- When roommates are chosen for a night, no adult is left out or placed twice. Two adults who aren't family are paired only if both agreed and neither has a child with them. A man and a woman of one family are paired only if neither names someone else.
- No row of hotels.csv that's accepted has more than 30 nights.
- Each night has the terms that hotels.csv last gave it. The fee for one room is nothing up to the deadline, and after it is the agreed share of the price.
- The recorded extra costs are exactly these, once each. Adding them up is only tested.
  - Earlier late fees, and the costs of nights that are over.
  - The fee for each room that the run gives up. If `rooms` is lowered below what's booked, the rooms over the limit are free.
  - The price of each empty room.
  - For an overflow room with guests, what it costs above the main hotel's price.
  - Half the price for someone who's alone without having paid for a single. At an overflow hotel, it's half the lower of the two prices.
- The fee that's recorded with a new letter that cancels rooms is exactly what its run adds to that hotel's late fees, which may be zero. Other letters have no fee. `amend` changes a hotel's late fees only when such a letter is recorded.
- A room counts as worth keeping empty only after the deadline, and then exactly when giving it up would save nothing. Acting on that is only tested.
- Coming back from an overflow room counts as worthwhile if it carries no fee and isn't wholly paid, and otherwise exactly when the two hotels would be paid less in all. Finding the spare room and moving the guests are only tested.
- The day by which a hotel has to confirm is the earliest deadline of a room that an unconfirmed letter cancels in time. That goes by the latest deadlines, even if they've changed since the letter.

**Only tested**
- Reading the command line, the date in China and the spreadsheets, writing and reading history.json, and refusing a history that's damaged, lost or not the one that wrote the letters.
- That a room has at most two adults, that relatives and chosen roommates are put together, that roommates stay together and keep their room, that an added night keeps the latest roommates whichever day it's added, that no room is paid for needlessly or given up for nothing, and that a run with nothing new writes no letter. Random runs try these while travelers, prices, deadlines, fees, beds, dates and hotels change.
- Who gets the main hotel's rooms, which rooms a lower limit takes, and that a run is refused only when rooms run out or don't fit. Random runs also change the limits and the overflow hotels.
- What `status`, `list` and `night` print, and that a dry run shows the letters that a real one would write.
- The notes on relatives who haven't named each other, and on the children who share with them.
- That every recorded letter gets its file, and that a crash or two runs at once lose nothing.
- That a letter from before fees were stated keeps its words.
- The wording of the letters. A script plays the hotels, which apply them as written and work out each fee for themselves, for groups of up to about 1,000.
