# rooming

`rooming` is a command for a tour operator who sends rooming lists to hotels while the group is still changing. You keep one spreadsheet of hotels and one of travelers. Each run keeps roommates together, finds new ones for people left alone, and weighs each hotel's cancellation deadline before it gives up a room. It then writes a numbered letter to each hotel whose list has changed, and shows the extra cost that you must bear.

## Try it

A tour is a folder with the two spreadsheets. These commands build the program, write the example's eight first lists, and then cancel two travelers:

    stet build
    cp -r example tmp/tour
    tmp/main tmp/tour amend --today 2027-03-01
    sed -i.bak '/^T0[57]/d' tmp/tour/travelers.csv
    tmp/main tmp/tour amend --today 2027-03-20
    cat tmp/tour/letters/dali-01-amendment.txt

The second `amend` shows an extra cost of 1,260.00 yuan, and the letter reads:

    ROOMING LIST AMENDMENT 1
    Hotel: 大理洱海客栈
    Booking: YN0401-DL
    Date: 2027-03-20

    Apply this after the first list. All other rooms and nights stay as they are.

    CHANGE Room 3, in 2027-04-03, out 2027-04-05
      was: 王芳 (T04, F) + 刘洋 (T05, F)
      now: 王芳 (T04, F) + 陈静 (T06, F)

    CANCEL Room 4, in 2027-04-03, out 2027-04-05
      was: 陈静 (T06, F) + 杨丽 (T07, F)

    The cancellation fee for this amendment is 420.00 yuan.
    The whole list has 8 room-nights and 16 guest-nights.
    Please confirm amendment 1.

Send the new files in letters/ on the day that they're written. You may add a greeting, but reword or translate only a copy under another name. Keep history.json, which is the record of all the letters. Every command is refused if it's lost, edited or damaged.

## Commands

Each command follows the tour's folder, as in `tmp/main tmp/tour status`.

- `amend` reads the sheets and writes the letters. It goes by today's date in China, unless you give `--today DATE`. With `--dry-run`, it shows the letters and saves nothing.
- `confirm HOTEL NUMBER` records that a hotel has confirmed that letter. The first list is letter 0.
- `status` shows the extra cost and what each hotel has confirmed. If an unconfirmed letter cancels rooms in time, it asks for a confirmation by their earliest deadline.
- `list HOTEL` prints a hotel's current list, or with `--confirmed`, the one that it last confirmed.
- `night DATE` tells the tour leader who sleeps where, according to the letters.

The exit code is 1 if the input is refused, and then nothing is saved. It's 2 for a wrong command line or a file that can't be read or written, and 3 if the output was lost.

## The spreadsheets

Save them as "CSV UTF-8". Every column below is required, apart from `rooms` and `overflow_for`, and any others are ignored. Write a date as 2027-04-01 or 2027/4/1. Format a column of long numbers as text, or Excel saves them as 2.02704E+11, which is refused.

### hotels.csv

Give each stay a row, in order, with no night left out. List a night train as a hotel.

| Column | What it holds |
|-|-|
| id | A short name in lower-case letters, digits and `_` |
| name, reference | The hotel's name, and what it calls this booking |
| check_in, check_out | The days that the stay begins and ends |
| beds | The most that a room can sleep |
| price | Yuan for one room and one night |
| free_until | The last day to give up a room at no charge |
| late_fee | The percentage of the price that's owed after that |
| rooms | The most rooms that we can have each night, from 0, or blank for no limit |
| overflow_for | The main hotel's id, if this is an overflow hotel |

A hotel keeps its id for a second stay, and if it's renamed. A row may have at most 30 nights, so write a longer stay as several rows. Beds beyond two are only for children.

When a hotel turns down a room, lower its `rooms`, and add a row for an overflow hotel that takes the rest:

    id,name,reference,check_in,check_out,beds,price,free_until,late_fee,rooms,overflow_for
    dali,Erhai Inn,R1,2027-04-01,2027-04-03,3,400,2027-03-18,50,2,
    lake,Lake Lodge,L1,2027-04-01,2027-04-03,3,500,2027-03-25,30,,dali

An overflow row may stand anywhere, but all its nights must be the main hotel's, and a night can have only one. That hotel gets its first list once it's needed. If the rooms still run out, `amend` is refused, and names the first such night.

### travelers.csv

Give each current traveler a row. To cancel someone, delete the row.

| Column | What it holds |
|-|-|
| id, name | An id that stays the same from run to run, and a name |
| sex | M or F, or 男 or 女 |
| type | adult or child |
| family | A label that relatives share, or blank |
| own_adult | For a child, the id of the relative whose room they sleep in |
| sharing | For an adult, `single`, `known` or `anyone` |
| roommate | The id of a chosen roommate, or blank |
| arrives, departs | The traveler's own dates, or blank for the whole tour |

An adult with `single` has paid for their own room. One with `known`, or a blank, shares only with family or a chosen roommate, and one with `anyone` also shares with a stranger of the same sex. A request for a roommate counts only if each names the other.

Any two relatives may be put together, except a man and a woman if either names someone else. Use a booking number as the family's label. It must have a digit from 1 to 9, so B1 and 家庭1 are accepted, and 散客, Wang and 0 aren't.

In a family with more than two adults, name the roommates, or the sheet's order decides. If two of them share from the run's day on without having named each other, `amend` prints a note when they're a man and a woman, and one for each child in their room.

## Extra costs

The extra cost is made of these four amounts:
- Each room that's given up after its deadline costs the late fee. A letter that cancels rooms states its fee, or that it has none. Rooms that a hotel takes back are free if you lower its `rooms`, but not if you remove its row.
- An empty room costs its whole price.
- Someone who's alone without having paid for a single costs half the price. At an overflow hotel, that's half the lower of the two hotels' prices.
- An overflow room with guests costs what it's dearer than the main hotel's.

## Slips that are refused

`amend` refuses four things that look like slips, even in a dry run. If you mean one, add its option.
- A hotel that has a letter has another name than before. Give a different hotel a new id, or add `--renamed ID` for the same one.
- A hotel has a room booked, from the run's day on, for a night that none of its rows covers. Add `--drop ID` to cancel those rooms.
- More than half of the travelers who have a bed from the run's day on have no row. Add `--cancel-most` to cancel them.
- The run's day is before that of the last `amend` that was saved. Add `--backdate` to go back to it.

Give `--renamed` or `--drop` once for each hotel. Smaller slips aren't caught, such as losing half the travelers' rows, a day that's too late, or a wrong date that leaves a row within 30 nights.

## What's proved and what's only tested

The proofs start from the two sheets as they were read, and end at the history that's saved. They trust what you type, so strangers who are given the same numbered label count as a family.

**These rules are checked on every `amend`,** for the nights from the run's day on. It's proved that the check can't be skipped, and that lists which pass it keep the rules. That the planned lists always pass is only tested.
- Every traveler has exactly one bed for each night of their trip, under their right name and sex, and nobody else has one.
- No room has more guests than beds, and no hotel has more rooms than its limit.
- An overflow room is added only if the main hotel is at its limit, with guests in every room.
- A child is with their own adult, and with nobody from outside the family.
- Strangers share only if both agreed, and only their own children join someone who paid for a single.
- A man and a woman of one family don't share if either names someone else.

**These are proved.**
- A hotel's recorded amendments, applied in order to its first list, give exactly the planned list. A run gives it at most one letter, which mentions only rooms that changed. Nights before the run's day don't change.
- No command changes or loses a recorded letter or confirmation. `amend` writes letters only after it has saved the history, and never over another file. A refused `amend`, a dry run and `night` write nothing.
- Every `amend` that succeeds has passed the check for slips, which refuses exactly the four above. No command renames a hotel that has a letter without `--renamed`, or cancels a night that has no row without `--drop`.
- The recorded extra costs are exactly those above, once each, and new ones go by the latest terms. The fee recorded with a letter is exactly what its run adds to that hotel's late fees.
- A confirmation is accepted exactly when the history has that letter, and confirms no later one. The day by which a hotel has to confirm is the earliest deadline at risk.
- No row that's accepted has more than 30 nights.
- An empty room counts as worth keeping only after its deadline, and then exactly when giving it up would save nothing. Overflow guests who would owe a fee count as worth bringing back exactly when the two hotels would be paid less. Acting on these two rules is only tested.

**The rest is only tested.**
- Tests cover reading the command line, the clock and the sheets, passing on `--cancel-most`, `--backdate` and `confirm`, accepting valid sheets, refusing a label with no digit, and adding up the costs.
- Tests cover saving and loading the history, including damaged ones, the name and last day in older ones, crashes, and two runs at once.
- Random tours test who gets which roommate, room and hotel, that no room is paid for needlessly, and that a run with nothing new writes no letter.
- Tests cover the words of the letters, the notes and all else that's printed. A script plays the hotels, which apply the letters as written and work out each fee, for groups of up to about 1,000.

`stet prove` checks the proofs, and `stet test --scripts` runs the tests. NOTES.md has the finer rules, such as who gets which roommate and which hotel.
