# rooming

Keeps a tour group's room sharing stable as travelers join and cancel, and tells each hotel only what changed since its last list. Each run finds roommates for people left alone, weighs each hotel's cancellation deadline, writes numbered letters and shows the extra cost that the operator must bear.

## Try it

Build it with `stet build`, which writes tmp/main. A tour is a folder with two spreadsheets, as in example/.

    cp -r example tmp/tour
    tmp/main tmp/tour amend --today 2027-03-01            # writes eight first lists
    tmp/main tmp/tour confirm dali 0                      # Dali confirmed its first list
    sed -i.bak '/^T0[57]/d' tmp/tour/travelers.csv        # two women cancel
    tmp/main tmp/tour amend --today 2027-03-20 --dry-run  # shows the letters, and saves nothing
    tmp/main tmp/tour amend --today 2027-03-20            # writes them, and shows 1,260 yuan extra
    tmp/main tmp/tour status                              # who has confirmed what, and the cost
    tmp/main tmp/tour list dali                           # the current list
    tmp/main tmp/tour list dali --confirmed               # the list that Dali last confirmed

Without `--today`, deadlines are judged by today's date in China. The letters go in the tour's letters/ folder, for you to send that day. Keep history.json, which is the record of them all. The body of letters/dali-01-amendment.txt reads:

    CHANGE Room 3, in 2027-04-03, out 2027-04-05
      was: 王芳 (T04, F) + 刘洋 (T05, F)
      now: 王芳 (T04, F) + 陈静 (T06, F)

    CANCEL Room 4, in 2027-04-03, out 2027-04-05
      was: 陈静 (T06, F) + 杨丽 (T07, F)

The exit code is 1 if the input is refused, in which case nothing is saved, 2 for a wrong command line or a file that can't be read or written, and 3 if the output was lost.

## The spreadsheets

Save them as "CSV UTF-8". Every column below has to be there, and others are ignored. A date is 2027-04-01 or 2027/4/1.

**hotels.csv** has a row for each stay, in order, with no night left out. List a night train as a hotel.

| Column | Meaning |
|-|-|
| id | A short name in lower-case letters, digits and `_`. Use it again for a second stay, and never change it |
| name, reference | The hotel's name, and what it calls this booking |
| check_in, check_out | The days that the stay begins and ends |
| beds | The most that a room can sleep. Beds beyond two are only for children |
| price | Yuan for one room and one night |
| free_until | The last day on which a room can be given up at no charge |
| late_fee | The percentage of the price that's owed after that |

**travelers.csv** has a row for each current traveler. To cancel someone, delete the row.

| Column | Meaning |
|-|-|
| id, name | The id has to stay the same from run to run |
| sex | M or F (or 男 or 女) |
| type | adult or child |
| family | The same label for relatives who may share a room. Use a booking number, and not a surname |
| own_adult | For a child: the id of the adult in the family whose room they sleep in |
| sharing | For an adult: `single` has paid for their own room, `known` (or blank) shares only with family or a chosen roommate, and `anyone` also with a stranger of the same sex |
| roommate | The id of a chosen roommate. It counts only if each names the other. Name them in a family with more than two adults |
| arrives, departs | Blank for the whole tour |

NOTES.md has the rules for choosing roommates and counting costs.

## What's proved, checked and tested

**Proved**
- A hotel's recorded amendments, applied in order to its first list, give exactly the list that was planned. A new amendment mentions only rooms that changed, and adding it leaves the earlier ones alone. Putting them into words is only tested.
- When roommates are chosen for a night, no adult is left out or placed twice. Two adults who aren't family are paired only if both agreed and neither has a child with them. Reading the spreadsheets, finding who is there that night and putting the pairs on the lists are only tested.
- The fee for one room is nothing up to the deadline, and after it is the agreed share of the price. A room counts as worth keeping empty only after the deadline, and then exactly when giving it up would save nothing. Acting on that, and adding up the costs, are only tested.
- A dry run neither saves the history nor writes letters, and a real run writes them only after it has saved the history.

**Checked on every `amend`,** before anything is saved, for the nights from today on: every traveler has exactly one bed for each night of their trip, children are with their own adult, and strangers share only if both agreed.

**Only tested:** that roommates stay together, that no room is paid for needlessly, that a run with nothing new writes no letter, and that a crash or two runs at once lose nothing. A script also plays eight hotels that apply the letters as written, for groups of up to about 1,000.
