# Notes

## Open questions
SPEC.md leaves these open. Each says what the program does until the owner decides.

- **Is a room booked when we ask for it, or when the hotel confirms it?** When we ask. Giving it up late is charged even if no confirmation was recorded, so a forgotten `confirm` can't hide a fee. For the same reason, each amendment follows the last letter written, confirmed or not.
- **Who pays when a traveler who won't share with strangers is left alone?** The operator. Only someone who asked for a single room is taken to have paid for it.
- **Who is a child's "own adult"?** The one adult named on the child's row. If that adult cancels, the run is refused until another is named. The program never picks one.
- **May strangers of different sexes share?** Only if each names the other as roommate.
- **What does a late cancellation cost?** One percentage of the room's price for each night given up. There is no sliding scale.

## Rules that must always hold
1. I have exactly one bed for each night of my trip, and none is booked for me on any other night.
2. My child sleeps in my room, and never with anyone from outside our family.
3. I share with a stranger only if we both agreed.
4. A hotel that applies its amendments in order to its first list has exactly the current list.
5. A hotel hears only about rooms that changed, and a letter never changes once it's written.
6. I keep my roommate, unless one of us leaves, changes their wishes or can share with family or a chosen roommate.
7. The operator never gives up a room late without saving money by it, unless the itinerary drops that night, and sees every extra cost.
