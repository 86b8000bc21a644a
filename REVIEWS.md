# Reviews

## 2027-01-09, of 7b6c519
One bug, and four gaps for the owner to decide.

### What was tried
- **On the built server:** a stranger, a child and another family's parent choosing and clearing, a repeated call, eight choices of one slot at once, a restart, and odd text, dates, ids and time zones. All were right. In three families at every limit, with up to 269 choices, no timed change took much over 0.1 s.
- **Random weeks:** 24,000 with 6 to 20 requests, making and clearing choices, adding a slot and finishing a request. Another 9,000, with 8 to 12 requests, were checked against an exact solver. These found the bug.
- **With the clock running:** 50,000 random calls in 100 families, as slots of a few minutes began and ended. None hit a server error or a rule of the store, no mark vanished, no Undo cost a step its place in a slot that had begun, and the child, the desk and the accept dialog always agreed.
- **In the page:** a late tick, Undo, removing a step in the dialog, and a server that's down while a chosen slot goes by.

### Bug: in a light week, adding a free slot makes a planned request "Won't fit"
Start on Monday at 9:00, in a new family, and make no choices. Add these slots:

| Day | At home | Near shops |
|-|-|-|
| Tuesday | 12:00 for 60 min, and 19:00 for 45 | |
| Wednesday | | 12:00 for 90 |
| Thursday | 12:00 for 30 | |
| Friday | 12:00 for 45, and 19:00 for 45 | |
| Saturday | | 12:00 for 90 |
| Sunday | 19:00 for 60 | |

Accept these four, each due at 8:00 in the morning:

| Request | Due | Steps, in minutes |
|-|-|-|
| Volcano | next Monday | shops 30, home 45, and home 5 with a wait of 12 hours |
| Card | Saturday | home 15, home 20 |
| Form | Friday | home 20 |
| Kit | Sunday | home 15, home 20 |

All four are planned, and Volcano's child expects it by Saturday at 7:45. Now add a slot at home on Monday at 19:00, for 60 minutes.

**The right answer:** all four still fit. The plan from a moment before is still valid, and the parent has only gained time.

**What it did:** Volcano went under "Won't fit", with "Step 1 of 3 has no slot. You have no slot near shops that ends before the next step." Its child's time was taken away. Six of the nine slots were then empty, including both near shops, and the four requests need only 170 of the 525 minutes. Removing any one of six slots brings Volcano back. With all nine slots entered first, the accept dialog wrongly warns that Kit would push Volcano out.

README.md allowed for a wrong "Won't fit" only "in a much busier week", and this one has four requests. It's rare: 7 of the 9,000 weeks left out a request that fitted beside everything that was planned. In other random weeks, a request that still fitted lost its place on "Leave it to the app" (with 8 requests), or to one whose turn came later (with 10), which NOTES.md rules out. A cure would change some plans of families that make no choices, which the ticket says must stay the same, so that needs the owner's word.

### For the owner to decide
These follow README.md or NOTES.md, but could hurt. The first three start from the ticket's week.
1. **Ticking a few minutes late loses the next step's choice.** In the ticket's case 2, choose Tuesday for Buy and Wednesday for Bake. Do the shopping, and tick Buy at 12:35, five minutes after its slot. Bake has been moved to Thursday for good, with its mark, though Wednesday is empty. Maya's time slips by a day. Should a tick bring such a choice back?
2. **Undo doesn't bring back a choice.** Choose Monday for Uniform, tick it by mistake, and press Undo. It's on Wednesday with no mark, and Leo's time is two days later. A tick can also cost *another* request its choice. First accept Form (home, 20 minutes) and then Costume (home, 45), both due on Tuesday, so that Costume won't fit, and choose Monday for Uniform. Mark Form as done, and reopen it. Uniform stays on Wednesday, marked as moved, though Monday has 40 minutes spare.
3. **Accepting can drop a choice with no warning.** Choose Monday for Uniform, and accept Form (home, 45 minutes, due on Tuesday). The dialog says only where Form goes. Uniform then moves to Wednesday, with its mark. The first open question in NOTES.md is about this rule.
4. **Making a choice can cost another request its place, with no warning.** A request that had wrongly been left out, as in the bug, gets in and pushes out a later one. This happened in 7 of the 12,000 weeks that had 12 to 20 requests, and in none of the 12,000 that had fewer.
