# Reviews

## 2027-01-09, of 7b6c519
One bug, and four gaps for the owner to decide.

### What was tried
- **On the built server:** a stranger, a child and another family's parent choosing and clearing, a repeated call, eight choices of one slot at once, a restart, and odd text, dates, ids and time zones. All were right. In three families at every limit, with up to 269 choices, no timed change took much over 0.1 s.
- **Random weeks:** 24,000 with 6 to 20 requests, making and clearing choices, adding a slot and finishing a request. Another 9,000, with 8 to 12 requests, were checked against an exact solver. These found the bug.
- **With the clock running:** 50,000 random calls in 100 families, as slots of a few minutes began and ended. None hit a server error or a rule of the store, no mark vanished, no Undo cost a step its place in a slot that had begun, and the child, the desk and the accept dialog always agreed.
- **In the page:** a late tick, Undo, removing a step in the dialog, and a server that's down while a chosen slot goes by.

### Bug: in a light week, adding a free slot makes a planned request "Won't fit"
Start on Monday at 9:00, in a new family, and make no choices. Add these slots:

| Day | At home | Near shops |
|-|-|-|
| Tuesday | 12:00 for 60 min, and 19:00 for 45 | |
| Wednesday | | 12:00 for 90 |
| Thursday | 12:00 for 30 | |
| Friday | 12:00 for 45, and 19:00 for 45 | |
| Saturday | | 12:00 for 90 |
| Sunday | 19:00 for 60 | |

Accept these four, each due at 8:00 in the morning:

| Request | Due | Steps, in minutes |
|-|-|-|
| Volcano | next Monday | shops 30, home 45, and home 5 with a wait of 12 hours |
| Card | Saturday | home 15, home 20 |
| Form | Friday | home 20 |
| Kit | Sunday | home 15, home 20 |

All four are planned, and Volcano's child expects it by Saturday at 7:45. Now add a slot at home on Monday at 19:00, for 60 minutes.

**The right answer:** all four still fit. The plan from a moment before is still valid, and the parent has only gained time.

**What it did:** Volcano went under "Won't fit", with "Step 1 of 3 has no slot. You have no slot near shops that ends before the next step." Its child's time was taken away. Six of the nine slots were then empty, including both near shops, and the four requests need only 170 of the 525 minutes. Removing any one of six slots brings Volcano back. With all nine slots entered first, the accept dialog wrongly warns that Kit would push Volcano out.

README.md allowed for a wrong "Won't fit" only "in a much busier week", and this one has four requests. It's rare: 7 of the 9,000 weeks left out a request that fitted beside everything that was planned. In other random weeks, a request that still fitted lost its place on "Leave it to the app" (with 8 requests), or to one whose turn came later (with 10), which NOTES.md rules out. A cure would change some plans of families that make no choices, which the ticket says must stay the same, so that needs the owner's word.

### For the owner to decide
These follow README.md or NOTES.md, but could hurt. The first three start from the ticket's week.
1. **Ticking a few minutes late loses the next step's choice.** In the ticket's case 2, choose Tuesday for Buy and Wednesday for Bake. Do the shopping, and tick Buy at 12:35, five minutes after its slot. Bake has been moved to Thursday for good, with its mark, though Wednesday is empty. Maya's time slips by a day. Should a tick bring such a choice back?
2. **Undo doesn't bring back a choice.** Choose Monday for Uniform, tick it by mistake, and press Undo. It's on Wednesday with no mark, and Leo's time is two days later. A tick can also cost *another* request its choice. First accept Form (home, 20 minutes) and then Costume (home, 45), both due on Tuesday, so that Costume won't fit, and choose Monday for Uniform. Mark Form as done, and reopen it. Uniform stays on Wednesday, marked as moved, though Monday has 40 minutes spare.
3. **Accepting can drop a choice with no warning.** Choose Monday for Uniform, and accept Form (home, 45 minutes, due on Tuesday). The dialog says only where Form goes. Uniform then moves to Wednesday, with its mark. The first open question in NOTES.md is about this rule.
4. **Making a choice can cost another request its place, with no warning.** A request that had wrongly been left out, as in the bug, gets in and pushes out a later one. This happened in 7 of the 12,000 weeks that had 12 to 20 requests, and in none of the 12,000 that had fewer.

## 2027-01-09, of 439017e
A second review, of what the first didn't try. Three small bugs, and five gaps for the owner to decide. None of the bugs loses saved data, or shows it to the wrong person.

### What was tried
- **Upgrades:** data from the built servers of eece59b, 291cbf4, 3383bf4 and 265368d, with requests in every state. Desks, histories and children's lists were the same afterward. An Undo across the upgrade worked, and so did a slot that ended during it.
- **The same plans as before choices:** 7,200 random rounds against both this server and 265368d, with choices made and at once cleared on this one. No plan differed.
- **The data folder:** five kills while slots were being added lost none that had been confirmed. A second server on the folder, and a journal that was cut short, were both refused.
- **A shared device, in Chromium:** signing out and pressing Back, a second tab, half-typed text, and a session that ends with a dialog open. The next person saw nothing of the last one's.
- **The page:** double clicks, slow and lost connections, a phone's width, plain HTTP under a local name, and six runs of up to 150 random steps. A desk of 800 steps drew in under a second.
- **Accounts and times:** joining and resetting through a mail relay, capitals in logins, all 418 of Chromium's time zones, and slots across midnight and a change of the clocks.
- **Not tried:** backups and the Dockerfile, since `stet deploy` needs a tool that wasn't installed.

The cases start on Monday at 9:00, in the week of TICKET.md, and deadlines are at 8:00 in the morning.

### Bug 1: "Won't fit" asks for a slot that can't help
On Monday at 19:05, during the slot at home, accept Cupcakes, due on Wednesday, as Buy (shops, 20 minutes) and then Bake (home, 45).

**The right answer:** the parent learns that Bake needs a later slot at home. Buy already has one that suits it, on Tuesday. NOTES.md says that the step which is named is "the step that another slot would help".

**What it did:** it said "Buy (1 of 2) has no slot. You have no slot near shops that ends before the next step", and "Add a slot…" started as 20 minutes near shops on Monday. Adding that at 20:00 changed nothing, and nor did two hours near shops on Tuesday morning. No slot near shops could help, since it would have to be over by 19:00, which has passed. A slot at home on Tuesday at 19:00 placed both steps.

It also happens with no slot under way: accept the same request at 9:00, with a wait of 12 hours after Buy. And it happens if Cupcakes is due on Friday and Tuesday's shopping is missed, once Wednesday's slot has begun. The ticket for steps does ask for "the first step that finds no slot, working back from the last", so naming another step needs the owner's word.

### Bug 2: a slot that starts just when the desk says the wait is over isn't used
Accept Volcano, due on Friday, as Glue (home, 30 minutes, with a wait of 48 hours) and then Paint (home, 30). Tick Glue on Monday at 19:30 and 20 seconds. The desk says that Paint has no slot, and "The wait is over on Wednesday at 7:30 PM". Move Wednesday's slot to 19:30.

**The right answer:** either Paint goes in that slot, or the desk gives a time that works. A slot may start just as a wait ends, and the parent can neither see nor type seconds.

**What it did:** Volcano stayed under "Won't fit", and its child had no time. The desk still said "You have no slot at home that starts after the wait and ends before it's due. The wait is over on Wednesday at 7:30 PM." At 19:31 it fitted. This holds for any tick that isn't exactly on the minute, so for nearly every real one. I also saw it on the built server, through "Add a slot…".

### Bug 3: after emptying "Hours to wait after", the first press of Accept doesn't save
In Chromium, open "Accept…" for a request, and choose "At home" and "15 min". Delete the 0 under "Hours to wait after", and go straight to Accept.

**The right answer:** it's accepted with no wait, as it is if Tab is pressed first, or else the dialog says what's wrong.

**What it did:** in all seven tries with a tap, the request stayed waiting, with no error. The dialog stayed open, and read as if all was well: "It goes in your slot on Wednesday at 7:00 PM". With Enter, it said "This form hasn't finished loading. Please try again." A mouse click did either of those, or worked. A second press saved it each time that I tried one.

### For the owner to decide
These follow NOTES.md, or it doesn't say, but they could hurt.
1. **A click outside a dialog throws away what was typed.** Type "Buy eggs first" as a private note, and click beside the dialog. It closes without asking, and is empty when it's opened again. The dialogs for steps and replies have the same frame.
2. **A late tick restarts the wait, and can't be backdated.** Accept Volcano with a wait of 36 hours, so that Glue is on Monday and Paint on Wednesday. Glue it on Monday evening, but tick it on Tuesday at 8:00. Volcano won't fit and its child has no time, though the glue will be dry 11 hours before Wednesday's slot.
3. **A child is told "It's done!" while it's still drying.** Accept Uniform with a wait of 11 hours, so that Leo expects it by Thursday at 7:00. Tick it on Wednesday at 19:30. He's told at once that it's done, and the time is gone from his screen.
4. **Undo after a mistaken "Done" drops a warning.** If a request's slot had gone by, the desk no longer asks "Did you get to it?", and its child is told only that no time has been found. If its child had moved the deadline, the desk no longer says "Moved since you accepted it", or when it had been due.
5. **"Decline after all" erases ticks, and the dialog doesn't say so.** Tick Buy, decline Cupcakes, and reopen it. It has no steps, and nothing shows that the shopping was done.
