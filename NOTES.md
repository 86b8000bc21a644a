# Notes

## Rules that must always hold
Who may do what:
- Nobody sees or changes anything in another family.
- A child sees only their own requests and when each will be ready. They can't see a sibling's requests, the parent's notes or slots, or any steps, waits, ticks or choices.
- Only its child posts a request, rewords it, moves its deadline or withdraws it. A withdrawal is final, and a child can't change a request that's done.
- Only the parent accepts, declines, finishes or reopens a request, and only they change the steps, ticks, choices, slots, notes and children's accounts.

Requests:
- An accepted request has one to four steps, of which at least one is unticked. A declined one has a reply, and no steps.
- Steps are ticked in order, and only the latest is unticked. A ticked step can't be changed.
- Moving a deadline sends the request back for acceptance, and so does changing its words.
- A request is deleted only when its own child is removed.

The plan:
- A step is placed whole, and only in a slot of the right kind that ends before its request's deadline. One that ends exactly then is too late.
- No slot is overfilled, and none overlaps another of its family's, even one that's over.
- No step is planned ahead of an earlier one, or before that one's wait is over. With no wait, it's in the same slot or a later one. A wait runs from the end of its step's slot, or from the minute that the clock showed at its tick, and the next step's slot can't start until it's over.
- A request is ready when its last step's slot ends, plus that step's wait. A child is given a time only when every unticked step has a slot, and that time is before their deadline.
- A step is never in one slot while it could move, alone, to a later one with room, unless its own has begun or the parent chose it.
- Requests take turns by deadline, and in a tie, whoever asked first goes first. That dates from when the child posted it or last changed its words or its deadline, and nothing else alters it. A request never loses its place to one that's due later, unless that one is under way.
- Adding a slot never costs a planned request its place, unless a request whose turn is earlier gets one.
- No change but Undo promises time that has already gone. Otherwise only the clock can leave a slot with more work than it has minutes left.
- **Choices.** A chosen step is in its slot, or the desk says that it was moved.
- **Undo.** Undoing the latest tick in a slot that's still going, with nothing changed in between, gives that slot back all its work, even ahead of an earlier request. It never overfills the slot, or leaves it further behind than it would have been without the tick. Renaming a slot or a step counts as a change, and so do making or clearing a choice, clearing a mark, and a change that's taken back. Saving something unchanged doesn't, and nor do notes, the time zone or requests that aren't accepted.
- **"Won't fit".** An accepted request either has each unticked step in one slot, or is shown to the parent as not fitting, and then only its steps that are under way have slots. The parent is never asked for a slot in time that has already gone, and a slot that starts when the desk says a wait is over is never too early for that wait.

## Other rules
Requests:
- The parent may accept a request that won't fit yet, but not one whose deadline has passed.
- The parent may mark a request as done without accepting it, and may reopen one that's done or declined, unless its child has 25 open by then. Reopening brings back just the steps that were unticked when it was marked as done.
- The parent can tick a step before its slot, even during a wait, which then still holds back the steps that are left. Ticking the last step makes a request done at once, whatever its wait.
- A child can change a declined request to ask again.
- A request that's sent back keeps its steps and their ticks, even if it's then marked as done and reopened. The parent may untick a step meanwhile, but has to accept it again to tick one.
- A request that an earlier release saved, with no record of when its child changed it, takes its turn from when it was posted, until they next change it.

The plan:
- The plan is made again after every change, so a child's time can move either way. Steps are moved between the slots that suit them to make room for another request, but not if later requests would then hold slots that an earlier one was turned away from. Making room starts from the last plan, so the same slots and requests may be arranged differently if they were entered in another order.
- A slot that has begun only offers the minutes that are left of it, counting the one that the clock shows. Its work is *under way*, and stays even if the steps after it no longer fit, or are changed, added or removed. A step is planned as new if a change means that it no longer fits there or would run further past the slot's end, or if another step is put ahead of it other than by Undo. A slot that's moved to the present is filled afresh.
- If a slot ends before its step is ticked, that step and those after it are planned as new. If they don't fit, both people are told that its time has gone by, until they do fit, or each step that was in that slot is ticked or removed.
- **Choices.** "Do it sooner…" is for any planned step that isn't under way, and takes only a slot from its list, as the plan stands. The step is then marked "Your choice" on the desk and the week, and other steps are planned around it if they can be. The choice outlasts changes to the step or the slot, even to the slot's time, for as long as the step can go there. If only some of a request's choices can be kept, those of its earlier steps come first. One that's dropped is gone for good, and its mark stays on the desk until the parent chooses again or picks "Leave it to the app", which under "Won't fit" clears the whole request's. A choice or a mark is forgotten when its step is ticked or removed, or its request is sent back or closed, and Undo doesn't bring it back.
- **"Won't fit".** The desk and the accept dialog name the step that a new slot would help, and "Add a slot…" starts from it. That's the first step that finds no slot, working back from the last, and later requests don't count against it unless their slot has begun. If even a new slot couldn't get that step done in time, allowing for the steps and waits before it, the next step that a later slot would help is named. If no new slots could get the request ready, even by taking an earlier request's step out of the way, the parent is told that there isn't enough time left, and isn't offered "Add a slot…". Only new slots count toward that, and not changes to those that are there. A new one can start in the minute that the clock shows.

Times and sizes:
- A deadline has to be in the future, and a new slot can't be over already. Both have to be within a year.
- A length is 1 to 720 minutes, a wait 0 to 72 whole hours of elapsed time, or 0 if it's left empty, and a step's name up to 40 characters. Ticked steps count toward the limit of four.
- Only a child's own new requests count toward their 100 in 24 hours, whatever became of them.
- Weeks run from Monday to Sunday. Copying the week before keeps its clock times, and skips any slot that would clash or be over. If it would pass the limit on slots, it adds none.
- Everyone reads and types times in the family's time zone, which starts as that of the parent's device. Changing it moves no deadline or slot, so their clock times may read differently.
- When the clocks change, a newly typed time that they repeat means the first of the two, and one that they skip moves forward. So if a wait ends during the repeat, the desk gives the first time after that.

Screens and accounts:
- The desk's "planned" counts steps, and its "waiting" and "won't fit" count requests.
- A child sees a done or declined request until its deadline, and after that the latest 10 that are closed. The parent's history lists the latest 500.
- A dialog stays open, with what's been entered, wherever its request or slot moves on the screen, and closes if that leaves the screen. If it has fields, a click or a tap outside it does nothing. Cancel and Escape close it, and save nothing.
- Steps and notes that are being typed aren't stored on the device, since a child may use it.
- Usernames are shared by all the families on a server. A child who forgets their password gets a new one from their parent.
- Removing a child deletes their account, their requests and the notes on them.
