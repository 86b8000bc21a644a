# Notes

## Open questions
- **Is there "enough time left" if it would take changing a slot that's there?** The ticket speaks of new slots, and those can't overlap another. So during a long slot at home, a request that needs the shops before that slot is over is told that there isn't enough time left, though the parent could shorten the slot and go.

## Rules that must always hold
Who may do what:
- A parent sees and decides their own children's requests, and keeps the slots, the notes and the children's accounts.
- A child asks for things, and sees, changes and withdraws only their own requests.
- Children can't see each other's requests.
- Children can't see the parent's notes, or the parent's slots.
- Children can't see steps, waits, ticks or choices, even of their own requests, and can't change them.
- Only the parent makes or clears a choice.
- Nobody sees or changes anything in another family.
- Only the parent accepts, declines or finishes a request, and the parent never rewrites what a child asked for.

Requests:
- An accepted request has one to four steps, of which at least one is unticked. A declined one has a reply, and no steps.
- Steps are ticked in order, and only the latest is unticked. A ticked step can't be changed.
- Moving a deadline sends the request back for acceptance, and so does changing its words.
- Only its child withdraws a request, and that's final. Only the parent reopens one that's done.
- A request is deleted only when its own child is removed. Until then, closed ones are kept for ever.

The plan:
- A step is placed whole, and only in a slot of the right kind that ends before its request's deadline. One that ends exactly then is too late.
- No step is planned ahead of an earlier one, or before that one's wait is over. With no wait, it's in the same slot or a later one. A wait runs from the end of its step's slot, or from the minute that the clock showed at its tick, and the next step's slot can't start until it's over.
- A slot that starts when the desk says a wait is over is never too early for that wait.
- A request is ready when its last step's slot ends, plus that step's wait. A child is given a time only when every unticked step has a slot, and that time is before their deadline.
- Either all of a request's unticked steps are placed, or none is, apart from those that are under way.
- No slot is overfilled, and none overlaps another of its family's, even one that's over.
- A step is never in one slot while it could move, alone, to a later one with room, unless its own has begun or the parent chose it.
- A chosen step is in its slot, or the desk says that it was moved.
- Adding a slot never costs a planned request its place, unless a request whose turn is earlier gets one.
- No change promises time that has already gone. Only the clock can leave a slot with more work than it has minutes left. The one exception is undoing a tick, which may leave its slot as far behind as it would have been without the tick, and no further.
- Undoing a tick, with nothing changed in between, never costs a step its place in a slot that's still going, and never overfills the slot. Only the latest tick gets its place back, and only if its slot had begun.
- A request never loses its place to one that's due later, except that what's in a slot stays there once the slot has begun, and comes back if its tick is undone.
- In a tie, whoever asked first goes first. A request's turn dates from when its child posted it or last changed it, in its words or its deadline. Nothing else alters its turn.
- Every accepted request either has each unticked step in one slot, or is shown to the parent as not fitting.
- "Won't fit" never asks for a slot in time that has already gone.

## Other rules
- Requests take turns by deadline, each as a whole. Working back from its last step, each step takes the *last* slot that has room. The parent can always tick one off sooner, even during a wait.
- "Won't fit" and the accept dialog name the step that another slot would help, and "Add a slot…" starts from it. That's the first step that finds no slot, working back from the last. Requests that are due later don't count against it, unless their slot has begun.
- A step that couldn't be done in time even in a new slot is passed over, and the next that a later slot would help is named. That allows for the steps and waits before it. A new slot can start in the minute that the clock shows, but can't overlap one that's there.
- If no new slots could get a request ready, the parent is told that there isn't enough time left, and isn't offered "Add a slot…". That isn't said while a new slot might help by taking an earlier request's step out of the way.
- A step that's under way stays even if those after it no longer fit, and its request is then under "Won't fit" too. It's still the same step when it's changed, or when others are added or removed.
- If a step is put ahead of one that's under way, by unticking or by changing the steps, both are planned as new, even if the slot has room for both. Undo is the exception, under its usual rules.
- A wait still holds back the steps that are left when the next one is ticked early.
- The desk's "planned" counts steps, and its "waiting" and "won't fit" count requests.
- "Do it sooner…" is for a planned step that isn't under way, even one that's been chosen for already. It lists the earlier slots of its kind that haven't begun, have enough spare minutes, and keep its request's steps and waits in order, all as the plan stands. Any other slot is refused.
- A chosen step is marked "Your choice" on the desk and the week, and other steps are planned around it. A choice outlasts changes to its step or its slot, even to the slot's time, for as long as the step can go there.
- A request whose turn is earlier is planned around a choice if it can be. If it would otherwise not fit, it gets the slot. A choice also gives way if the rest of its own request no longer fits around it, and if only some of a request's choices can be kept, those of its earlier steps come first.
- A choice that can't be kept is dropped for good, and its step is planned as usual. The desk marks it "Moved from your choice", under "Won't fit" too, until the parent chooses again or picks "Leave it to the app". Under "Won't fit", that clears all of the request's choices and marks.
- A choice or a mark is forgotten when its step is ticked or removed, or its request is sent back or closed. Undo doesn't bring it back.
- A slot that has begun only offers the minutes that are left of it, counting the one that the clock shows. It keeps its work, unless a change to the slot or a request means that the work no longer fits there, or would run further past its end. A slot that's moved to the present is filled afresh.
- A request that an earlier release saved, with no record of when its child changed it, takes its turn from when it was posted, until they next change it.
- Steps are moved between the slots that suit them to make room for another request, but not if later requests would then hold slots that an earlier one was turned away from. Making room starts from the last plan, so the same slots and requests may be arranged differently if they were entered in another order.
- The plan is made again after every change, and on upgrading to a release that plans differently, so a child's time can move either way, but never past their deadline.
- A child is told when their request will be ready, and nothing else about its slots.
- If a slot ends before its step is ticked, that step and those after it are planned as new. If they don't fit, both people are told that its time has gone by, until they do fit, or each step that was in that slot is ticked or removed.
- For Undo, renaming a slot or a step counts as a change, and so do making or clearing a choice, clearing a mark, and a change that's taken back. Saving something unchanged doesn't, and nor do notes, the time zone or requests that aren't accepted.
- The parent may accept a request that won't fit yet, but not one whose deadline has passed.
- The parent may tick off a request without accepting it, and may reopen one that's done or declined, unless its child has 25 open by then.
- Ticking the last step makes a request done at once, whatever its wait. Reopening brings back just the steps that were unticked when it was marked as done.
- A request that's sent back keeps its steps and their ticks, even if it's then marked as done and reopened. The parent may untick a step meanwhile, but has to accept it again to tick one.
- Only a child posts a request or moves its deadline. They can change a declined one to ask again. One that's done or withdrawn can't be changed.
- A deadline has to be in the future. A new slot can't be over already, or overlap another. Both have to be within a year.
- A length is 1 to 720 minutes, a wait 0 to 72 whole hours of elapsed time, or 0 if it's left empty, and a step's name up to 40 characters. Ticked steps count toward the limit of four. A family has at most 8 children and 60 slots coming up, and a child at most 25 open requests.
- A child can post 100 requests in any 24 hours. Only their own new requests count, whatever became of them, and each stops counting once it's 24 hours old. Changing and withdrawing aren't limited.
- Weeks run from Monday to Sunday. Copying the week before keeps its clock times, and skips any slot that would clash or be over.
- Everyone reads and types times in the family's time zone, which starts as that of the parent's device. Changing it moves no deadline or slot, so their clock times may read differently.
- When the clocks change, a newly typed time that they repeat means the first of the two, and one that they skip moves forward. So if a wait ends during the repeat, the desk gives the first time after that.
- A child sees a done or declined request until its deadline, and after that the latest 10 that are closed. The parent's history lists the latest 500.
- A dialog stays open, with what's been entered, wherever its request or slot moves on the screen. Steps and notes that are being typed aren't stored on the device, since a child may use it. It closes if that leaves the screen, as when a request on the desk is withdrawn.
- A click or a tap outside a dialog that has fields does nothing. Cancel and Escape close it, and save nothing.
- Usernames are shared by all the families on a server. A child who forgets their password gets a new one from their parent.
- Removing a child deletes their account, their requests and the notes on them.
