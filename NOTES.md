# Notes

## Open questions
- **Should Undo reach back past a second tick?** Ticking off another accepted request changes the accepted requests, so only the latest tick gets its place back, even if the later one is undone first. Reaching further would mean saving a plan for each tick.
- **Should Undo cover a tick that's made before its slot begins, and undone after?** We take "a slot that's still going" to mean one that had begun at the tick, so such a request is planned as new, in the minutes that are left.

## Rules that must always hold
Who may do what:
- A parent sees and decides their own children's requests, and keeps the slots, the notes and the children's accounts.
- A child asks for things, and sees, changes and withdraws only their own requests.
- Children can't see each other's requests.
- Children can't see the parent's notes, or the parent's slots.
- Nobody sees or changes anything in another family.
- Only the parent accepts, declines or finishes a request, and the parent never rewrites what a child asked for.

Requests:
- An accepted request has a place and a length, and a declined one has a reply.
- Moving a deadline sends the request back for acceptance, and so does changing its words.
- Only its child withdraws a request, and that's final. Only the parent reopens one that's done.
- A request is deleted only when its own child is removed. Until then, closed ones are kept for ever.

The plan:
- A request is placed only in a slot of the right kind that ends before its deadline. One that ends exactly then is too late.
- No slot is overfilled, and none overlaps another of its family's, even one that's over.
- A request is never in one slot while a later one has room for it, unless its own has begun.
- No change promises time that has already gone. Only the clock can leave a slot with more work than it has minutes left. The one exception is undoing a tick, which may leave its slot as far behind as it would have been without the tick, and no further.
- Undoing a tick, with nothing changed in between, never costs a request its place in a slot that's still going, and never overfills the slot.
- A request never loses its place to one that's due later, except that what's in a slot stays there once the slot has begun, and comes back if its tick is undone.
- In a tie, whoever asked first goes first. A request's turn dates from when its child posted it or last changed it, in its words or its deadline. Nothing else alters its turn.
- Every accepted request is either in one slot or shown to the parent as not fitting.

## Other rules
- Requests take turns by deadline, and each takes the *last* slot that has room. The parent can always tick one off sooner.
- A slot that has begun only offers the minutes that are left of it, counting the one that the clock shows. It keeps its work, unless a change to the slot or a request means that the work no longer fits there, or would run further past its end. A slot that's moved to the present is filled afresh.
- A request that an earlier release saved, with no record of when its child changed it, takes its turn from when it was posted, until they next change it.
- Requests are moved between the slots that suit them to make room for another, but not if later requests would then hold a slot that an earlier one was turned away from. None is split between slots.
- The plan is made again after every change, so a child's time can move either way, but never past their deadline.
- A child is told when their slot ends, and nothing else about it.
- If a slot ends before its request is ticked off, the request moves to another. If none has room, both people are told that its time has gone by.
- For Undo, renaming a slot counts as a change, and so does a change that's taken back. Saving something unchanged doesn't, and nor do notes, the time zone or requests that aren't accepted.
- The parent may accept a request that won't fit yet, but not one whose deadline has passed.
- The parent may tick off a request without accepting it, and may reopen one that's done or declined, unless its child has 25 open by then.
- Only a child posts a request or moves its deadline. They can change a declined one to ask again. One that's done or withdrawn can't be changed.
- A deadline has to be in the future. A new slot can't be over already, or overlap another. Both have to be within a year.
- A length is 1 to 720 minutes. A family has at most 8 children and 60 slots coming up, and a child at most 25 open requests.
- A child can post 100 requests in any 24 hours. Only their own new requests count, whatever became of them, and each stops counting once it's 24 hours old. Changing and withdrawing aren't limited.
- Weeks run from Monday to Sunday. Copying the week before keeps its clock times, and skips any slot that would clash or be over.
- Everyone reads and types times in the family's time zone, which starts as that of the parent's device. Changing it moves no deadline or slot, so their clock times may read differently.
- When the clocks change, a newly typed time that they repeat means the first of the two, and one that they skip moves forward.
- A child sees a done or declined request until its deadline, and after that the latest 10 that are closed. The parent's history lists the latest 500.
- A dialog stays open, with what's been entered, wherever its request or slot moves on the screen. It closes if that leaves the screen, as when a request on the desk is withdrawn.
- Usernames are shared by all the families on a server. A child who forgets their password gets a new one from their parent.
- Removing a child deletes their account, their requests and the notes on them.
