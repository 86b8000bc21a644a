# Notes

## Open questions
- **Is a request done as late as possible, or as early?** The brief works back "to the last moment", and also fills slots "earliest deadline first". We do both: requests take turns by deadline, and each takes the *last* slot that has room. The parent can always tick one off sooner.
- **Does a slot that ends exactly at the deadline count?** The brief says "before", so it doesn't.
- **Does changing the words of a request send it back too?** The brief only names the deadline. We send it back for any change, or "poster board" could become "a puppy" after it was accepted.

## Rules that must always hold
Who may do what:
- A parent sees and decides their own children's requests, and keeps the slots, the notes and the children's accounts.
- A child asks for things, and sees, changes and withdraws only their own requests.
- Children can't see each other's requests.
- Children can't see the parent's notes, or the parent's slots.
- Nobody sees or changes anything in another family.
- Only the parent accepts, declines or finishes a request, and the parent never rewrites what a child asked for.

Requests:
- An accepted request has a place and a length, and a declined one has a reply.
- Moving a deadline sends the request back for acceptance.

The plan:
- A request is placed only in a slot of the right kind that ends before its deadline.
- No slot is overfilled.
- A request never loses its place to one that's due later, except that what's in a slot stays there once the slot has begun.
- Every accepted request is either in one slot or shown to the parent as not fitting.
