# Notes

## What must always hold
1. I'm never sent more than my bundles can pay for at that moment, counting headers and retries, even if the server crashes.
2. The bundle that expires soonest is spent first. A reply is never charged to one bundle if, at any moment while it may travel, a valid one that expires sooner still has data, kept or not.
3. No extra is sent while a selected lesson still lacks an essential file, even a lesson that waits for the night.
4. My data only goes to a lesson that it can finish, and a lesson is only deferred if it can't be finished after the ones ahead of it.
5. A broken call costs me one piece at most, and the next call goes on from there.
6. A lesson is listed as usable only when my laptop has all of its essential files, and a download always leaves enough data to send me that list.
7. Nobody else can spend my data.
8. A file that the server can't send never keeps me from a lesson that it can, once it's found. One that had gone before I called never takes data from a lesson that I can have.
9. No data goes to a lesson or an extra while it waits.
10. A lesson that I could have now waits only for a night that's in time for it, and has room for everything that waits.
11. No piece is paid for with bytes that I keep, and they pay for nothing while a bundle that ties with theirs could pay from its spare data.
12. Among the selected lessons, one whose date has passed never goes ahead of one that I could finish now, that doesn't wait, and whose date is still to come.

## Other rules
These add to README.md, and use its words.

### Charges
- The server goes by its own estimate of what the carrier counts. A message costs its size as it's sent, plus 144 bytes for each 1,200 or part of that. A call costs 576 more, and a request is charged as if it ended in CR LF. Every call is charged, even one over some other link.
- The server can't see packets that TCP repeats, or calls that break before they sign in, and `LEFT` corrects for those. That figure is taken as what's left at that moment, so one from before the call should leave out about 750 bytes for signing in.
- What arrives is charged at once, even a bare sign-in, part of a line, or up to 96 KB of requests that are sent ahead. During a hold it's charged within a quarter of a second, and during the wait for a late reply when that wait ends, to the bundles that are valid then. If it costs more than they have left, it empties them, and no debt is kept.
- When the server ends a call, it goes on reading and charging until the laptop hangs up or is quiet for 2 s, and for about 8 s at most. A charge for what got no reply is lost if the server crashes first, or if its disk fails for more than about 8 s.
- A laptop has a minute from each reply's payment to receive it and send its next request. Then the call ends, and whatever hasn't arrived is dropped, with no refund. A request that's sent ahead isn't carried out until the reply before it has arrived.
- If two bundles expire together, one with limited hours is spent first. Among bundles that tie, a charge takes the spare data and then the kept bytes, each in the order that they were added.

### A bundle's first and last minute
- A bundle is valid from when it's added. In the minute before it expires or its hours end, it pays for no reply, but what the laptop sends is still charged to it. No reply at all is sent in the minute before a bundle with data expires, even a night bundle that expires by day. Nor is one sent in the minute before such a bundle's hours begin or end, if it expires no later than some valid bundle that has data. Kept bytes count as data here.
- A reply that can't go now is held only if a bundle with data, kept or not, will expire, open or close within the minute. A `WAIT` that can go isn't held for a night that's about to open.
- A shutdown ends a hold in silence. A held call that's reset pays for no reply, but one that's closed cleanly does, since the laptop may only have stopped sending. Input past 96 KB is charged and dropped, and the call then ends after the held reply.

### What counts for later
- Only spare data counts toward the budget or the night's room, and the reserve comes out of it. Spending doesn't lower the figure that she keeps.
- While a bundle that has kept bytes left is valid, it *holds up* every bundle that's spent after it. Two that tie don't hold each other up.
- A bundle that's held up at the moment when it's next valid, which may be now, *opens* at the start of its first unbroken hour in which it's valid and nothing holds it up. If that hour never comes, it doesn't count. Any other bundle opens when it's next valid, and counts however short that is. The report lists a bundle as `now` while it's valid, held up or not.
- Waiting for the next bundle to open is reckoned at a second reserve, plus what pieces can use now but not then, up to one piece and a reserve. That's a little more than it really costs, so a lesson that would only just have fitted can be deferred by day, and fit once it's night.
- A lesson may be started by day that only the night can finish. Retries, other calls and a second wait aren't foreseen, and any of them can defer a lesson that was started. Its pieces stay confirmed.

### Rankings, dates and the night
- A lesson that several grades rank takes its best place, and is sent once.
- A date belongs to one school, may be in the past, and outlasts rankings. It has passed from its own moment on. Lessons with the same date, or with none, keep the lessons' order.
- A bundle is worth waiting for if it has spare data, is `later`, will open, and expires before every `now` bundle with spare data, or together with one that has no hours. The *night* is those that open next. Its *room* is their spare data, less twice the reserve, however long it's open and even if a lesson's date falls before it ends.
- A lesson *can be finished now* if the data that pieces can use now, less the reserve, covers it. A lesson with no date is never too late, and no opening is in time for it.
- Extras go only to usable lessons, in the lessons' order and then by name, and only if the whole file fits in the budget left by the extras that wait ahead of it. One waits if the night is in time for its lesson, and it fits in the room that those have left. No extra behind the first that doesn't wait is looked at. Extras may use data that's too little for any deferred lesson.

### Reports
- A report lists only lessons that are ranked now, as things stand once it's paid for. It lists the bundles that are valid or will be, even empty ones. An empty bundle still has its name, and its place among the 100, until it expires.
- A piece counts as a retry if it or a later piece of its file has been sent before.

### Files
- A file is passed over if the piece that the laptop needs next can't be read for any reason, or if that piece or the file's size has changed. A call reads a piece at these times, and finds no other change before that piece's turn.
  - When it signs in, and before it charges or answers anything, it reads the next piece of each ranked lesson's missing essentials. If the laptop still needs one that couldn't be read, its file is passed over from the call's first choice or report.
  - Just before a choice or a report, it reads any such piece that it hasn't looked at, as after a `RANK` or a `HAVE`, and judges it as it is then. A piece that follows one which this call has read to send is left for its own turn.
  - Before `WAIT`, and again after a hold, it reads the piece that would be next, and then the next piece of everything that waits, in order. What waits isn't read while no valid bundle has data, kept or not.
- Once the laptop says that it has a file that was passed over, its lesson is no longer `unavailable`, and its other essentials are sent.
- `HAVE` for a file that has left the library gets `ERR missing`, but a lower count is still saved, in case the file comes back.
