# Notes

## What must always hold
1. I'm never sent more than my bundles can pay for at that moment, counting headers and retries, even if the server crashes.
2. The bundle that expires soonest is spent first. A reply is never charged to one bundle if, at any moment while it may travel, a valid one that expires sooner still has data, kept or not.
3. No extra is sent while a selected lesson still lacks an essential file, even a lesson that waits for the night.
4. My data only goes to a lesson that it can finish, and a lesson is only deferred if it can't be finished after the ones ahead of it.
5. A broken call costs me one piece at most, and the next call goes on from there.
6. A lesson is listed as usable only when my laptop has all of its essential files, and a download always leaves enough data to send me that list.
7. Nobody else can spend my data.
8. A file that the server can't send never keeps me from a lesson that it can, once it's found. One that had gone before I called never takes data from a lesson that I can have.
9. No data goes to a lesson or an extra while it waits.
10. A lesson that I could have now waits only for a night that's in time for it, and has room for everything that waits.
11. No piece is paid for with bytes that I keep, and they pay for nothing while a bundle that ties with theirs could pay from its spare data.
12. Among the selected lessons, one whose date has passed never goes ahead of one that I could finish now, that doesn't wait, and whose date is still to come.

## Other rules
- The server goes by its own estimate of what the carrier counts. It can't see packets that TCP repeats, or calls that break before they sign in, and `LEFT` corrects for those. That figure is taken as what's left at that moment, so one from before the call should leave out about 750 bytes for signing in.
- A message costs its size, plus 144 bytes for each 1,200 or part of that. A call costs 576 more. A request is charged as if it ended in CR LF.
- A request that costs more than the valid bundles have left empties them, and no debt is kept. Every call is charged, even one over some other link. What arrives is charged at once, even a bare sign-in, part of a line, or up to 96 KB of requests that are sent ahead. But what arrives while the server is waiting for a late reply is charged when that wait ends, to the bundles that are valid then.
- When the server ends a call, it goes on reading and charging until the laptop hangs up or is quiet for 2 s, and for about 8 s at most. A charge for what got no reply is lost if the server crashes first, or if its disk fails for more than about 8 s.
- A bundle is valid from when it's added. It pays for no reply in the last minute before it expires or its hours end, so a download that runs into that stops with no report, unless another bundle is valid afterward. What the laptop sends in that minute is still charged to it.
- No reply is sent in the minute before a bundle with data expires, even a night bundle that expires by day. Nor is one sent in the minute before a bundle's hours begin or end, if that bundle has data and expires no later than some valid bundle that has data.
- A reply that can't go now is held only if a bundle with data will expire, open or close within the minute. A `WAIT` that can go isn't held for a night that's about to open. A hold doesn't use up the laptop's minute, and a shutdown ends it in silence.
- What arrives during a hold is charged within a quarter of a second, to the bundles that are valid then. Past 96 KB it's charged and dropped, and the call ends after the held reply.
- A held call that's reset pays for no reply. One that's closed cleanly still does, since the laptop may only have stopped sending.
- If two bundles expire together, one with limited hours is spent first. If both or neither have hours, they *tie*. A charge takes the spare data of all the tied bundles that can pay it, and then their kept bytes, each in the order that they were added.
- A bundle's *spare* data is what it has left beyond the figure that she keeps. Only that pays for pieces, or counts toward what can be finished or the night's room, and the reserve comes out of it. Requests and other replies are charged to all that's left, and the rules for pauses and holds go by that too.
- The figure lasts through restarts, `LEFT` and a repeated `BUNDLE`, and spending doesn't lower it. A new bundle keeps nothing, whatever its name.
- While a bundle that has kept bytes left is valid, it *holds up* every bundle that's spent after it, and those pay for no piece, since the soonest is spent first. Two that tie don't hold each other up.
- A bundle has to wait behind kept bytes if it's held up at the moment when it's next valid, which may be now. It *opens* at the start of its first unbroken hour, within its hours and before it expires, in which nothing holds it up. Its spare data counts for later, as a night's does, or not at all if that hour never comes. A bundle that pieces can use now, or when its hours next begin, counts however short that is, and needs no unbroken hour. The report still lists it as `now` while it's valid.
- A laptop has a minute from each reply's payment to receive it and send its next request. Then the call ends, and whatever hasn't arrived is dropped. A reply that's paid for and lost isn't refunded.
- A request that's sent ahead isn't carried out until the reply before it has arrived.
- Lessons are selected against all the spare data that pieces can use now or later, less a reserve for one report and one more call. Waiting for the next bundle to open is reckoned at a second reserve, plus what pieces can use now but not then, up to one piece and a reserve. So a lesson that would only just have fitted can be deferred. Retries, other calls and a second wait aren't foreseen, and any of them can defer a lesson that was started. Its pieces are kept.
- A lesson may be started by day that only the night can finish.
- Every grade's first choice comes before any grade's second. Among lessons at the same place in their grades, the cheapest to finish comes first. A lesson that several grades rank takes its best place, and is sent once.
- A date belongs to one school, may be in the past, and outlasts restarts and rankings. It changes neither the reserve nor which lessons are selected, even once it has passed.
- A bundle is worth waiting for if it has spare data, is `later`, will open, and expires before every `now` bundle with spare data, or together with one that has no hours. The *night* is those that open next. Its *room* is their spare data, less twice the reserve. An opening is *in time* for a lesson if it's at least an hour before its date, and never if it has none.
- A selected, unfinished lesson with a date is *too late* if the data that pieces can use now, less the reserve, can't finish it, and no bundle with spare data opens in time. It still comes when it can.
- In the lessons' order, a selected, unfinished one *waits* if it's too late or the night is in time for it, and all that it needs fits in the room left by those that wait ahead of it.
- Waiting doesn't book the night. By day the budget allows a little more for the wait than it really costs, so a better-ranked lesson that was only just deferred can fit once it's night, and take the place of one that was `awaiting`.
- A report says `too-late` and `awaiting` as things stand once it's paid for.
- A night's room doesn't depend on how long it's open, and a lesson's date may fall before the night ends.
- Of the selected lessons that don't wait, those that can be finished with the data that pieces can use now are sent first. Within each group, dates that are still to come go first, then dates that have passed, and then no date. A date has passed from its own moment on. Within each of those the earliest goes first. Ties keep the lessons' order.
- Extras go only to usable lessons, in the lessons' order and then by name, and only if the whole file fits in the budget left by the extras that wait ahead of it. One waits if the night is in time for its lesson, and it fits in the room that those have left, and no extra behind the first that doesn't wait is looked at. They may use data that's too little for any deferred lesson.
- The report lists only lessons that are ranked now, and bundles that are valid or will be, even empty ones. An empty bundle also keeps its name, and its place among the 100, until it expires.
- A piece counts as a retry if it or a later piece of its file has been sent before.
- `HAVE` for a file that has left the library gets `ERR missing`, but a lower count is still saved, in case the file comes back.
- A file is passed over if its next piece can't be read for any reason, or the file's size or that piece has changed. Before `WAIT`, the piece that would be next is checked, and then the next piece of everything that waits, in order, so she never waits for a file that has gone. What waits isn't checked while no valid bundle has data, kept or not, and is checked again after a hold.
- When a call signs in, the server reads the next piece of each ranked lesson's missing essentials, before it charges or answers anything. If the laptop still needs a piece that couldn't be read, its file is passed over from the call's first choice or report. A piece that's only needed after a `RANK`, or after a count other than the one that confirms this call's last piece of that file, is read just before the next choice or report, and judged as it is then.
- Any other change isn't found before its piece's turn, so data can go on a lesson's earlier pieces before a later one turns out to be gone.
- Once the laptop says that it has a file that was passed over, its lesson is no longer `unavailable`, and its other essentials are sent.
- A request that's over 4,096 bytes, both as it's sent and with its accents joined, ends the call. It's charged as it was sent.
- The library is read at startup, so a new or changed lesson needs a restart. Hidden files are ignored, and any other misplaced file, or a lesson with no essential file, stops the server from starting.
