# Notes

## Open questions
- **What will the carrier really count?** The spec says "headers and retries". The server counts both directions, with an estimate of the TCP and IP headers, and charges again for each piece that it sends again. It can't see packets that TCP itself repeats, or calls that break before they sign in. So the teacher can lower a bundle to the carrier's own figure.
- **Should a lesson be started by day if only the night bundle can finish it?** Here it is, since the day's data could otherwise go on extras. If the laptop then doesn't call at night, that lesson stays unfinished.
- **How do the grades share the data?** The spec ranks lessons only within a grade. Here every grade's first choice comes before any grade's second.

## What must always hold
1. I'm never sent more than my bundles can pay for at that moment, counting headers and retries, even if the server crashes.
2. The bundle that expires soonest is spent first.
3. No extra is sent while a selected lesson still lacks an essential file.
4. My data only goes to a lesson that it can finish, and a lesson is only passed over if it can't be finished after the ones ahead of it.
5. A broken call costs me one piece at most, and the next call goes on from there.
6. A lesson is listed as usable only when my laptop has all of its essential files, and a download always leaves enough data to send me that list.
7. Nobody else can spend my data.
