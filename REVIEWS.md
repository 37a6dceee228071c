# Reviews

## 2027-01-07, of 195a4f4
I found three bugs, each on the built server. The token was `token-of-the-pampa-school`. A *download* is a new call that sends `NEXT`, and confirms each piece until it gets a report.

**Tried.** On the built server: ties, far dates, odd names and figures, empty files, links, pipes and files cut short, a stranger, another school, six downloads at once, kills in mid-download, a second server on the same data, saved data cut short, a hold while a kept bundle expires, and 1,000 ranked lessons. With a stand-in clock and no network: about 30,000 random schools with hours, dates and kept bytes, whose first report matched a model that I wrote, and whose downloads I then followed from one opening to the next.

### Bug 1. One download uses up all that she keeps, if two bundles expire together
The library has `a`, with one essential of 10,000,000 bytes, and `b`, with one of 90,000. Send these, and then download:

    BUNDLE month 100000 2040-01-31T00:00:00Z
    BUNDLE topup 11400000 2040-01-31T00:00:00Z
    KEEP month 100000
    RANK g a b

**Right:** she still has about 100,000 bytes for her phone, and `b` is deferred. The ticket says that kept bytes aren't for lessons, and don't count toward what can be finished. `a` and `b` cost more than the top-up has. With the two `BUNDLE` lines swapped, she does get `b deferred needs 102630`, and 100,000 in the month.

**It did:** `DONE` with both lessons usable, **0 in the month**, and 22,877 in the top-up. With a month of 5 MB, a top-up of 15 MB, the same `KEEP` and twenty 1 MB lessons with extras, it left 0 and 14,700. That's the very complaint that `KEEP` was meant to answer, and nothing warns her.

The ticket does let requests take kept bytes, and NOTES.md says that on a tie they go on the bundle that was added first. But here the kept bytes bought a lesson. And if the carrier spends the month first, as those charges suppose, then it takes the pieces from the kept bytes too, against rule 11.

### Bug 2. Her data goes to a lesson that can't be finished, if a bundle expires a minute after a kept one
The library has `film`, with one essential of 20,000,000 bytes, and `maps`, with one of 3,000,000. One bundle ends at 23:59 and the other at midnight:

    BUNDLE month 5000000 2040-01-30T23:59:00Z
    BUNDLE topup 20000000 2040-01-31T00:00:00Z
    KEEP month 100000
    RANK g film maps

**Right:** `film deferred`, and she gets `maps`, by rule 4. The top-up is held up until its own last minute, in which it pays for no reply, so it can never finish the film. README.md says that such a lesson is `deferred`. That's the answer if the month expires at 23:59:01.

**It did:** sent 262 pieces of the film, and said `WAIT` with `film selected needs 17889500`, `maps deferred` and 114,538 in the month. I followed it through with expiries 70 and 130 seconds away, and a small third bundle to pay for the last report. A call that was held through the month's expiry got no piece, and then `DONE` with both lessons deferred. She had spent 4.9 MB, and had no usable lesson.

### Bug 3. One `NEXT` takes minutes if many extras have gone
Rank 1,000 lessons, in 20 grades of 50, each with one essential and 30 extras of 10 bytes. Download just the essentials. Rename the library's folder, as if its disk had gone, and send `NEXT` on a new call.

**Right:** `DONE` within seconds. The server reads that whole library in 0.2 s at startup.

**It did:** said `DONE` after **207 s** of silence. With 3, 10 and 20 extras a lesson, it took 3, 24 and 96 s. At that rate, about 37 would outlast the five minutes that a laptop waits. Another school was answered at once meanwhile. Only a very large school would meet this.

### For the owner to decide
Each of these follows the written rules, and could still hurt her.
- **Kept bytes shut out every bundle that expires later.** This is the open question in NOTES.md. With 100,000 kept of a 5 MB month, next month's 50 MB paid for nothing. The report says `WAIT`, lists both bundles as `now`, and says neither why nor until when. She'll meet this whenever she buys the next month early.
- **A first choice that she could have had by day can miss its date by weeks.** She has a month of 2,000,000 with 500,000 kept, a night of 1,700,000, and 5,000,000 that outlasts the month. She ranks `maps` (1,200,000, due next morning) before `film` (2,600,000, due tonight, and so too late). By day `maps` is `awaiting`, and the film takes the month. At night the film's earlier date takes the night too. `maps` came 29 days late. README.md warns only of a better-ranked lesson taking the night. I saw this with the stand-in clock.
- **A nearly empty night hides `too-late`.** A film that was due in a day, and needed a bundle that's held up for years, was listed as `selected`, since a night bundle with 1 byte opened in time.
- **A bundle counts in full, however briefly it can be used.** Bug 2 is the extreme. A top-up that outlasts the kept month by five minutes is counted the same way, though a slow link couldn't use much of it.
- **A download that runs into its only bundle's last minute gets no report,** though rule 6 says "always". `REPORT` was held for 58 s, and then the call ended in silence.
- **Downloads at the same time are each sent the same pieces.** Six at once spent 373,380 bytes on retries, and that deferred her first choice.
