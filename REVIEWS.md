# Reviews

## 2027-01-07, of 195a4f4
I found three bugs, each on the built server. The token was `token-of-the-pampa-school`. A *download* is a new call that sends `NEXT`, and confirms each piece until it gets a report.

**Tried.** On the built server: ties, far dates, odd names and figures, empty files, links, pipes and files cut short, a stranger, another school, six downloads at once, kills in mid-download, a second server on the same data, saved data cut short, a hold while a kept bundle expires, and 1,000 ranked lessons. With a stand-in clock and no network: about 30,000 random schools with hours, dates and kept bytes, whose first report matched a model that I wrote, and whose downloads I then followed from one opening to the next.

### Bug 1. One download uses up all that she keeps, if two bundles expire together
The library has `a`, with one essential of 10,000,000 bytes, and `b`, with one of 90,000. Send these, and then download:

    BUNDLE month 100000 2040-01-31T00:00:00Z
    BUNDLE topup 11400000 2040-01-31T00:00:00Z
    KEEP month 100000
    RANK g a b

**Right:** she still has about 100,000 bytes for her phone, and `b` is deferred. The ticket says that kept bytes aren't for lessons, and don't count toward what can be finished. `a` and `b` cost more than the top-up has. With the two `BUNDLE` lines swapped, she does get `b deferred needs 102630`, and 100,000 in the month.

**It did:** `DONE` with both lessons usable, **0 in the month**, and 22,877 in the top-up. With a month of 5 MB, a top-up of 15 MB, the same `KEEP` and twenty 1 MB lessons with extras, it left 0 and 14,700. That's the very complaint that `KEEP` was meant to answer, and nothing warns her.

The ticket does let requests take kept bytes, and NOTES.md says that on a tie they go on the bundle that was added first. But here the kept bytes bought a lesson. And if the carrier spends the month first, as those charges suppose, then it takes the pieces from the kept bytes too, against rule 11.

### Bug 2. Her data goes to a lesson that can't be finished, if a bundle expires a minute after a kept one
The library has `film`, with one essential of 20,000,000 bytes, and `maps`, with one of 3,000,000. One bundle ends at 23:59 and the other at midnight:

    BUNDLE month 5000000 2040-01-30T23:59:00Z
    BUNDLE topup 20000000 2040-01-31T00:00:00Z
    KEEP month 100000
    RANK g film maps

**Right:** `film deferred`, and she gets `maps`, by rule 4. The top-up is held up until its own last minute, in which it pays for no reply, so it can never finish the film. README.md says that such a lesson is `deferred`. That's the answer if the month expires at 23:59:01.

**It did:** sent 262 pieces of the film, and said `WAIT` with `film selected needs 17889500`, `maps deferred` and 114,538 in the month. I followed it through with expiries 70 and 130 seconds away, and a small third bundle to pay for the last report. A call that was held through the month's expiry got no piece, and then `DONE` with both lessons deferred. She had spent 4.9 MB, and had no usable lesson.

### Bug 3. One `NEXT` takes minutes if many extras have gone
Rank 1,000 lessons, in 20 grades of 50, each with one essential and 30 extras of 10 bytes. Download just the essentials. Rename the library's folder, as if its disk had gone, and send `NEXT` on a new call.

**Right:** `DONE` within seconds. The server reads that whole library in 0.2 s at startup.

**It did:** said `DONE` after **207 s** of silence. With 3, 10 and 20 extras a lesson, it took 3, 24 and 96 s. At that rate, about 37 would outlast the five minutes that a laptop waits. Another school was answered at once meanwhile. Only a very large school would meet this.

### For the owner to decide
Each of these follows the written rules, and could still hurt her.
- **Kept bytes shut out every bundle that expires later.** This is the open question in NOTES.md. With 100,000 kept of a 5 MB month, next month's 50 MB paid for nothing. The report says `WAIT`, lists both bundles as `now`, and says neither why nor until when. She'll meet this whenever she buys the next month early.
- **A first choice that she could have had by day can miss its date by weeks.** She has a month of 2,000,000 with 500,000 kept, a night of 1,700,000, and 5,000,000 that outlasts the month. She ranks `maps` (1,200,000, due next morning) before `film` (2,600,000, due tonight, and so too late). By day `maps` is `awaiting`, and the film takes the month. At night the film's earlier date takes the night too. `maps` came 29 days late. README.md warns only of a better-ranked lesson taking the night. I saw this with the stand-in clock.
- **A nearly empty night hides `too-late`.** A film that was due in a day, and needed a bundle that's held up for years, was listed as `selected`, since a night bundle with 1 byte opened in time.
- **A bundle counts in full, however briefly it can be used.** Bug 2 is the extreme. A top-up that outlasts the kept month by five minutes is counted the same way, though a slow link couldn't use much of it.
- **A download that runs into its only bundle's last minute gets no report,** though rule 6 says "always". `REPORT` was held for 58 s, and then the call ended in silence.
- **Downloads at the same time are each sent the same pieces.** Six at once spent 373,380 bytes on retries, and that deferred her first choice.

## 2027-01-07, a second review, of 84e4dec
I found two more bugs, each on the built server with the real clock. The token and *download* are as above. NIGHT stands for `BUNDLE night SIZE 2040-01-04T00:00:00Z HOURS +00:00`, with hours that open in a few minutes. I didn't try the first review's bugs again, since no code has changed.

**Tried,** with nothing wrong: data saved by the builds from before dates and before `KEEP`, 25 shutdowns in mid-download with the charges added up, a disk that refuses writes, the data folder removed in use, 300 idle strangers with few file descriptors, overlong lines, 8,000 requests sent ahead, a leap second, odd `TOKENS`, odd names, nested folders and links in the library, the library swapped for a copy in use, a 5 GB file, 30,000 files, 100 bundles with 67 of them kept, and the first of two waits for a lesson.

### Bug 4. A file that's already been found gone makes the next call abandon a started lesson
The library has `atlas`, `film` and `sums`, with one essential each, of 1,300,000, 4,400,000 and 1,100,000 bytes. Start the server, delete or change the atlas's file, and send:

    BUNDLE month 3000000 2040-01-31T00:00:00Z
    NIGHT, of 3000000
    RANK g atlas film sums
    DUE 2040-01-02T13:00:00Z sums

Download by day. That sends 160 pieces of the film, and rightly says `WAIT`, with `atlas unavailable`, `film selected needs 2025780` and `sums deferred`. Download again once the night has opened.

**Right:** she gets the rest of the film, which the night's 3,000,000 covers. Nothing was retried, and nothing changed between the calls. Rule 8 says that a file that has been found gone never keeps her from another lesson, and rule 4 that her data only goes to a lesson that it can finish. She does get the film if the atlas isn't ranked, or if `sums` has no date.

**It did:** sent all of `sums`, her last choice, and said `DONE` with `atlas unavailable`, **`film deferred needs 2025780`** and 1,747,664 in the night. Her whole month had gone on a film that she can't use.

**A broken call does it too, with no date.** Leave out the `DUE`, hang up after confirming 88 pieces of the film, and download again by day. She got `sums`, and `DONE` with `film deferred needs 3369300`. So that broken call cost her 1.6 MB and the film, where rule 5 allows one piece. With no break, or a break after 94 pieces, she gets the film that night.

### Bug 5. Minor: `WAIT` lists the lesson that it's waiting for as `deferred`
The library has `film`, with one essential of 200,000 bytes. Send these, and download by day:

    BUNDLE month 100000 2040-01-31T00:00:00Z
    NIGHT, of 133700
    RANK g film

**Right:** `WAIT` with `film selected`. README.md says that `deferred` means that it doesn't fit, but it does: the night's download finished it. NOTES.md lets a lesson that only just fits be deferred, but this one was started, and there was no retry or other call.

**It did:** sent 5 pieces, and said `WAIT` with `film deferred needs 134704` as the only lesson. If she believes that line, she won't call at night, and the month is wasted. It takes a very close fit. Nights of 133,650 to 133,800 did it, and 133,600 and 133,850 didn't.

### For the owner to decide
Each of these follows the written rules, and could still hurt her.
- **A wiped or new laptop can't get its lessons back.** The server sends nothing, and lists them as `usable`. The cure is `HAVE id 0`, but the ids were lost with the laptop, and no request lists them or starts afresh.
- **A date that has passed beats one that can still be met.** She has 1,500,000 by day, and a night in eight hours. Her first choice is due in three hours, and her second still has last month's date. Each is 1,000,000. The second took the month, and the first became `too-late`.
- **A lesson's first file is paid for though its second has gone.** With a 4 MB film and a missing 100-byte sheet, 4.5 MB of a 5 MB month went on the film. Then the lesson was `unavailable`, and her 1 MB second choice was deferred.
- **Asking again while she waits can cost her the lesson.** With bug 5's input, a night of 134,000 and a second choice of 50,000, three more `NEXT`s by day cost about 1,260 each. At night she got the second choice, and the started film was deferred.
- **The same content is paid for again under another path.** A 1 MB video that two lessons share was counted twice, which deferred the second. Renaming a lesson's folder sends all of it again.
- **`KEEP` for a bundle that has expired can get `OK`.** She sent `KEEP month 1000000` just before the new month's `BUNDLE`, and not after it. Both got `OK`, and a download left her 78,617.
- **A long report never arrives on a slow link, and each try is charged.** One for 1,000 lessons was 67 KB. Read at 1 KB a second, it was cut off after a minute, and cost 76 KB.
- **An accent that's stored as a separate character stops the server from starting.** Macs can write `canción.txt` that way. The message says that a name must be letters, which it seems to be. A `lost+found` folder stops it too.
