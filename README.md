# Lessons on a Data Allowance

This TCP server chooses which lesson files a remote school should download within its prepaid data bundles. The head teacher tells it her bundles, and ranks the lessons for each grade. It sends her laptop the lessons that it can finish, a piece at a time, and chooses again before each piece, as retries eat the allowance. She ends with a list of usable lessons and remaining data.

## Running it
The server runs on Linux or macOS, where the system says whether a reply has arrived. Each lesson is a folder in its library, with its files in `essential/` and, if it has any extras, `extra/`. These commands build the server, make a library of two lessons, and serve it to one school:

    stet build
    mkdir -p library/sums/essential library/sums/extra library/film/essential
    echo '2 + 2 = ?' > library/sums/essential/sheet.txt
    echo 'Huk, iskay, kimsa' > library/sums/extra/song.txt
    head -c 900000 /dev/zero > library/film/essential/condor.mp4
    TOKENS=pampa:token-of-the-pampa-school tmp/main --listen 127.0.0.1:7000 --library library

Once it says that it's listening, play the laptop in another terminal, with bash. She adds a bundle, ranks the lessons for third grade, and confirms each piece as she asks for the next:

    exec 3<>/dev/tcp/127.0.0.1/7000
    printf '%s\n' 'HELLO token-of-the-pampa-school' 'BUNDLE week 50000 2040-01-01T00:00:00-05:00' \
      'RANK third film sums' NEXT 'NEXT ca98a4ed7232d997 1' 'NEXT f5c156060266feea 1' >&3
    sed /^END/q <&3

The film is her first choice, but it can't be finished, so she gets the sums:

    OK
    OK
    PIECE ca98a4ed7232d997 0 1 10 6ca8d350 sums/essential/sheet.txt
    2 + 2 = ?
    PIECE f5c156060266feea 0 1 18 66cc1c47 sums/extra/song.txt
    Huk, iskay, kimsa
    DONE
    LESSON third film deferred needs 1025531
    LESSON third sums usable extras 1/1
    BUNDLE week 47373 of 50000 now until 2040-01-01T05:00:00Z
    RETRIES 0
    END

`TOKENS` has a `school:token` pair for each school, with commas between them. Make each token from 16 random bytes. The server refuses to start if one is over 100 bytes.

Balances, what she keeps, rankings, dates and progress are saved in `data`, or in the folder that `--data` names. After the first start, set `DATA_THERE=1`, and the server refuses to start if that folder is missing. Without it, the server would begin afresh, and take each repeated bundle as full.

The library is read at startup, so a new or changed lesson needs a restart. Hidden files are ignored. Any other misplaced file, or a lesson with no essential file, stops the server from starting.

## How it chooses
- A bundle's *spare* data is what it has left, less any that she *keeps* for her phone. Only spare data pays for pieces.
- The *reserve* is enough data for the longest report that the school could get, and for one more call. A download leaves it untouched, so that she gets her list.
- The *budget* is what lessons may spend. It's the spare data that pieces can use now or later, less the reserve and what it would cost to wait for the later part. It's never less than what they can use now, less the reserve.
- The *lessons' order* has every grade's first choice before any grade's second, and the cheapest to finish first among equals. In that order, a lesson is *selected* if its missing essentials fit in what's left of the budget, and is *deferred* if they don't.
- The selected lessons' essentials are sent before any extra. A lesson is *usable* once the laptop has all of its essentials.
- Before it chooses, a call *clears* the next piece of every missing essential, so that no data is set aside for a file that has gone. A piece is cleared once the call has read it, or has read the one before it to send. A file that can't be read is *passed over* for the rest of that call.

## Dates and the night
A lesson with no date comes as soon as it can, even on the month's data. Say when it's needed, and the server leaves it for a night bundle that would otherwise expire first. To see that, stop the server, remove `data`, and start it again. While it's day in Peru, from 11:00 to 03:59 UTC, ask for the film by 8:00 on 2 January:

    exec 3<>/dev/tcp/127.0.0.1/7000
    printf '%s\n' 'HELLO token-of-the-pampa-school' 'BUNDLE month 2000000 2040-01-31T00:00:00-05:00' \
      'BUNDLE night 3000000 2040-01-04T06:00:00-05:00 23:00-06:00 -05:00' \
      'RANK third film' 'DUE 2040-01-02T08:00:00-05:00 film' NEXT >&3
    sed /^END/q <&3

After four `OK`s, she gets no piece, and keeps her month:

    WAIT
    LESSON third film awaiting needs 1025531
    BUNDLE night 3000000 of 3000000 later until 2040-01-04T11:00:00Z
    BUNDLE month 1997433 of 2000000 now until 2040-01-31T05:00:00Z
    RETRIES 0
    END

**The laptop has to call again at night,** and send `NEXT`. The server never calls it. If she misses the night, and no other is in time, her next call gets the lesson by day.

- A lesson waits if the night opens at least an hour before its date, which is *in time*, and has *room* for it after the lessons that wait ahead of it. One that's too large is sent by day until the rest fits.
- Waiting doesn't book the night. An `awaiting` lesson can still be deferred, as when a better-ranked one that didn't quite fit by day does fit at night.
- A lesson is *too late* if it can't be finished now, and no bundle with more than she keeps opens an hour or more before its date. It still comes when it can, and waits for the night if there's room.
- Of the lessons that don't wait, those that can be finished now go first, and then the dates decide: those still to come, then those that have passed, each with the earliest first, and then no date. A date never changes which lessons are selected, even once it has passed.
- No extra is sent while a lesson waits. After that, a dated lesson's extras wait for the night too, if it's in time and they fit.

## Keeping some for the phone
If the laptop shares the phone's bundles, `KEEP month 1000000` sets a megabyte of the month aside. No piece is paid for with it, and lessons are chosen as if it weren't there. `KEEP month 0` gives it back.

- The figure may be more than is left, and then she keeps all of it. It lasts until she replaces it or the bundle expires.
- Requests and reports are still charged, even to kept bytes, so she gets her report when she has kept everything. Its `BUNDLE` lines give all that's left, kept or not.
- Bundles *tie* if they expire together, and both or neither have hours. Every charge takes the spare data of all those that can pay it before any of their kept bytes. **A carrier may split the charge between them differently,** and so take kept bytes that the server counts as still there. `LEFT` corrects a bundle that has less than the server thinks.
- **Keep bytes in the bundle that expires last.** The carrier spends the soonest bundle first, kept or not. So while a bundle with kept bytes is valid, those that are spent after it pay for no piece. A lesson that needs them stays `selected`, and the download ends with `WAIT` until the kept bytes have expired or their hours have ended. It's `deferred` unless those bundles will then have an unbroken hour, within their hours and before they expire, with no kept bytes ahead of them.

NOTES.md has the exact rules for dates, the night and kept bytes.

## The protocol
A request is a line of words, and gets one reply. A line that's over 4,096 bytes, both as it's sent and with its accents joined, ends the call. Once a call has signed in, it's charged for all that the server sends or receives until it closes the connection, even for lines that are never answered. **If the bundles that are valid can't pay for a reply, the request still takes effect, but the server hangs up in silence.** So on a first call, begin with a bundle that's valid now.

**A laptop should wait five minutes for a reply** before it gives up. In the minute before a bundle expires, opens or closes, the server may hold the call open and send nothing. The request takes effect and is charged when it arrives, and the reply is chosen and paid for as soon as it can go. It then has a minute to arrive. If no bundle can pay by then, or the hold has lasted three minutes, the call ends in silence. Don't repeat a request while you wait.

| Request | Meaning | Reply |
|-|-|-|
| `HELLO token` | Begins every call. A wrong token ends it. | none |
| `BUNDLE name bytes expires` | Adds a bundle. `expires` is in RFC 3339. Repeating it changes nothing. | `OK` |
| `BUNDLE name bytes expires 23:00-06:00 -05:00` | The same, for one that's valid only in those local hours, at that offset from UTC. | `OK` |
| `LEFT name bytes` | Lowers a bundle to the carrier's figure. 0 cancels one that was a mistake. | `OK` |
| `KEEP name bytes` | Says how much of a bundle isn't for lessons or extras, in place of any earlier figure. 0 keeps nothing. | `OK` |
| `RANK grade lesson…` | Replaces a grade's ranking, best first. With no lessons, removes the grade. | `OK` |
| `DUE time lesson…` | Says when 1 to 50 lessons are needed, in RFC 3339. They needn't be ranked. | `OK` |
| `DUE none lesson…` | Clears their dates. | `OK` |
| `HAVE id n` | The laptop has exactly the first n pieces of that file. | `OK` |
| `NEXT`, `NEXT id n` | Asks for a piece. The second form does a `HAVE` first. | a piece or a report |
| `REPORT` | Asks for the report. | a report |

**A piece** is the line `PIECE id index count length crc32 path`, and then `length` bytes, 16,384 at most. The index starts at 0, and the CRC is in hex. The laptop checks the piece, saves it, and sends `NEXT id index+1`. If the piece is damaged, it sends `NEXT`, and pays for the retry. After a broken call, it begins with its last confirmation. If a piece isn't the one that it needs of that file, it sends `NEXT id n` with its own count. A new version of a file has a new id. When the laptop deletes or overwrites a file, it sends `HAVE id 0`.

**A file that has changed or gone** since the server started is logged and passed over, at no cost. If it's an essential, its lesson's share of the data goes to the others. If the piece of it that the laptop needs next had already gone or changed when the call began, that's so in all of the call's choices and reports. Other changes are found when the call comes to them. Its confirmed pieces are kept, and each new call tries it again. A new version needs a restart.

**A report** begins with `DONE` if nothing more can be finished, `WAIT` if the rest needs a bundle that isn't valid yet or is behind kept bytes, or is left for the night, or `REPORT` if it was asked for. It ends with `END`. Its amounts are in bytes, with headers, and its words may have several spaces between them.
- `LESSON grade name` is followed by `usable extras held/all`, by `selected needs N`, by `too-late needs N` if it's selected but too late for its date, by `awaiting needs N` if it otherwise waits for the night, by `deferred needs N` if it doesn't fit, by `unavailable` if this call has passed over an essential that the laptop lacks, or by `withdrawn` if it has left the library.
- `BUNDLE name left of size now|later until expiry` says what's left, kept or not, and when that's valid.
- `RETRIES N` is what sending pieces again has cost for the ranked lessons.

**A rejection** is `ERR` and one of these words.
- `command` means that the line isn't a command, and ends the call.
- `bad` means that an argument is missing, malformed or out of range.
- `missing` means that there's no such bundle, lesson or file.
- `exists` means that a different bundle already has that name.
- `expired` means that the bundle has already expired.
- `full` means that the school has too many bundles or grades.

**A name** has up to 64 bytes of letters, digits, dots, dashes and underscores, and doesn't begin with a dot. Text that isn't a name, but becomes one when its accents are joined to their letters (Unicode's NFC), is that joined name: in the library, in requests, in replies and for a file's id. If two entries of one folder come to the same name, the server refuses to start, and names it. A school may have 100 bundles of up to 10^12 bytes, and 20 grades of 50 lessons.

The protocol isn't encrypted, so anyone who can watch the link can read the token.

## Known limits
These are as the teacher would meet them.

**My data and my dates**
- If I keep bytes in one bundle, no bundle that expires later pays for a lesson while those bytes are valid. So if I buy next month early, the report says `WAIT` and lists both bundles as `now`, without saying why or until when.
- A lesson may be started on a bundle that I can't use for long enough to finish it. A bundle that's clear of kept bytes when its hours begin needs no unbroken hour, even if they get ahead of it a minute later. One that does wait behind them needs only an hour, which may be too short on my link.
- If my data covers only one lesson, I get the better-ranked one, even if its date has passed and the other is due today.
- A lesson that's `awaiting` can miss its date by weeks. Another with an earlier date can take my day's data, and then take the night too, if that date hasn't passed.
- If I keep asking while I wait, each call costs data, and that can defer a lesson that I've started.
- If I send `KEEP` for a bundle that has expired, I may still get `OK`, and a new bundle with that name keeps nothing. I have to send it after the new `BUNDLE`.

**My reports**
- When a lesson only just fits, `WAIT` can list it as `deferred`, though the night would finish it.
- A lesson that can't come in time is listed as `selected`, and not as `too-late`, if even a nearly empty bundle opens in time.
- If a download runs into my only bundle's last minute, I get no report.
- A report that takes over a minute on my link never arrives, and I pay for each try. One for 1,000 lessons can be 67 KB.

**My laptop and the library**
- If my laptop is wiped or replaced, the server still lists my lessons as `usable`, and sends nothing. `HAVE id 0` would get a file back, but no request lists the ids or starts afresh.
- If I download on several calls at once, each is sent the same pieces, and I pay for them all.
- I pay twice for a file that two lessons share, and pay for a lesson again if its folder is renamed.
- If a lesson's file goes during my call, or is damaged past its next piece, I may pay for much of the lesson before it turns out to be `unavailable`.
- If thousands of my extras have gone from the library, one `NEXT` can take minutes. With 30,000 it took 207 seconds, so a few more would outlast my laptop's five minutes.
- The server won't start if the library's folder has a `lost+found` in it, as the top of a disk often does.

## What's proved
`stet prove` proves these rules for every input. The proofs trust Stet's store and listener, and say nothing of a request that panics. Costs are the server's own estimates, and a real carrier's count can differ, as NOTES.md explains. Each rule is about one reply or one step, so none says that a lesson is ever finished, or comes by its date.

**Paying**
- A reply other than a piece can be paid for exactly when the valid bundles cover it and its estimated headers. For a piece, only the data that pieces can use counts. That school's bundles then lose exactly that much.
- A bundle that pays for a reply is within its hours, and unexpired, for the whole minute that the reply has to arrive.
- For a request or a reply, a bundle is only spent once every one that can pay and expires sooner is empty.
- Whenever in its minute a reply travels, no valid bundle that expires sooner than the one that paid has data left. Nothing is sent in the minute before a bundle with data expires.
- If a reply can't go, and a bundle with data will expire, open or close within the minute, the server decides to hold the call and not to hang up.
- Adding, lowering or spending never refills a bundle. A new one is accepted if it's unexpired, its name is free and there's room, and it leaves the other unexpired ones as they were.
- The server sends only replies that were paid for, and none twice for one payment.
- A call's next reply isn't paid for until the system says that its last has arrived. If a reply is still on its way when the call ends, the connection is reset, which drops it.

**Choosing**
- The selected lessons fit the budget together, and one is deferred only if it doesn't fit after those ahead of it.
- A piece that's sent is the first that the laptop hasn't confirmed, of a ranked lesson's file. It's never from a file that the call has passed over, or from an *unavailable* lesson, which lacks such an essential.
- If the piece is of an essential, the rest of that lesson fits the budget. If it's of an extra, the rest of that file fits, its lesson is usable, and no unfinished ranked lesson that's available fits.
- The server says `DONE` only when no unfinished ranked lesson fits the budget, apart from those that are unavailable.
- No piece or report is sent until the call has cleared the next piece of every missing essential, of each ranked lesson that isn't unavailable.

**Dates and the night**
- A well-formed `DUE` is accepted exactly when its lessons are in the library. It then sets or clears just their dates, and a refused one changes none. The rules below go by those saved dates.
- A selected, unfinished lesson waits exactly when two things hold: it's too late or the night is in time, and it fits in the night's room after those that wait ahead of it. So they all fit together, and one that she could have now waits only for a night that opens at least an hour before its date.
- No piece is sent of a lesson that waits, and no extra while one does.
- If any selected, unfinished lesson doesn't wait, one of those is chosen: first those that can be finished now, then a date that's still to come, and then the earliest date. So a date that has passed never goes ahead of a selected lesson that she could finish now, that doesn't wait, and whose date is still to come.
- The extras that wait fit together in the night's room and in the budget, and the night is in time for each. One that's sent couldn't have waited behind them, and leaves them their share of the budget.
- The night is still to come. As balances stand, the data that pieces can use when it opens covers its room and two reserves, though that counts all-day bundles too.

**Kept bytes**
- Paying for a piece leaves every bundle all the kept bytes that it had, and is still soonest first. The request that confirms it is charged like any other.
- A request or a reply takes a bundle's kept bytes only once every bundle that ties with it, and can pay, has no spare data left.
- What pieces can use, now or later, is never more than the bundles' spare data. With nothing kept, they can use every bundle that's valid now.
- If kept bytes put off a bundle's opening, it's then valid for a whole hour, in which no bundle with kept bytes that's spent before it is valid.
- A well-formed `KEEP` is accepted exactly when the school has that bundle, and sets just that figure. A refused one changes none. Lowering a bundle, adding it again and paying leave the figures alone, and a new bundle keeps nothing.

**Reporting**
- A piece leaves enough data, on top of what she keeps, for the longest report that the school's rankings and bundles could make, and a fixed amount to confirm it and call again. That data is valid when the piece is paid for, but may expire or close before she asks for the report.
- A report can always be paid for if the longest one's cost is valid.
- A lesson's essentials are found complete exactly when that school's laptop has confirmed all their pieces. A request changes a file's count only to what the laptop says, and a lower count is always believed.

**Schools**
- A call's requests are carried out for the school whose token it gave, and change no other school's bundles, rankings, dates or progress.

## What's only tested
Everything else is only tested, by `stet test --scripts`. That includes these jobs, which the proved rules depend on or stop short of.
- **Paying.** Tests check that what the laptop sends is counted, that a payment is on disk before its reply goes, and that a late reply is dropped on time. They check that `BUNDLE` and `LEFT` do just their one step, and the order of bundles that expire together, beyond the rule for ties above.
- **Holds.** Tests check that the server replies when it can, how soon a held reply goes, the three minutes, and that a held request is carried out and charged once.
- **Choosing.** Tests check that `RANK` saves her ranking, that the lessons' order follows it, the order of extras, and when the server says `WAIT`. They check which bundles count for later and the cost of waiting, which the budget is made from.
- **Files that have gone.** Tests check that a file is passed over just when it can't be read, and just for that call. They check which pieces get cleared, and that files are read when a call begins and before a `WAIT`.
- **Dates and the night.** Tests check which bundles make up the night, how much room they give, and when the next bundle opens, which decides what's too late.
- **Kept bytes.** Tests check which bundles are behind kept bytes, and that pieces can use all the other spare data. They check that a bundle's unbroken hour is its first, that one is found if there is one, and that her figures last through a restart.
- **Reporting.** Tests check the report's words and numbers, and that the fixed amount is enough to confirm a piece and call again.
- **Schools.** Tests check that no reply depends on another school, and which school pays for what got no reply.
- **The rest.** Tests check tokens and their limit, parsing, accents, the library, resuming, calls at the same time, and crashes.

src/model.tests plays generated days against a separate model that predicts each piece, each bundle's balance and the report. Those days have lost pieces, broken files, night bundles, dates, kept bytes, ties and new rankings. Another test checks that a carrier with books of its own can charge each reply. src/main.tests runs the whole server on a simulated link, disk and clock, and test/run.stet runs the built server for the largest school.

Two things are checked as the server runs. Each piece is checked against its checksum as it's read, and each report is checked to be the size that was paid for.
