# Notes

## Open questions
None.

## Rules that must always hold
1. If I'm told that a train is first to my station, nothing that leaves later gets me there sooner.
2. If I'm told to change trains, I have the time that it takes to reach the other platform.
3. I'm never told that my train is overtaken at a stop that the two trains' times rule out.
4. I hear the same stops in Japanese and in English, in the same order and for the same purpose.
5. I never hear two announcements at once on a platform, nor one for a train that has left. While a
   warning holds the platform I hear nothing else, not even a melody.
6. When time is short, only optional sentences are dropped. If a train can't be announced at all,
   the staff are told.
7. Each warning that's due is heard whole, in both languages, before its train gets there, or the
   staff are told.
8. A melody that's played is whole, begins once its train's announcement is over, and ends just as
   the train leaves. A train that's announced without `--melody` is still announced with it.
9. A playlist never calls for a phrase that hasn't been recorded, and every such phrase is listed.
   The melody isn't a phrase.
10. No playlist is written from a timetable that has two trains at one platform at once, even if one
    only runs through beside it, or that has a train with over two hours between one of its times
    and the next. No other timetable is refused for either reason.

## Other rules
SPEC.md and README.md don't give these. The owner decided those that are marked "(owner)".

### Reading the sheets
- The line is one row of stations, and each train runs one way along it. There are no branches,
  loops, or trains that split or join (owner).
- A train that runs across 03:00, where the day ends, is refused (owner). So is a timetable with no
  trains. A sheet that may have been cut short isn't questioned (owner).
- A type that's given on a `pass` or `pass 2` row applies from the train's next stop.
- Only the first mistake in the sheets is reported.
  - A gap of over two hours is named ahead of a later row that's out of order, since one mistyped
    time can cause both. If the later time's own row goes the wrong way, that's named instead.
  - Clashes are looked for once every train's own rows make sense. The one that's named is the
    earliest at the first platform in stations.csv that has one.
  - Missing `pass` rows are looked for once patterns.csv has been read. The one that's named is the
    first on the way of the first train that lacks one.

### First trains and changes
- A journey counts against "first" even if it doubles back or starts on this same train, and so does
  an earlier train that's still in the station once the announcement has begun. A tie in arrival
  doesn't count, nor does a train that leaves just as the announcement begins (owner).
- A station whose quickest way needs two more trains gets no advice, and nobody is told to double
  back.
- A change is preferred to waiting for the same arrival, and is made at the last stop that works. Of
  trains that arrive together, the one that's named is the first to leave that can be caught, and
  then the first in timetable.csv.
- Having exactly the transfer time is enough, and a change on one platform needs its time too. For a
  train to wait for, that time is counted from the departure of the one being announced.
- A train to wait for isn't named while a quicker one is still in the station.

### Overtakings
- An overtaking needs no passing time, and is put at its one likely stop (owner). That's the only
  stop where the slower train was standing that both trains' times allow. It's announced at the
  stations before that stop, and not at the stop itself. If no one stop fits, `show` says "between"
  the nearest two stations that it can, and nothing is announced.
- Times are taken as they're written, with or without seconds. If two trains have the same time at
  different stations, the one that's further along is ahead, whether it's arriving, leaving or
  passing. A tie says nothing if the overtaking train has that time at this same station too, or on
  both sides of it (owner).

### Wording
- A pattern's two languages may have their slots in different orders, and either may repeat one.
- Text between slots needs no recording if it's only spaces, brackets, quotes, dashes or sentence
  punctuation. A sign such as & or 〜 does.
- Times are spoken on the 24-hour clock, without their seconds.

### Timing
- Optional sentences of equal priority are tried in the script's order, and a short one may be kept
  where a more important long one didn't fit.
- A train that only ends or passes at a platform gets no announcement there, apart from a warning.
  Another train's announcement waits only for that warning, and not for the train (owner).
- If two trains' times at a platform only touch, the second may have no time for its announcement or
  its warning, and `write` then returns 1. That happens if both start there at the same second, or
  one runs through just as the other arrives, leaves or runs through.
- A warning waits for the platform's previous train even if that one gets no warning itself.
- An `approaching` warning's hold includes the half second after its last sentence.
- A sentence waits for a hold in each language separately, so a warning may come between any two.
- A melody may begin just as a hold ends. It may also begin before its train arrives, or while
  another pulls in (owner).

### Output
- The output folder can't be given as `.`, even if that's empty.
- `show` takes a station's platforms in the order of stations.csv.
- In left-out.csv, each platform's warnings come after its departures. All of a warning's rows have
  one reason, and a missing recording comes before a lack of time.
