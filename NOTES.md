# Notes

## Open questions
None.

## Rules that must always hold
1. If I'm told that a train is first to my station, nothing that leaves later gets me there sooner.
2. If I'm told to change trains, I have the time that it takes to reach the other platform.
3. I never hear two announcements at once on a platform, nor one for a train that has left.
4. I hear the same stops in Japanese and in English, in the same order and for the same purpose.
5. When time is short, only optional sentences are dropped. If a train can't be announced at all,
   the staff are told.
6. A playlist never calls for a phrase that hasn't been recorded, and every such phrase is listed.
   The melody isn't a phrase, and needs no row in phrases.csv.
7. No playlist is ever written from a timetable that has two trains at one platform at once, and a
   timetable with no such clash isn't refused for one. A train that runs through beside a platform
   is at it for that instant.
8. Each warning that's due is heard whole, in both languages, before its train gets there, or the
   staff are told.
9. I hear nothing else on a platform while a warning holds it, not even a melody.
10. A melody that's played is whole, and ends just as its train leaves.
11. A train that's announced without `--melody` is still announced with it, and its announcement is
    over when its melody begins.
12. No playlist is written from a train with over two hours between one of its times and the next,
    and no other train is refused for that.
13. I'm never told that my train is overtaken at a stop that the two trains' times rule out.

## Rules that the owner has decided
- More counts against "first" than SPEC.md asks: a journey with changes, even one that doubles back
  or starts on this same train, and a train that leaves earlier but is still in the station once the
  announcement has begun. A tie in arrival doesn't count, nor does a train that leaves just as the
  announcement begins.
- A pattern's own words are played as they're written, even if they call a train first, or name
  different stops in the two languages.
- An overtaking is announced at its one likely stop, and needs no passing time.
- Times are taken as they're written, with or without seconds. If two trains have the same time at
  different stations, the one that's further along is ahead, whether it's arriving, leaving or
  passing. A tie says nothing if the overtaking train has that time at this same station too, or on
  both sides of it.
- A train that starts at a station overtakes nothing there.
- A `connection` pattern needn't give `{other_time}`.
- The warning wins: a train whose melody would overlap a hold gets none, and only the count shows
  it.
- A melody may begin before its train arrives, or while another pulls in.
- A train that's turning back doesn't keep its platform.
- A sheet that may have been cut short isn't questioned.
- An announcement doesn't wait for a train that ends at its platform, but only for its warning.
- An unrecorded phrase's length is never guessed. Its sentence is left out of both languages, and if
  it's required, the train isn't announced.
- There are no branches, loops, or trains that split or join. The line is one row of stations, and
  each train runs one way along it.
- The day ends at 03:00, and a train that crosses that time is refused. One timetable is one day, so
  weekdays and holidays need a folder each.

## Other rules
- A change or a later train is recommended only if it's a quickest way to that station, and the
  other train stops there itself. A station whose quickest way needs two more trains gets no advice.
- A change is preferred to waiting for the same arrival, and is made at the last stop that works.
  Nobody is told to double back. Of trains that arrive together, the one that's named is the first
  to leave that can be caught, and then the first in timetable.csv.
- A train to wait for leaves at least the transfer time after the one being announced, and isn't
  named while a quicker train is still in the station.
- Having exactly the transfer time is enough. A change on one platform needs its time too.
- An overtaking is put at a stop only if that's the one stop where the slower train was standing
  that both trains' times allow. Otherwise `show` says "between" the nearest two stations that it
  can, and it isn't announced.
- An overtaking is announced at the stations before it, and not at the one where it happens.
- A train that only ends or passes at a platform gets no announcement there, apart from a warning.
- Optional sentences of equal priority are tried in the script's order, and a short one may be kept
  where a more important long one didn't fit.
- A pattern's two languages may have their slots in different orders, and either may repeat one.
- Text between slots needs no recording if it's only spaces, brackets, quotes, dashes or sentence
  punctuation. A sign such as & or 〜 does.
- Times are spoken on the 24-hour clock, without their seconds.
- A type that's given on a `pass` or `pass 2` row applies from the train's next stop.
- A timetable with no trains is refused.
- The output folder can't be given as `.`, even if that's empty.
- Only the first mistake in the sheets is reported. Clashes are looked for once every train's own
  rows make sense, and the one that's named is the earliest at the first platform in stations.csv
  that has one. Missing `pass` rows are looked for once patterns.csv has been read, and the one
  that's named is the first on the way of the first train that lacks one.
- A gap of over two hours is named ahead of a later row that's out of order, since one mistyped time
  can cause both. If the later time's own row goes the wrong way, that's named instead.
- Two trains may start from one platform at the same second, since their times only touch. One of
  them then has no time to be announced, so `write` returns 1.
- A train may run through beside a platform at the very second that another arrives, leaves or runs
  through there, since their times only touch. Whichever comes second has no time for its warning.
- A warning waits for the platform's previous train even if that one gets no warning itself. A train
  that starts at a platform gets there as it leaves.
- Trains whose times at a platform are the same come in the order of their rows for that station.
- An `approaching` warning's hold includes the half second after its last sentence.
- A sentence waits for a hold in each language separately, so a warning may come between any two.
- `show` puts a warning ahead of a departure only if they have the same time and platform. Platforms
  are in the order of stations.csv.
- In left-out.csv, each platform's warnings come after its departures. All of a warning's rows have
  one reason, and a missing recording comes before a lack of time.
- A melody may begin just as a hold ends. If a hold costs a train its melody, its announcement is
  just as it would be without `--melody`.
