# announce

This command writes the platform announcements for a commuter line, in Japanese and English. It's
for the information staff of a line where local and express trains share the track, so that the next
train isn't always the quickest.

You give it a timetable, transfer times, sentence patterns and the lengths of your recorded phrases.
It works out each departure's stops, where it's overtaken, its connections and where it arrives
first. Then it writes a timed playlist for each platform, and lists the phrases still to be
recorded. It can also warn of the trains that are coming in, and play a melody before each one
leaves.

Its main rules are proved for every timetable. A train is called first to a station only if nothing
that leaves later gets there sooner, every connection allows its transfer time, announcements on a
platform never overlap, and both languages name the same stops. Reading the sheets, writing the
files and finding overtakings are only tested. The last sections of this page give the details.

## A first run
Build the program with `stet build`, which makes tmp/main. Then write the playlists for the line of
eight stations in sample/ to a new folder:

    $ tmp/main write sample tmp/today
    Departures announced: 21 of 21
    Optional sentences dropped for time: 0
    Phrases still to be recorded: 0

Each row of a playlist is one recorded phrase, with the times at which it starts and ends. These
rows begin the announcement of train 101, which leaves Unabara's platform 1 at 8:00:

    $ head -5 tmp/today/playlists/unabara/1.csv
    start,end,train,language,phrase
    07:58:30.000,07:58:30.370,101,ja,1
    07:58:30.370,07:58:31.810,101,ja,番線の電車は
    07:58:31.810,07:58:32.450,101,ja,8時
    07:58:32.450,07:58:33.070,101,ja,ちょうど

The folder has three kinds of file:

| File | What it holds |
|-|-|
| playlists/STATION/PLATFORM.csv | It has each phrase to play on that platform, in order of time. |
| to-record.csv | It lists the phrases with no recording, with each language's most needed first. |
| left-out.csv | It lists each sentence that isn't played, and says why. |

## The day's work
When the timetable changes, you write the playlists, record the phrases that are listed, and write
them again. To try that, copy the sample, and have train 103 leave at 8:07 instead of 8:10:

    $ cp -r sample tmp/line
    $ sed '/^103,local/s/8:10/8:07/' sample/timetable.csv > tmp/line/timetable.csv

**First, write the playlists.** The program never guesses the length of a phrase that isn't
recorded. It leaves that sentence out of both languages, and if the sentence is required, the train
isn't announced. Here nobody has recorded the minute of 8:07, so train 103 is silent:

    $ tmp/main write tmp/line tmp/draft
    Departures announced: 20 of 21
    Optional sentences dropped for time: 0
    Phrases still to be recorded: 2
    $ cat tmp/draft/to-record.csv
    language,phrase,seconds
    ja,7分,
    "en",":07",""

**Next, record what's listed.** Fill in each phrase's length in seconds, and add its row to
phrases.csv:

    $ echo 'ja,7分,0.64' >> tmp/line/phrases.csv
    $ echo 'en,:07,0.71' >> tmp/line/phrases.csv

**Then write again, to a new folder.** The program never writes over earlier playlists, so a folder
can't mix two timetables.

    $ tmp/main write tmp/line tmp/final
    Departures announced: 21 of 21
    Optional sentences dropped for time: 0
    Phrases still to be recorded: 0

If a train still isn't announced, or sentences were dropped, left-out.csv says which and why.

The exit code is 0 if all is well. It's 1 if a train isn't announced, a warning isn't given or a
phrase isn't recorded, and the folder is still written. It's 2 for a mistake in the input, and 3 if
the output couldn't be written. You may name an empty folder for the output, but it's replaced by
the new one, and so loses its permissions.

## Checking what a train will say
`show` writes no files. It prints what was worked out for each departure, and then its whole script,
before anything is dropped. `--station` and `--train` narrow it down.

    $ tmp/main show sample --station unabara --train 101 | head -7
    Unabara 08:00:00, platform 1: Local 101 for Yunosawa
      stops: Sakuradai, Wakaba, Nakagawa, Matsukaze, Midorino, Takamori, Yunosawa
      first to: Sakuradai, Wakaba, Nakagawa, Matsukaze, Midorino
      overtaken at Nakagawa by Express 201
      overtaken at Midorino by Limited Express 301
      for Takamori, Yunosawa: change at Nakagawa to Express 201 (08:09:30, platform 2)
      ja: 1番線の電車は、8時ちょうど発、各駅停車、湯ノ沢行きです。

## The sheets
The program reads six CSV files in UTF-8 from one folder, and sample/ has an example of each. One
folder is one day, so weekdays and holidays need a folder each. Columns of your own are ignored. A
sheet can't be a link to a file outside its folder.

| File | Columns | Notes |
|-|-|-|
| stations.csv | station, ja, en, platforms | List the stations in order along the line, with spaces between the platforms. |
| types.csv | type, ja, en | These are the types of train, such as Local and Express. |
| timetable.csv | train, type, station, platform, arrive, depart | Give a row for each stop, in the train's order. One time stands for both, and a blank type is the one before. For the time at which a train runs through a station, write `pass` as its platform, or `pass 2` if it runs beside platform 2. The day runs from 3:00 to 26:59:59, and 0:10 means 24:10. |
| transfers.csv | station, from, to, seconds | Leave the platforms blank to cover a station, and the station too to cover the line. The narrowest row applies, both ways unless the way back has its own. Every pair of platforms needs a time. |
| patterns.csv | topic, priority, ja, en | List the sentences in the order that they're spoken. The priority is `required`, or a number, where 1 is the most important. One `departure` pattern has to be required. |
| phrases.csv | language, phrase, seconds | A phrase is a name, a platform, an hour, a minute, "and", or a pattern's text between slots. The English minute `:05` is said "oh five". |

## Patterns
A pattern is a sentence in Japanese and English, with slots such as `{destination}` that are filled
in for each train. Its topic says when it's spoken.

A pattern's two languages have to use the same slots. Any topic in this table can use `{here}`,
`{platform}`, `{time}`, `{type}`, `{destination}` and `{stops}`. A `first` or `wait_for` pattern has
to use `{stations}`, and a `first_as_far_as` one `{at}`.

| Topic | It's spoken | Its own slots |
|-|-|-|
| departure | always | |
| every_station | if the train skips no station from here on | |
| skips | if it skips some | `{stations}` |
| first | if it's first to any of its stops | `{stations}` |
| first_as_far_as | if it's first to every stop up to one | `{at}` |
| passed | for each train that runs past it at a stop | `{at}`, `{other_type}`, `{other_destination}` |
| overtaken | for each train that stops, and leaves ahead of it | those three, `{other_time}`, `{other_platform}` |
| connection | for each change that's the quickest way somewhere | `{stations}`, `{at}` and the four `{other_…}` |
| wait_for | for each later train that's the quickest way somewhere | `{stations}` and the four `{other_…}` |

It's wise to put `{other_time}` in a `connection` pattern, though it isn't required. Without it,
passengers may take the words to mean an earlier train at that platform, which they've no time to
catch.

A train that starts at a station overtakes nothing there.

## Timetables that are refused
A timetable is refused if a train has more than two hours between one of its times and the next,
whether it's moving or standing, and whatever `--station` and `--train` say. The message names the
train and the line of the later time.
- Its times are its first departure, every time on the rows between, including `pass` rows, and its
  last arrival. So it may stand for any time before it starts or after it ends. Exactly two hours is
  allowed.
- That catches 1:00 typed for 13:00 partway through a run, and a number that's used again later in
  the day. But a number that's used again within two hours, further along the same way, can still
  join two runs into one. Give each run its own number.

It's also refused if it has two trains at one platform at once, whichever way they're going and
whatever `--station` and `--train` say. The message names both trains and their lines, since either
row could be the mistyped one.
- A train is at a platform from `arrive` to `depart`. Where it starts, only its departure counts,
  and where it ends, only its arrival, so it can turn back under a new number.
- Two trains clash if each gets there strictly before the other leaves. So times that only touch are
  allowed, but a train can't start or end in the middle of another's stop. A train with `pass 2` is
  at platform 2 for that instant, and a plain `pass` clashes with nothing.
- If a platform's two ends are used at once, list them as two platforms, such as 1a and 1b.

## When an announcement is played
An announcement begins 90 seconds before its train leaves, or as long before as `--lead SECONDS`
says, but not before the platform's previous train has left. It's played in Japanese and then in
English, with half a second after each sentence. If it wouldn't end by the departure, optional
sentences are dropped from both languages. If the required ones don't fit, the train isn't
announced.

## Warnings
Three more topics warn a platform of a train that's coming in. A train gets no warning where it
starts, on a plain `pass`, or if its topic has no pattern.

| Topic | It's for a train that | Its slots |
|-|-|-|
| approaching | stops here and goes on | `{here}`, `{platform}`, `{type}`, `{destination}`, and its departure's `{time}` and `{stops}` |
| terminating | ends here | `{here}`, `{platform}`, `{type}`, `{destination}` |
| passing | runs through beside this platform | the same four |

- A warning is all of its topic's patterns, in order, and each has to be `required`. The type is
  that of the train's departure from here, or else of its last one before here.
- If there's a `passing` pattern, each station that a train skips needs a row in timetable.csv:
  `pass 2` beside platform 2, which the station has to have, or `pass` on a track with no platform.
- A warning begins 30 seconds before the train gets there (`--warn`), but not before 03:00, nor
  before the platform's previous train has left, ended or passed. Trains come in order of when they
  get there, then of when they leave, then of their rows for that station.
- It's played in Japanese and then in English, with half a second after each sentence. All that has
  to be over when the train gets there, and exactly then is in time.
- If it doesn't fit or a phrase is unrecorded, none of it is played, it holds nothing, and `write`
  returns 1. Each sentence gets a row in left-out.csv, with when the train gets there as `depart`,
  `no` as `announced`, and a reason that begins "warning:". Unrecorded phrases go in to-record.csv.
- An `approaching` warning holds the platform until it's over, and the other two until the train
  gets there.
- A departure's announcement keeps its script and its starting time, but gives way. A sentence that,
  with its half second, would overlap a hold waits until the hold ends, and the rest follow it. No
  sentence is split. The waits count when optional sentences are dropped, and the train is silent if
  its required ones no longer fit.

A playlist has the warnings' phrases among the others, in order of time. If there's any warning
pattern, `write` prints a fourth line, such as `Warnings given: 7 of 8`. `show` prints each warning,
played or not, among the station's departures: by when the train gets there, then by platform, and
with warnings first on a tie. `--station` and `--train` apply to them too.

For example, with this row in patterns.csv and these in timetable.csv,

    passing,required,{platform}番線を{type}が通過します。,The {type} is passing platform {platform}.

    201,express,aoba,2,,8:02
    201,,bessho,pass 2,,8:04:30
    201,,chuo,2,8:07,

`show` prints:

    Bessho 08:04:30, platform 2: Express 201 passing, warned from 08:04:00
      ja: 2番線を急行が通過します。
      en: The Express is passing platform 2.

The warning holds platform 2 from 08:04:00 to 08:04:30. If a departure's announcement there had a
10-second sentence ready at 08:03:55, that sentence would wait until 08:04:30.

## Melodies
`--melody SECONDS` puts a melody before each departure. Its length is a whole number of at least 1.
It begins that long before the train leaves and ends just as it leaves, and is never moved or cut
short. A train gets none where it ends or runs through.

It's one row of the platform's playlist, in order of time, and needs no row in phrases.csv. With
`--melody 10`, train 101 leaving at 8:05 gets:

    08:04:50.000,08:05:00.000,101,,melody

- The announcement keeps its script and its starting time. It has to be over, with its last half
  second, when the melody begins, and exactly then is in time. Optional sentences are dropped to
  make room, and are counted and listed as usual.
- A train gets no melody if it isn't announced, if its required sentences wouldn't be over in time,
  or if the melody would overlap a warning's hold. Its announcement is then just as it would be
  without the option.
- `write` prints one more line at the end, such as `Melodies played: 7 of 8`, out of all the
  departures. A melody that isn't played gets no row in left-out.csv, and doesn't change the exit
  code.
- `show` accepts the option, and prints the same as without it.

## What's proved
Stet's compiler proves the rules below for any timetable, patterns and recordings. They start from
the sheets and options as they were read, and end at the timed phrases that a playlist is written
from. Reading the input and writing the files are only tested.

Nothing checks a pattern's own text. If it has a station's name typed into it, or calls the train
first under another topic, it's played as it's written.

- **What's played.** Both languages play the same sentences, whole and in the same order. Each is
  one of the patterns, and each slot says the right stations, platform, type or time for that train.
  Finding the place and the other train for a `passed` or `overtaken` sentence is only tested.
- **The same stops.** A slot names the same stations in the same order in Japanese and English.
- **First trains.** If a `first`, `first_as_far_as` or `wait_for` sentence calls a train first to a
  station, the train stops there, and no journey that leaves after the announcement begins gets
  there sooner, however many changes it takes. `first` names every stop that the train is first to.
  `first_as_far_as` goes as far as it's first to every stop, and says nothing about the stations
  that it skips on the way.
- **Connections.** A `connection` is at one of this train's stops, to a train in the timetable, and
  allows the transfer time. That train stops at the stations that are named, and no journey that
  leaves with this train or later gets there sooner. A `wait_for` allows the transfer time too.
- **Skipped stations.** `skips` names exactly the stations that the train runs through, and
  `every_station` is said only if there are none.
- **Timing.** A platform's phrases never overlap, and each announcement is over when its train
  leaves. Every phrase that's played has a recording, and gets its whole length.
- **No train is missed.** Every departure has a script, with all the `departure`, `skips`,
  `every_station`, `first` and `first_as_far_as` patterns that apply. It gets all the time that the
  lead and the platform's previous departure allow. It's silent only if a required sentence is
  unrecorded, or the required ones don't fit around the warnings.
- **Dropped sentences.** If a train is announced, all its required sentences are played. An optional
  one is dropped only if it's unrecorded, or if adding it would run the announcement past the
  departure or into the melody.
- **Melodies.** If melodies are asked for, a departure gets one exactly when its required sentences
  are recorded and can be over in time, and the melody would overlap no warning's hold. It's whole,
  and ends just as the train leaves. The announcement and its last pause are over when it begins,
  and nothing else is played on that platform during it. Asking for melodies silences no train, and
  changes nothing in the announcement of a train that doesn't get one.
- **Warnings.** Every train that stops, ends or runs through beside a platform is due a warning
  there, if its topic has a pattern. The warning is all of those patterns, filled in for that train,
  and its time begins as early as `--warn` and the previous train allow. It's played whole, in both
  languages, before the train gets there. If it's unrecorded or doesn't fit, none of it is played.
- **Holds.** A warning that's given holds its platform for as long as "Warnings" above says, and no
  announcement, melody or other warning is played there in that time. Nothing else holds a platform.
- **Pass rows.** If there's a `passing` pattern, the sheets are accepted only if each station that a
  train skips has its row.
- **What's left out.** Each sentence of a script or a warning that isn't played gets a row for
  left-out.csv, with its words, its train and whether that train is announced (`no` for a warning).
  Each unrecorded phrase that those sentences need gets a row for to-record.csv.
- **The exit code.** `write` goes through every platform. If it can write all its output, it returns
  1 whenever a train is silent, a warning isn't given or a phrase is unrecorded.
- **One train at a platform.** No playlist is made from a timetable in which two trains clash, and
  the check for that refuses no other timetable. A train counts only for an instant where it starts
  or ends, so the time that it stands there to turn back isn't checked.
- **No long gaps.** No playlist is made from a train that has more than two hours between one of its
  times and the next. The check for that refuses no other train, unless its rows are out of order.

The claims from "What's played" to "Melodies" are in src/playlist.stet. The rest are in
src/warnings.stet, src/playlist_warnings.stet, src/inputs.stet, src/shortfall.stet,
src/outputs.stet, src/main.stet, src/clashes.stet and src/timetable_sheets.stet.

## What's only tested
The tests check the following on chosen and generated timetables, but nothing proves them.

- That no connection or train to wait for is missed, by comparison with a slow model of a passenger.
  The proofs would allow a script with none of them.
- Finding overtakings, and so whether a `passed` or `overtaken` sentence is true. The tests check
  that each one which the times show is found, that its place is as narrow as they allow, and that
  it's at a stop only if the other train could be there. They draw many equal times. Without passing
  times, the place is only the likely one.
- The words for an hour and a minute, that `{stations}` is in the order of travel, that the script
  is in the order of the patterns, and the order in which sentences are dropped.
- Reading `--lead`, `--warn` and `--melody`, and handing each to the code that's proved.
- Reading the sheets, including which row of transfers.csv applies. A few things about it are
  proved: each train's stops join up, each departure has the platform, time and type of one of its
  train's rows, one `departure` pattern is required, and a pattern that's about being first has the
  slot that says where.
- That a clash is judged by the rows' own arrival times, and that its message names the right trains
  and lines. A test compares both commands with the rule on generated timetables.
- That the message about a long gap names the right train and line.
- That a warning goes by its row's own platform and time, and a tie by the order of the rows.
- The exact moment at which each phrase begins, that a pause is half a second, that no sentence is
  split, that each melody gets its row, and that a playlist's rows are in order of time. Scripts
  compare the playlists, both lists and `show`'s warning headings with a slow model, on 300 small
  days and on one with 1,140 trains.
- The station, platform and time in a row of left-out.csv, the counts that `write` prints, and that
  it returns 0 when all is well.
- All that `show` prints, and putting the phrases and rows into the right files. One test checks
  that the sample's files account for every train, sentence and phrase, with short leads and missing
  recordings. Another checks the playlists against the timetable for 60 stations and 1,140 trains,
  which the program writes in about 2 seconds. Its search for quicker journeys covers only a sample
  of the departures.
- That a busy day with some rarely served stations takes at most twice as long as it would if they
  had a train every hour.
- That the output folder appears whole or not at all, even after a crash.

## What's checked at run time
The program isn't proved never to panic. It checks as it runs that each pair of platforms has a
transfer time, that each slot has a value and that each index is in range, and stops if one fails.

## Running the proofs and tests
`stet prove` checks the proofs, and `stet test --scripts` runs all the tests. Each module's tests
are beside it in src/, those in src/scenarios/ run whole commands on a simulated machine, and the
scripts in test/ run the built program. NOTES.md has the rules that must always hold, and the finer
rules that this page leaves out.
