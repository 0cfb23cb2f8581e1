# announce

Writes the platform announcements for a commuter line, in Japanese and English. From a timetable it
works out each departure's stops, where it's overtaken, its connections and where it arrives first.
Then it writes a timed playlist for each platform, and lists the phrases still to be recorded.

Build it with `stet build`, and try it on the line in sample/:

    tmp/main show sample --station unabara --train 101
    tmp/main write sample tmp/today
    tmp/main write sample tmp/rushed --lead 45

`show` prints what was worked out for each departure, and its whole script before anything is
dropped. `write` makes a folder, which has to be new or empty:

| File | What it holds |
|-|-|
| playlists/STATION/PLATFORM.csv | each phrase to play, with its start and end |
| to-record.csv | the phrases with no recording. Fill in their seconds, and add the rows to phrases.csv |
| left-out.csv | each sentence that isn't played, and why |

An announcement begins 90 seconds before its train leaves (`--lead`), but not before the platform's
previous train has left. It's played in Japanese and then in English, with half a second after each
sentence. If it wouldn't end by the departure, optional sentences are dropped from both languages.

The exit code is 0 if all is well, 1 if a train isn't announced or a phrase isn't recorded (the
folder is still written), 2 for a mistake in the input, and 3 if the output couldn't be written.

## The sheets
They're CSV files in UTF-8, in one folder. Columns of your own are ignored.

| File | Columns | Notes |
|-|-|-|
| stations.csv | station, ja, en, platforms | In order along the line, with spaces between the platforms. |
| types.csv | type, ja, en | Local, Express and so on. |
| timetable.csv | train, type, station, platform, arrive, depart | A row for each stop, in the train's order. One time stands for both, and a blank type is the one before. For the time at which a train runs through a station, write `pass` as its platform. The day runs from 3:00 to 26:59:59, and 0:10 means 24:10. |
| transfers.csv | station, from, to, seconds | Leave the platforms blank to cover a station, and the station too to cover the line. The narrowest row applies, both ways unless the way back has its own. Every pair of platforms needs a time. |
| patterns.csv | topic, priority, ja, en | In the order that they're spoken. The priority is `required`, or a number, where 1 is the most important. One `departure` pattern has to be required. |
| phrases.csv | language, phrase, seconds | A phrase is a name, a platform, an hour, a minute, "and", or a pattern's text between slots. The English minute `:05` is said "oh five". |

Any pattern can use `{here}`, `{platform}`, `{time}`, `{type}`, `{destination}` and `{stops}`. Its two
languages have to use the same slots.

| Topic | It's spoken | Its own slots |
|-|-|-|
| departure | always | |
| every_station | if the train skips no station from here on | |
| skips | if it skips some | `{stations}` |
| first | if it's first to any of its stops | `{stations}` |
| first_as_far_as | if it's first to every stop up to one | `{at}` |
| passed | for each train that runs past it at a stop | `{at}`, `{other_type}`, `{other_destination}` |
| overtaken | for each train that stops, and leaves ahead of it | those three, `{other_time}`, `{other_platform}` |
| connection | for each change that's the quickest way somewhere | `{stations}`, `{at}` and the four `{other_…}` |
| wait_for | for each later train that's the quickest way somewhere | `{stations}` and the four `{other_…}` |

## What's proved
These hold for any timetable, once the sheets have been read.
- Where a train is found to be first, no journey that leaves with it or later, or from the start of
  its announcement on, gets there sooner, however many changes it takes.
- Each connection that's found allows the transfer time, and no journey that leaves with the train
  or later gets there sooner. The other train does stop at the stations that it's recommended for.
- A platform's phrases never overlap, and each announcement is over when its train leaves.
- An announcement's slots name the same stations in both languages. A name that's typed into a
  pattern's own text isn't checked.
- Fitting an announcement to its time drops only optional sentences that wouldn't fit beside the
  rest, and gives up only if the required ones don't fit.

## What's only tested
- That no first arrival or connection is missed, by comparison with a slow model of a passenger.
- Finding overtakings, the order in which sentences are dropped, and listing what's unrecorded or
  left out.
- Reading the sheets, putting what was found into the right slots, and writing the files. One test
  checks the finished playlists against the timetable for 60 stations and 1,140 trains, which the
  program writes in about 3 seconds.
- That the output folder appears whole or not at all, even after a crash.
