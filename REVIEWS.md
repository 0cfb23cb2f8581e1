# Reviews

## 2027-01-07, at 642effb
One small bug, in where an overtaking is put. Nothing wrong was found in first trains, connections,
warnings or melodies.

### Bug: a train is said to be passed at a stop where the times rule that out
Use sample/ with this timetable.csv:

    train,type,station,platform,arrive,depart
    101,local,unabara,1,,8:00
    101,,sakuradai,1,8:02,8:02:30
    101,,wakaba,1,,8:05
    101,,nakagawa,1,8:08,
    201,express,unabara,2,,8:02:30
    201,,nakagawa,2,8:07,

- **The right answer:** `show` says "overtaken between Sakuradai and Nakagawa", and nothing is
  announced. The express leaves Unabara at the very second that the local leaves Sakuradai, a
  station further on, so it can't pass the local there. NOTES.md puts an overtaking only at a stop
  "that both trains' times allow". These times have seconds, so they aren't rounded to the minute.
- **What it did:** `show` says "overtaken at Sakuradai". `write` returns 0, and Unabara's platform 1
  plays "At Sakuradai this train waits for the Express to pass". With the express leaving at
  8:02:31, the answer is right.

Such a tie also hides a real overtaking. Give the local `8:04,8:07` at Wakaba and 8:09 at Nakagawa,
and the express 8:07:30 at Nakagawa. Only Wakaba is possible, but `show` says "between Sakuradai and
Nakagawa" and nothing is announced. With 8:02:31, it's announced at Wakaba.

### For the owner to decide
Each of these was seen, and `write` returns 0 for all but the last.
1. **Should a melody play before its train has arrived?** If a stop has just one time, as in
   `101,,wakaba,1,,8:05`, then `--melody 10` plays from 8:04:50 until the train comes in. A
   timetable of departure times alone gets that at every stop after the first.
2. **Should a melody play while another train is pulling in?** With no `terminating` pattern, a train
   that ends at a platform at 8:03:55 comes in during the melody of one that starts there at 8:04.
3. **Should the staff be told which train lost its melody to a warning?** With `--warn 12`, an
   `approaching` pattern and the stop in 1, the only sign is `Melodies played: 20 of 21`. This goes
   with the open question in NOTES.md.
4. **Should a train that's turning back keep its platform?** Sample train 103 ends at Nakagawa 1 at
   8:17. If it goes back as 104 at 8:25, an express with `pass 1` there at 8:20 is accepted.
5. **Should a train's number be refused if it's used for two runs?** Add a second 103 from Matsukaze
   at 17:00 to Yunosawa, and the two are joined. The 8:10, which ends at Nakagawa, is then announced
   for Yunosawa.
6. **Should a sheet that may have been cut short be questioned?** The sample's first 26 lines of
   timetable.csv send train 102 to Nakagawa instead of Unabara. If transfers.csv ends in
   `nakagawa,1,2,18` where it had 180, a change is announced that nobody has time for.
7. **Are the two gaps that you've accepted still acceptable?** A `departure` pattern that says "This
   train is first to Yunosawa" is played for train 101, which isn't. And if a local's long wait is at
   a stop with just one time, its overtaking is announced at a 30-second stop before it.
8. **Should the weekday and holiday folders be able to share a sheet?** A phrases.csv that's a link to
   a file outside its folder is refused with code 2, and with advice about package.stet that's meant
   for a programmer. README.md doesn't mention it.

### What was tried
- 1,500 random days, with 39,000 departures, many ties, and times near midnight and both ends of the
  day. First stops, changes and trains to wait for matched a model that was written for this review.
  No two rows of a playlist overlapped. Each melody was whole, on time and counted, and cost no train
  its announcement. Trains with no melody were as they are without the option.
- On the same days, names and patterns with quotes, line breaks, wide spaces and text that looks like
  a formula. Recording what to-record.csv listed was always enough.
- Sheets with misspelled, repeated or blank columns, byte order marks, CRLF, an unclosed quote or
  their rows twice, and sheets that were empty or cut short. Odd and huge values for the options.
- An output folder that exists, is a link or is inside the sheets' folder, two runs at once, and a
  run that was killed. No half-written folder appeared under the name that was asked for.
- 60 stations and 1,140 trains, with warnings and melodies: 4 seconds and 191 MB. It takes 17 seconds
  if every change of direction is ruled out by a transfer time of 99999.

## 2027-01-07, second review, at 226b06a
The code is the same as above, so that bug and those questions still stand. This review looked
elsewhere, and found one bug, in speed. It found no new wrong answer.

### Bug: a few rarely served stations make a busy line take minutes
The line is busy in town, where most trains turn back five stations early. A shuttle serves the
country stations beyond. Run this script in a copy of sample/, and then run `write` on that copy.
Its arguments are the numbers of town and country stations, and the shuttle's hours.

    import sys
    town, country, hours = int(sys.argv[1]), int(sys.argv[2]), map(int, sys.argv[3:])
    rows, clock = [], lambda t: f"{t // 3600}:{t // 60 % 60:02}:{t % 60:02}"
    def train(stops, platform, start):
        name = len(rows)
        for at, stop in enumerate(stops):
            time = start + 120 * at
            rows.append(f"{name},local,s{stop},{platform},{clock(time)},{clock(time + 30)}\n")
    for n, start in enumerate(range(5 * 3600, 23 * 3600, 120)):
        end = town - 5 if n % 4 else town
        train(range(end), 1, start)
        train(range(end)[::-1], 2, start + 120 * (town - end))
    for hour in hours:
        train(range(town - 1, town + country), 3, hour * 3600)
        train(range(town - 1, town + country)[::-1], 3, hour * 3600 + 120 * country + 300)
    open("timetable.csv", "w").writelines(["train,type,station,platform,arrive,depart\n"] + rows)
    open("transfers.csv", "w").write("station,from,to,seconds\n,,,60\n")
    open("stations.csv", "w").writelines(["station,ja,en,platforms\n"]
        + [f"s{n},駅{n},S{n},1 2 3\n" for n in range(town + country)])

| Arguments | Stations | Trains | `write` took |
|-|-|-|-|
| `40 20 $(seq 5 23)` | 60 | 1,118 | 4 s |
| `40 20 7 19` | 60 | 1,084 | 47 s |
| `40 20 19` | 60 | 1,082 | 65 s |
| `70 30 $(seq 5 23)` | 100 | 1,118 | 44 s |
| `70 30 7 19` | 100 | 1,084 | over 8 minutes |

- **The right answer:** taking shuttles away shouldn't make the job slower. README.md gives about
  3 seconds for 60 stations and 1,140 trains, and these days have fewer trains.
- **What it did:** with a morning and an evening shuttle in place of an hourly one, it took 11 times
  as long, and printed nothing meanwhile. Recording all the phrases made no difference (48 s), and
  `show` for the whole line was slow too on a similar day. It does finish.
- **Who would notice:** only a large line. A similar day with 50 stations, 546 trains and three
  shuttles each way took under 2 seconds.

### For the owner to decide
Each of these was seen, starting from sample/.
1. **Should a `connection` pattern have to give the other train's time?** The sample's doesn't. Let
   101 end at Nakagawa 1 at 8:07, with expresses for Takamori starting from platform 2 at 8:07:20
   and 8:20. The change takes 30 seconds, so the program rightly picks the 8:20. But its words are
   "change at Nakagawa to the Express on platform 2", and passengers will see the 8:07:20 there.
2. **Should a train that takes 12 hours between two stops be questioned?** One that's typed as
   leaving at 12:58 and reaching its next stop at 1:00 is accepted. Its later announcements are put
   at 25:00, and there are none at 13:00.
3. **Does a train that starts at a station overtake one that's waiting there?** Start Express 201 at
   Nakagawa, still at 8:09:30, while 101 stands there until 8:10:30. The change is announced, but
   there's no `overtaken` sentence. README.md's "each train that stops, and leaves ahead of it"
   could be read either way.
4. **Should an empty output folder keep its permissions?** One that was made for a group to share,
   with mode 2775, has 755 after `write`.

### What was tried
- Overtakings on 2,200 random days with no equal times, against trains whose true time at every
  station was known, though the sheet gave only some. None was invented or put where the sheet's
  times rule it out, and with every passing time given, all were found exactly. Without those, 57
  were put at a likely stop that wasn't the true one, of 1,768 that were put at a stop. The owner
  has accepted that.
- 1,200 random days with many ties, the trains' rows mixed together, and changes of type. All 7,471
  warnings matched a new model in topic, type, start, and timed phrases or row in left-out.csv. So
  did the counts, the exit code, `show`'s order and filters, and the lines named for 99 clashes.
  Without `--melody`, `write` gave exactly what it did before that ticket, at d0a07e7.
- Which row of transfers.csv applies, for each mix of the four kinds of row, with exactly enough
  time and a second too little.
- Japanese, reserved and very long codes for stations and platforms, odd ways to write a length, a
  transfer time or a priority, and columns of one's own with names like the program's. Each was
  read rightly or refused with a message.
- Folders with Japanese names, `..` in their paths or a link to the sheets, and a write that fails
  partway at a limit on file size, which left nothing behind.
