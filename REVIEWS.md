# Reviews

## 2027-01-07, at 642effb
One small bug, in where an overtaking is put. Nothing wrong was found in first trains, connections,
warnings or melodies.

### Bug: a train is said to be passed at a stop where the times rule that out
Use sample/ with this timetable.csv:

    train,type,station,platform,arrive,depart
    101,local,unabara,1,,8:00
    101,,sakuradai,1,8:02,8:02:30
    101,,wakaba,1,,8:05
    101,,nakagawa,1,8:08,
    201,express,unabara,2,,8:02:30
    201,,nakagawa,2,8:07,

- **The right answer:** `show` says "overtaken between Sakuradai and Nakagawa", and nothing is
  announced. The express leaves Unabara at the very second that the local leaves Sakuradai, a
  station further on, so it can't pass the local there. NOTES.md puts an overtaking only at a stop
  "that both trains' times allow". These times have seconds, so they aren't rounded to the minute.
- **What it did:** `show` says "overtaken at Sakuradai". `write` returns 0, and Unabara's platform 1
  plays "At Sakuradai this train waits for the Express to pass". With the express leaving at
  8:02:31, the answer is right.

Such a tie also hides a real overtaking. Give the local `8:04,8:07` at Wakaba and 8:09 at Nakagawa,
and the express 8:07:30 at Nakagawa. Only Wakaba is possible, but `show` says "between Sakuradai and
Nakagawa" and nothing is announced. With 8:02:31, it's announced at Wakaba.

### For the owner to decide
Each of these was seen, and `write` returns 0 for all but the last.
1. **Should a melody play before its train has arrived?** If a stop has just one time, as in
   `101,,wakaba,1,,8:05`, then `--melody 10` plays from 8:04:50 until the train comes in. A
   timetable of departure times alone gets that at every stop after the first.
2. **Should a melody play while another train is pulling in?** With no `terminating` pattern, a train
   that ends at a platform at 8:03:55 comes in during the melody of one that starts there at 8:04.
3. **Should the staff be told which train lost its melody to a warning?** With `--warn 12`, an
   `approaching` pattern and the stop in 1, the only sign is `Melodies played: 20 of 21`. This goes
   with the open question in NOTES.md.
4. **Should a train that's turning back keep its platform?** Sample train 103 ends at Nakagawa 1 at
   8:17. If it goes back as 104 at 8:25, an express with `pass 1` there at 8:20 is accepted.
5. **Should a train's number be refused if it's used for two runs?** Add a second 103 from Matsukaze
   at 17:00 to Yunosawa, and the two are joined. The 8:10, which ends at Nakagawa, is then announced
   for Yunosawa.
6. **Should a sheet that may have been cut short be questioned?** The sample's first 26 lines of
   timetable.csv send train 102 to Nakagawa instead of Unabara. If transfers.csv ends in
   `nakagawa,1,2,18` where it had 180, a change is announced that nobody has time for.
7. **Are the two gaps that you've accepted still acceptable?** A `departure` pattern that says "This
   train is first to Yunosawa" is played for train 101, which isn't. And if a local's long wait is at
   a stop with just one time, its overtaking is announced at a 30-second stop before it.
8. **Should the weekday and holiday folders be able to share a sheet?** A phrases.csv that's a link to
   a file outside its folder is refused with code 2, and with advice about package.stet that's meant
   for a programmer. README.md doesn't mention it.

### What was tried
- 1,500 random days, with 39,000 departures, many ties, and times near midnight and both ends of the
  day. First stops, changes and trains to wait for matched a model that was written for this review.
  No two rows of a playlist overlapped. Each melody was whole, on time and counted, and cost no train
  its announcement. Trains with no melody were as they are without the option.
- On the same days, names and patterns with quotes, line breaks, wide spaces and text that looks like
  a formula. Recording what to-record.csv listed was always enough.
- Sheets with misspelled, repeated or blank columns, byte order marks, CRLF, an unclosed quote or
  their rows twice, and sheets that were empty or cut short. Odd and huge values for the options.
- An output folder that exists, is a link or is inside the sheets' folder, two runs at once, and a
  run that was killed. No half-written folder appeared under the name that was asked for.
- 60 stations and 1,140 trains, with warnings and melodies: 4 seconds and 191 MB. It takes 17 seconds
  if every change of direction is ruled out by a transfer time of 99999.
