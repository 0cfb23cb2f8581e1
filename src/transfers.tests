import ./line { read_stations }

fn two_stations() -> Line {
  read_stations("station,ja,en,platforms\nA,あ,a,1 2 3\nB,い,b,1")
}

// Lists the times at A from 1 to 1, 2 and 3, then from 2 and from 3, and then the one at B.
fn times(rows: Str) -> List<Size> {
  read_transfers("station,from,to,seconds\n{rows}", two_stations()).seconds.values()
}

fn mistake_in(rows: Str) -> Text {
  _ = times(rows) catch e { return "{e}" }
  "no mistake"
}

test "the narrowest row applies, wherever it is in the sheet" {
  expect times("A,1,1,0\n,,,90\nA,,,60") == [0, 60, 60, 60, 60, 60, 60, 60, 60, 90]
}

test "a pair's time applies both ways, unless the way back has its own" {
  expect times(",,,9\nA,1,3,200\nA,1,2,30\nA,2,1,45") == [9, 30, 200, 45, 9, 9, 200, 9, 9, 9]
}

test "a missing, repeated or misplaced time is refused" {
  expect mistake_in("A,,,60") == "transfers.csv: no row gives the time from platform 1 to 1 at B"
  expect mistake_in(",,,1\n,,,2") == "transfers.csv, line 3: an earlier row already gives this time"
  expect mistake_in("C,,,1") == "transfers.csv, line 2: there's no station 'C' in stations.csv"
  expect mistake_in("B,1,2,1") == "transfers.csv, line 2: B has no platform '2' in stations.csv"
  expect mistake_in("A,1,,1")
    == "transfers.csv, line 2: give a station and both platforms, a station alone, or neither"
  expect mistake_in(",,,-1")
    == "transfers.csv, line 2: seconds: must be at least 0, and not too large"
}
