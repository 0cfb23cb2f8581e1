fn mistake_in(rows: Str) -> Text {
  _ = read_stations("station,ja,en,platforms\n{rows}") catch e { return "{e}" }
  "no mistake"
}

test "stations keep their order, and a spreadsheet's extras are ignored" {
  line = read_stations(
    "\u{feff}station,note,ja,en,platforms\r\nB,x,港,Minato,1　2\r\n,,,,\r\n A ,,森,Mori,3\r\n"
  )
  expect line.stations == [
    Station { code: "B", name: Bilingual { ja: "港", en: "Minato" }, platforms: ["1", "2"] },
    Station { code: "A", name: Bilingual { ja: "森", en: "Mori" }, platforms: ["3"] },
  ]
}

test "a mistake names its file and line" {
  expect mistake_in("A,あ,a,1\nA,い,b,1") == "stations.csv, line 3: station A is listed twice"
  expect mistake_in("A,あ,,1") == "stations.csv, line 2: a name is needed in both ja and en"
  expect mistake_in("A,あ,a,") == "stations.csv, line 2: station A has no platforms"
  expect mistake_in("A,あ,a,pass")
    == "stations.csv, line 2: 'pass' is kept for trains that don't stop"
  expect mistake_in("A,あ,a,1 1") == "stations.csv, line 2: a platform is listed twice"
  expect mistake_in("A,あ,a")
    == "stations.csv, line 2: a row has a different number of cells than the header"
}

test "a code can't name another folder" {
  expect mistake_in("..,あ,a,1")
    == "stations.csv, line 2: '..' has to be made of letters, digits, - and _"
  expect mistake_in("A,あ,a,1/2")
    == "stations.csv, line 2: '1/2' has to be made of letters, digits, - and _"
}
