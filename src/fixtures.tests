// Small timetables for the tests, on a line of six stations, A to F, with two platforms each.
import ./line { StationId, read_stations }
import ./timetable { Hop, Timetable }
import ./timetable_sheets { read_kinds, read_timetable }
import ./transfers { read_transfers }

const stations = """
  station,ja,en,platforms
  A,青葉,A,1 2
  B,別所,B,1 2
  C,千歳,C,1 2
  D,大門,D,1 2
  E,恵那,E,1 2
  F,富士,F,1 2
  """

// `rows` and `transfer_rows` are the sheets without their headers.
pub fn from_rows(rows: Str, transfer_rows: Str = ",,,60") -> Timetable {
  line = read_stations(stations)
  transfers = read_transfers("station,from,to,seconds\n{transfer_rows}", line)
  kinds = read_kinds("type,ja,en\nL,各駅停車,Local\nX,急行,Express")
  read_timetable("train,type,station,platform,arrive,depart\n{rows}", line, transfers, kinds)
}

// Takes trains such as "L1: A1 8:00, B2 8:02-8:03, C 8:04, D1 8:06". A train's first letter is its
// type, and a station with no platform is passed.
pub fn from_trains(trains: [Str], transfer_rows: Str = ",,,60") -> Timetable {
  var rows = ""
  for train in trains {
    (code, some(calls)) = train.cut_text(": ") else panic("a train starts with its code")
    for call in calls.split_text(", ") {
      (place, some(times)) = call.cut(' ') else panic("a call has a place and a time")
      (arrive, depart) = times.cut('-')
      platform = if place.size == 1 { "pass" } else { place[1..] }
      rows.add("{code},{code[..1]},{place[..1]},{platform},{arrive},{depart else ""}\n")
    }
  }

  from_rows(rows, transfer_rows)
}

pub fn departure(timetable: Timetable, code: Str, station: Str) -> Hop {
  train = timetable.trains.first_where(each => each.code == code) else panic("no such train")
  train.hops.first_where(hop => timetable.station(hop.from.station).code == station)
    else panic("no such departure")
}

// Spells a list of stations as "BCD".
pub fn letters(timetable: Timetable, ids: [StationId]) -> Text {
  ids.map(id => timetable.station(id).code).join("")
}
