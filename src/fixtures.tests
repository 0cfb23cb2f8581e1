// Small timetables for the tests, on a line of six stations, A to F, with two platforms each. They
// aren't checked for two trains at one platform, so that drawn trains can meet in any way.
import ./clock
import ./line { StationId, read_stations }
import ./timetable { Hop, Timetable }
import ./timetable_sheets { read_kinds, read_timetable }
import ./transfers { read_transfers }

const stations = """
  station,ja,en,platforms
  A,青葉,A,1 2
  B,別所,B,1 2
  C,千歳,C,1 2
  D,大門,D,1 2
  E,恵那,E,1 2
  F,富士,F,1 2
  """

// `rows` and `transfer_rows` are the sheets without their headers.
pub fn from_rows(rows: Str, transfer_rows: Str = ",,,60") -> Timetable {
  line = read_stations(stations)
  transfers = read_transfers("station,from,to,seconds\n{transfer_rows}", line)
  kinds = read_kinds("type,ja,en\nL,各駅停車,Local\nX,急行,Express")
  read_timetable("train,type,station,platform,arrive,depart\n{rows}", line, transfers, kinds)
}

// Takes trains such as "L1: A1 8:00, B2 8:02-8:03, C 8:04, D1 8:06". A train's first letter is its
// type, and a station with no platform is passed.
pub fn from_trains(trains: [Str], transfer_rows: Str = ",,,60") -> Timetable {
  var rows = ""
  for train in trains {
    (code, some(calls)) = train.cut_text(": ") else panic("a train starts with its code")
    for call in calls.split_text(", ") {
      (place, some(times)) = call.cut(' ') else panic("a call has a place and a time")
      (arrive, depart) = times.cut('-')
      platform = if place.size == 1 { "pass" } else { place[1..] }
      rows.add("{code},{code[..1]},{place[..1]},{platform},{arrive},{depart else ""}\n")
    }
  }

  from_rows(rows, transfer_rows)
}

pub fn departure(timetable: Timetable, code: Str, station: Str) -> Hop {
  train = timetable.trains.first_where(each => each.code == code) else panic("no such train")
  train.hops.first_where(hop => timetable.station(hop.from.station).code == station)
    else panic("no such departure")
}

// Spells a list of stations as "BCD".
pub fn letters(timetable: Timetable, ids: [StationId]) -> Text {
  ids.map(id => timetable.station(id).code).join("")
}

// The makings of a generated timetable. Times are whole minutes in a short span, so that trains
// often meet and tie.
pub type Few = Int where 0 <= it <= 3
pub type Minutes = Int where 0 <= it <= 12
pub data DrawnCall { stops: Few, is_second_platform: Bool, run: Few, wait: Few }
pub data DrawnTrain { direction: Few, skip: Few, start: Minutes, calls: [DrawnCall; 6], trim: Few }
pub data Drawn { trains: [DrawnTrain; 7], same_platform: Few, one_to_two: Few, two_to_one: Few }

fn after_eight(minutes: Int) -> Text { clock.format(8 * 3600 + minutes * 60) }

fn DrawnTrain.text(self, number: Int, is_uneven: Bool) -> Text {
  first = @skip
  last = max(5 - @trim, first + 1)
  var calls = List<Text>(), minute = 10 + @start
  for step in first..=last {
    call = @calls[step]
    station = Char(if @direction == 3 { "FEDCBA"[step] } else { "ABCDEF"[step] })
    is_stop = call.stops < if is_uneven { 2 } else { 3 }
    if is_stop or step == first or step == last {
      platform = if call.is_second_platform { 2 } else { 1 }
      calls.push("{station}{platform} {after_eight(minute)}-{after_eight(minute + call.wait)}")
      minute += call.wait + 1 + call.run / 2
    } else if call.is_second_platform {
      calls.push("{station} {after_eight(minute)}")
    }

    if is_uneven { minute += call.run * (number % 4) }
  }

  "L{number}: {calls.join(", ")}"
}

// Uneven trains skip more stations and differ more in speed, so they often overtake.
pub fn Drawn.timetable(self, is_uneven: Bool = false) -> Timetable {
  trains = List.filled_by(@trains.size, at => @trains[at].text(at, is_uneven))
  var transfers = ",,,{@same_platform * 30}\n"
  for station in "ABCDEF".chars {
    transfers.add("{station},1,2,{@one_to_two * 60}\n{station},2,1,{@two_to_one * 60}\n")
  }

  from_trains(trains.map(train => train[..]), transfers)
}

// A slow model of the passenger, who tries every train that can be caught until none is left. It
// returns the soonest arrival at each station that can be reached.
pub fn model_arrivals(timetable: Timetable, from: StationId, since: Int) -> Map<StationId, Int> {
  hops = timetable.trains.flat_map(train => train.hops)
  var ridden = hops.filter(hop => hop.from.station == from and hop.depart >= since), done = 0
  var soonest = Map<StationId, Int>()
  while done < ridden.size {
    last = ridden[done]
    done += 1
    edit best = soonest.get_or_insert(last.to.station, last.arrive)
    best = min(best, last.arrive)
    for hop in hops {
      stays_on = hop.train == last.train and hop.position == last.position + 1
      if stays_on or model_can_change(timetable, last, hop) { ridden.push_unique(hop) }
    }
  }

  soonest
}

pub fn model_can_change(timetable: Timetable, off: Hop, on: Hop) -> Bool {
  off.train != on.train
    and timetable.transfers.seconds.get((off.to, on.from)) is some(needed)
    and off.arrive + needed <= on.depart
}
