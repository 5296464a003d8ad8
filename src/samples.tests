// Calendars and designs that several modules' tests share.
import ./calendar { Calendar, Month }
import ./design { Design }

pub fn persian_calendar() -> Calendar {
  names = "Farvardin Ordibehesht Khordad Tir Mordad Shahrivar Mehr Aban Azar Dey Bahman"
  var months = List<Month>()
  for index, name in names.words().list() {
    length = if index < 6 { 31 } else { 30 }
    months.push(Month { name, common: length, leap: length })
  }

  months.push(Month { name: "Esfand", common: 29, leap: 30 })
  Calendar.new(months, [1403, 1408, 1412, 1416, 1420, 1424, 1428, 1432], 33)
}

pub const nowruz_text: Str = embed "../designs/nowruz.txt"

pub fn nowruz() -> Design { design.parse(nowruz_text) }
