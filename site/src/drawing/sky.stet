// The color of the sky, and the sun's paths across it.
import ../rules/calendar { Day, Minute, Month, minutes_in_day }
import ../rules/daylight { Period }
import ../rules/outlook { Outlook }
import ./panorama
import ./path { Spot }

pub data Color { red: F64, green: F64, blue: F64 }
pub Color is vector

// `darkness` is from 0 to 1.
pub data Sky { top: Color, horizon: Color, darkness: F64 }

fn rgb(red: F64, green: F64, blue: F64) -> Color { Color { red, green, blue } }

const night = Sky { top: rgb(12, 17, 38), horizon: rgb(38, 46, 82), darkness: 1.0 }
const dawn = Sky { top: rgb(62, 82, 142), horizon: rgb(255, 170, 112), darkness: 0.4 }
const day_sky = Sky { top: rgb(58, 128, 204), horizon: rgb(206, 228, 242), darkness: 0.0 }

pub fn for_altitude(degrees: F64) -> Sky {
  (other, part) = if degrees < 0.0 { (night, -degrees / 9.0) } else { (day_sky, degrees / 16.0) }
  blend = min(part, 1.0)
  Sky {
    top: dawn.top + (other.top - dawn.top) * blend,
    horizon: dawn.horizon + (other.horizon - dawn.horizon) * blend,
    darkness: dawn.darkness + (other.darkness - dawn.darkness) * blend,
  }
}

// The other five months' paths lie almost on top of these.
const guide_days = [
  Month.december,
  Month.january,
  Month.february,
  Month.march,
  Month.april,
  Month.may,
  Month.june,
].map(month => month.day(21))

pub fn month_lines(outlook: Outlook) -> Text {
  guide_days.map(day => stretch(outlook, day, 0, minutes_in_day)).join("")
}

// For each hour, a line from where the sun is then in December to where it is in June.
pub fn hour_lines(outlook: Outlook) -> Text {
  List
    .filled_by(24, hour => {
      panorama.sun_line(outlook, guide_days.map(day => outlook.ray_at(day, hour * 60)))
    })
    .join("")
}

pub fn period_line(outlook: Outlook, day: Day, period: Period) -> Text {
  stretch(outlook, day, period.from, period.to)
}

fn stretch(outlook: Outlook, day: Day, from: Int, to: Int) -> Text {
  minutes = List.filled_by((to - from).ceil_div(4) + 1, i => min(from + i * 4, to - 1))
  panorama.sun_line(outlook, minutes.map(minute => outlook.ray_at(day, minute)))
}

pub data Mark { key text: Text, spot: Spot }

// The whole hours of this day at which the sun is in front of the window.
pub fn hour_marks(outlook: Outlook, day: Day) -> List<Mark> {
  List.filled_by(24, hour => hour).filter_map(hour => {
    Mark { text: "{hour}", spot: try visible_sun(outlook, day, hour * 60) }
  })
}

// Names for the solstices' and the equinoxes' paths, each at the highest place that's in sight
// and away from the other labels.
pub fn path_names(outlook: Outlook, other_labels: [Spot]) -> List<Mark> {
  [(Month.december, "21 Dec"), (Month.march, "21 Mar & Sep"), (Month.june, "21 Jun")].filter_map(
    ((month, text)) => {
      spots = List.filled_by(144, i => visible_sun(outlook, month.day(21), i * 10))
      roomy = spots.filter_map(spot => spot).filter(spot => has_room(spot, other_labels))
      Mark { text, spot: try roomy.min_by(spot => spot.y) }
    }
  )
}

// A name's middle is 15 units above its spot.
fn has_room(spot: Spot, other_labels: [Spot]) -> Bool {
  panorama.x_of(-78.0) < spot.x < panorama.x_of(78.0)
    and spot.y > panorama.y_of(82.0)
    and other_labels.all(it => (it.x - spot.x).abs() > 80.0 or (it.y - spot.y + 15.0).abs() > 28.0)
}

fn visible_sun(outlook: Outlook, day: Day, minute: Minute) -> Spot? {
  ray = outlook.ray_at(day, minute)
  if not ray.is_daylight() or panorama.aside(outlook, ray.level).abs() >= 90.0 { return none }
  panorama.sun_spot(outlook, ray)
}

// The daylight minute at which the sun is drawn closest to a spot. A polar night has none.
pub fn nearest_minute(outlook: Outlook, day: Day, spot: Spot) -> Int? {
  minutes = List.filled_by(minutes_in_day, minute => minute)
  minutes.filter(minute => outlook.ray_at(day, minute).is_daylight()).min_by(minute => {
    sun = panorama.sun_spot(outlook, outlook.ray_at(day, minute))
    (sun.x - spot.x).hypot(sun.y - spot.y)
  })
}
