// What has been entered, and all that follows from it.
import ./rules/calendar { Day, Minute, Month }
import ./rules/daylight { Daylight }
import ./rules/outlook { Outlook }
import ./rules/study { example }

var study = example

// The moment that's being looked at.
pub var day: Day = Month.december.day(21)
pub var minute: Minute = 12 * 60 + 30

pub live site = @study.site
pub live floor = @study.floor

pub live outlook = Outlook(@site)
pub live daylight = Daylight(@outlook, @floor, @day)
pub live ray = @outlook.ray_at(@day, @minute)
pub live light = @outlook.light(@floor, @ray)

pub fn set_minute(new_minute: Int) { @minute = new_minute.clamp(0, calendar.minutes_in_day - 1) }
