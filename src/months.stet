// The paper's calendar.
import time { YearMonth }
import tzdata

const wales = tzdata.load("Europe/London") else panic("the time zone database has Britain")

pub fn month_in_wales(now: Moment) -> YearMonth { wales.to_local(now).date.year_month() }

test "a month begins at midnight in Wales, in summer and in winter" {
  (instant, month) = each(
    ("2027-06-30T22:59:59Z", "2027-06"),
    ("2027-06-30T23:00:00Z", "2027-07"),
    ("2027-12-31T23:59:59Z", "2027-12"),
    ("2028-01-01T00:00:00Z", "2028-01"),
  )
  expect "{month_in_wales(time.parse(instant) else panic("not a time"))}" == month
}
