// Which day it is for the program. Everyone goes by this one calendar, wherever their device is.
import time
import tzdata
import zone

pub const local_zone: zone.Zone = tzdata.load("America/Chicago") else panic("tzdata has that zone")

pub fn today(now: Moment) -> time.Date { local_zone.to_local(now).date }

// In March, Oklahoma is six hours behind UTC, and in July five.
expect "{today(time.parse("2027-03-02T05:59:59Z") else never)}" == "2027-03-01"
expect "{today(time.parse("2027-07-02T05:00:00Z") else never)}" == "2027-07-02"
