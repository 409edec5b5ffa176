// What lies on the clerk's desk: the diary, today's call and her last entry. The line that she's
// typing is in `drafting`, the pages that lie open in `open_week`, and what changes the diary in
// `recording`.
import ./listings
import ./saving

pub live diary = saving.diary
pub live call = listings.call(@diary)
pub live waiting = @call.filter(listing => listing.case.awaits_date())
pub live last_change = @diary.orders.last()?.change
pub live last_booking = listings.last_booked(@diary)
