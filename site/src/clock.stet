// Keeps the page in step with the time.
import locale

// The device's time, to within half a minute.
pub var now = Clock.now()

task keep_time {
  loop {
    await sleep(30s)
    @now = Clock.now()
  }
}

// The server only sends news when something is saved, and a cutoff passes with no save. So while
// `cutoff` is still ahead by the server's account, this asks again once it has passed by the
// device's. It keeps asking, since the device's clock may be fast.
pub view RefreshAt(cutoff: Moment) {
  task ask_again {
    restart on cutoff

    loop {
      left = cutoff - Clock.now()
      await sleep(left.clamp(2s, 1m))
      if Clock.now() >= cutoff { Server.refresh() }
    }
  }

  <span hidden></span>
}

// As in "Thu, Mar 4, 12:00 PM". Forecasts are about days of the week, so that comes first.
pub fn day_and_time(at: Moment) -> Text { "{day(at)}, {locale.moment_time(at)}" }

// As in "Mon, Mar 1, 8:00:40 PM (Tue, Mar 2, 03:00:40 UTC)", since observations are in UTC. The
// seconds are left out if there are none.
pub fn local_and_utc(at: Moment) -> Text {
  (minutes, seconds) = (at.seconds().floor_div(60), at.seconds().floor_mod(60))
  var utc = "{minutes.floor_div(60).floor_mod(24).zero_pad(2)}:{minutes.floor_mod(60).zero_pad(2)}"
  if seconds > 0 { utc.add(":{seconds.zero_pad(2)}") }
  local = locale.moment_time(at, if seconds > 0 { :medium } else { :short })
  "{day(at)}, {local} ({day(at, zone: "UTC")}, {utc} UTC)"
}

fn day(at: Moment, zone: Str = "") -> Text {
  weekday = locale.moment_date(at, :short_weekday, zone: zone)
  "{weekday}, {locale.moment_date(at, :month_and_day, zone: zone)}"
}
