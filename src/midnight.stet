// The canal's local time, which decides when trading in a turn closes.
import settings
import tzdata
import zone { Zone }

// There's no default, since the wrong zone would let turns change hands after midnight.
pub fn zone_from_settings() -> Zone {
  name = settings.text("TIME_ZONE") else fail settings.invalid("TIME_ZONE", "is required")
  tzdata.load(name) else fail settings.invalid("TIME_ZONE", "must be a name such as Asia/Kolkata")
}

// Returns the start of the local day that `moment` is in. If the clocks skip midnight, that's when
// they jump, and if they show it twice, it's the first time.
pub fn preceding(moment: Moment, local: Zone) -> Moment {
  spec day = local.to_local(moment).date
  claim if 0 < day.year < 9999 {
    result <= moment and not local.to_local(result).date.is_before(day) and every earlier: Moment {
      if earlier < result { local.to_local(earlier).date.is_before(day) }
    }
  }

  local.start_of_day(local.to_local(moment).date)
}
