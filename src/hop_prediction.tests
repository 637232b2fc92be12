import ./samples { plain_hop }

test "a hop with no rain figure is flagged from 10 GHz, and zero is a figure" {
  below = Hop { ..plain_hop(40, 90), frequency_ghz: 9.999 }
  at_limit = Hop { ..below, frequency_ghz: 10 }
  dry = Hop { ..at_limit, rain_outage_s: 0 }
  expect not is_rain_missing(below) and is_rain_missing(at_limit) and not is_rain_missing(dry)
  expect predict(at_limit).outage() == 90 and predict(dry).outage() == 90
}
