import ./route { ReturnDirection }
import ./samples { plain_hop }

test "a hop with no rain figure is flagged from 10 GHz, and zero is a figure" {
  below = Hop { ..plain_hop(40, 90), frequency_ghz: 9.999 }
  back = ReturnDirection { frequency_ghz: 10, antenna_height_m: 50, fade_outage_s: 80 }
  at_limit = each(Hop { ..below, frequency_ghz: 10 }, Hop { ..below, return_direction: back })
  dry = Hop { ..at_limit, rain_outage_s: 0 }
  expect not is_rain_missing(below) and is_rain_missing(at_limit) and not is_rain_missing(dry)
  expect predict(at_limit).outage(two_way: false) == 90
    and predict(dry).outage(two_way: false) == 90
}

test "a prediction whose directions aren't its hop's isn't read back from the cache" {
  predicted = predict(samples.ridge().hops[0])
  text = json.encode(predicted)
  expect json.try_decode<HopPrediction>(text) == predicted

  back = predicted.return_direction else panic("the hop has a return direction")
  (go_text, back_text) = (json.encode(predicted.go), json.encode(back))
  (right, wrong) = each((go_text, back_text), (back_text, go_text), (back_text, Text("null")))
  expect json.try_decode<HopPrediction>(text.replace(right, wrong)) is none
}
