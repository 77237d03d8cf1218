// What rain does on one slope of the mountain: some soaks in, and the rest runs off.

// In millimeters an hour.
pub type Rain = Int where 0 <= it <= 99

// How wet the ground is, in percent. It's also the share of the rain that runs off.
pub type Wetness = Int where 0 <= it <= 100

// Minutes since the weather's record began.
pub type Minute = Int

// The water that the ground can hold, as a sum of each minute's Rain.
const capacity = 2500
const drained_each_minute = 3

// One minute on a slope.
pub data Sample { rain: Rain, wetness: Wetness }

// Returns the water that the slope sheds into its stream, in the same unit as the rain.
pub fn Sample.runoff(self) -> Rain {
  claim result <= @rain
  claim if @wetness == 100 { result == @rain }
  claim if @wetness == 0 { result == 0 }

  @rain * @wetness / 100
}

pub proof fn wetter_ground_sheds_no_less(drier: Sample, wetter: Sample) {
  require drier.rain == wetter.rain, drier.wetness <= wetter.wetness
  claim drier.runoff() <= wetter.runoff()
}

// Returns the water in the ground as a minute begins, where 25 is one percent of Wetness. The
// ground keeps the rain that it doesn't shed, and drains 3 each minute.
spec fn held_at(at_dawn: Wetness, rainfall: [Rain], minute: Int) -> Int {
  claim 0 <= result <= 2500

  if not 0 < minute <= rainfall.size { return 25 * at_dawn }
  held = held_at(at_dawn, rainfall, minute - 1)
  rain = rainfall[minute - 1]
  min(max(held + rain - rain * (held / 25) / 100 - 3, 0), 2500)
}

// Returns a Sample for each minute of `rainfall`, as the ground fills and drains.
pub fn soak(at_dawn: Wetness, rainfall: [Rain]) -> List<Sample> {
  claim result.size == rainfall.size
  claim every minute, rain in rainfall { result[minute].rain == rain }
  claim every minute, sample in result { sample.wetness == held_at(at_dawn, rainfall, minute) / 25 }

  var samples = List<Sample>(), held = at_dawn * capacity / 100
  for minute, rain in rainfall {
    invariant held == held_at(at_dawn, rainfall, minute)

    sample = Sample { rain, wetness: held * 100 / capacity }
    samples.push(sample)
    held = (held + rain - sample.runoff() - drained_each_minute).clamp(0, capacity)
  }

  samples
}

pub proof fn rain_wets_the_ground(at_dawn: Wetness, rainfall: [Rain], minute: Size) {
  require minute + 1 < rainfall.size

  spec before = soak(at_dawn, rainfall)[minute]
  spec after = soak(at_dawn, rainfall)[minute + 1]
  spec soaked_in = before.rain - before.runoff()

  claim if soaked_in >= 28 { after.wetness > before.wetness }
  claim if soaked_in >= 3 { after.wetness >= before.wetness }

  // Nothing else does.
  claim if before.rain == 0 { after.wetness <= before.wetness }
}

// Ground that starts the day wetter sheds no less in any minute of it, whatever the rain.
pub proof fn wetter_dawn_sheds_no_less(
  drier: Wetness,
  wetter: Wetness,
  rainfall: [Rain],
  minute: Size,
) {
  require drier <= wetter, minute < rainfall.size
  claim soak(drier, rainfall)[minute].runoff() <= soak(wetter, rainfall)[minute].runoff()

  wetter_ground_stays_wetter(drier, wetter, rainfall, minute)
}

proof fn wetter_ground_stays_wetter(
  drier: Wetness,
  wetter: Wetness,
  rainfall: [Rain],
  minute: Size,
) {
  require drier <= wetter
  claim held_at(drier, rainfall, minute) <= held_at(wetter, rainfall, minute)
}
