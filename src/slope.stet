// What rain does on one slope of the mountain: some soaks in, and the rest runs off.

// In millimeters an hour.
pub type Rain = Int where 0 <= it <= 99

// How wet the ground is, in percent. It's also the share of the rain that runs off.
pub type Wetness = Int where 0 <= it <= 100

// Minutes since the weather's record began.
pub type Minute = Int

// The water that the ground can hold, as a sum of each minute's Rain.
const capacity = 2500
const drained_each_minute = 3

// One minute on a slope.
pub data Sample { rain: Rain, wetness: Wetness }

// Returns the water that the slope sheds into its stream, in the same unit as the rain.
pub fn Sample.runoff(self) -> Rain {
  claim result <= @rain
  claim if @wetness == 100 { result == @rain }

  @rain * @wetness / 100
}

pub proof fn wetter_ground_sheds_no_less(drier: Sample, wetter: Sample) {
  require drier.rain == wetter.rain, drier.wetness <= wetter.wetness
  claim drier.runoff() <= wetter.runoff()
}

// Returns a Sample for each minute of `rainfall`, as the ground fills and drains.
pub fn soak(at_dawn: Wetness, rainfall: [Rain]) -> List<Sample> {
  claim result.size == rainfall.size
  claim every minute, rain in rainfall { result[minute].rain == rain }

  var samples = List<Sample>(), held = at_dawn * capacity / 100
  for rain in rainfall {
    sample = Sample { rain, wetness: held * 100 / capacity }
    samples.push(sample)
    held = (held + rain - sample.runoff() - drained_each_minute).clamp(0, capacity)
  }

  samples
}
