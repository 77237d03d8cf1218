// The island's three canyons, and the streams that feed them.
//
// Distance is counted in cells. Water travels one cell a minute, so a length is also a travel time.

pub const canyon_length = 36

// No rain falls closer to a canyon than this.
pub const min_travel = 15

// A place in a canyon, from its top down to its mouth.
pub type Cell = Int where 0 <= it <= canyon_length

pub type StreamLength = Int where min_travel <= it <= 60

// A stream drains one slope of the mountain, which it's named after.
pub data Stream { name: Text, length: StreamLength, joins_at: Cell }

pub data Canyon {
  name: Text,
  streams: [Stream; 3],  // The one that joins last comes first.
  contact_points: List<Cell>,
  exits: List<Cell>,
} where contact_points.size >= 3

// Returns the contact points where a group can hold above the water.
pub fn Canyon.high_ground(self) -> [Cell; 2] { [@contact_points[0], @contact_points[2]] }

// Says that the exits are listed from the top down, and that none is at the mouth.
pub spec fn Canyon.has_exits_in_order(self) -> Bool {
  @exits.is_sorted() and not @exits.has(canyon_length)
}

pub spec fn Canyon.has_high_ground_in_order(self) -> Bool {
  @high_ground()[0] < @high_ground()[1] < canyon_length
}

pub spec fn Canyon.has_no_contact_at_mouth(self) -> Bool { not @contact_points.has(canyon_length) }

pub fn Stream.feeds(self, cell: Cell) -> Bool { @joins_at <= cell }

// Returns the minutes that water takes from this stream's slope to a cell that it feeds.
pub fn Stream.travel_time(self, cell: Cell) -> Int { @length + cell - @joins_at }

// From north to south.
pub const canyons: [Canyon; 3] = [
  Canyon {
    name: "Fern Gorge",
    streams: [
      Stream { name: "Mossback", length: 30, joins_at: 22 },
      Stream { name: "Cloud Pass", length: 26, joins_at: 9 },
      Stream { name: "The Piton", length: 20, joins_at: 0 },
    ],
    contact_points: [2, 11, 19, 26],
    exits: [5, 14, 21, 29],
  },
  Canyon {
    name: "Black Slot",
    streams: [
      Stream { name: "Old Crater", length: 32, joins_at: 16 },
      Stream { name: "Ash Flats", length: 25, joins_at: 6 },
      Stream { name: "Hawk Ridge", length: 20, joins_at: 0 },
    ],
    contact_points: [4, 14, 23],
    exits: [8, 18, 25],
  },
  Canyon {
    name: "Seven Falls",
    streams: [
      Stream { name: "Guava Hill", length: 24, joins_at: 26 },
      Stream { name: "Tea Garden", length: 28, joins_at: 13 },
      Stream { name: "The Saddle", length: 20, joins_at: 0 },
    ],
    contact_points: [7, 16, 21, 28],
    exits: [9, 23, 30],
  },
]

claim every canyon in canyons {
  canyon.has_exits_in_order()
    and canyon.has_high_ground_in_order()
    and canyon.has_no_contact_at_mouth()
}
