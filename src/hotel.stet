// A hotel's inventory, and the share of its rooms that each facility covers.
import json { Json }
import ./area { Area, Listing, Rooms, Terms, rooms_counted }
import ./evidence { Evidence }
import ./scheme { Name, Scope }
import ./season { Season, all_year }
import ./share { Share }

// A facility as the hotel describes it. Without `rooms`, it's in every room of its type.
pub data Entry {
  name: Name,
  rooms: Rooms? = none,
  open: Season = all_year,
  evidence: List<Evidence> = [],
}

pub data RoomType { name: Name, rooms: Rooms, facilities: List<Entry> = [] }

// A hotel as staff write it, before its parts are checked against each other.
pub data Inventory is Json {
  name: Name,
  open: Season = all_year,
  facilities: List<Entry> = [],
  room_types: List<RoomType>,
}

pub type Hotel {
  pub readonly name: Name,
  pub readonly open: Season,
  pub readonly areas: List<Area>,
}

pub type Problem =
  | no_rooms
  | too_many_rooms
  | repeated_room_type(Name)
  | rooms_of_hotel_facility(Name)

pub Problem is Shown {
  fn text(self) -> Text {
    match self {
      :no_rooms => "the hotel has no rooms"
      :too_many_rooms => "the hotel has more than {u32.max_value()} rooms"
      :repeated_room_type(name) => "two room types are called \"{name}\""
      :rooms_of_hotel_facility(name) =>
        "\"{name}\" is listed for the whole hotel, so it can't have a number of rooms"
    }
  }
}

pub fn Hotel.new(inventory: Inventory) -> Hotel {
  if inventory.room_types.is_empty() { fail Problem.no_rooms }
  if inventory.facilities.first_where(entry => entry.rooms is not none) is some(entry) {
    fail Problem.rooms_of_hotel_facility(entry.name)
  }

  var areas: List<Area> = [furnished(Area.whole_hotel(), inventory.facilities)]
  var names = Set<Name>(), rooms: u32 = 0
  for room_type in inventory.room_types {
    if not names.add(room_type.name) { fail Problem.repeated_room_type(room_type.name) }
    rooms = rooms.checked_add(room_type.rooms) else fail Problem.too_many_rooms
    areas.push(furnished(Area.of_rooms(room_type.name, room_type.rooms), room_type.facilities))
  }

  Hotel { name: inventory.name, open: inventory.open, areas }
}

pub fn Hotel.from_json(source: [u8]) -> Hotel { Hotel.new(json.decode_strict<Inventory>(source)) }

fn furnished(take area: Area, entries: [Entry]) -> Area {
  for entry in entries {
    area.add(Listing {
      facility: entry.name,
      rooms: entry.rooms else area.size,
      open: entry.open,
      evidence: entry.evidence,
    })
  }

  area
}

// All of the hotel's rooms, or 1 for the hotel as a whole.
pub spec fn total_rooms(hotel: Hotel, scope: Scope) -> Int {
  hotel.areas.sum(area => if area.scope() == scope { Int(area.size) } else { 0 })
}

// Those of them in which a facility counts.
pub spec fn covered_rooms(hotel: Hotel, terms: Terms) -> Int {
  hotel.areas.sum(area => if area.scope() == terms.facility.scope {
    rooms_counted(area, terms)
  } else {
    0
  })
}

pub fn Hotel.share(self, terms: Terms) -> Share {
  claim result.total == total_rooms(self, terms.facility.scope)
  claim result.covered == covered_rooms(self, terms)

  var covered: u32 = 0, total: u32 = 0
  for area in @areas {
    if area.scope() != terms.facility.scope { continue }
    covered += area.covered(terms)
    total += area.size
  }

  Share { covered, total }
}
