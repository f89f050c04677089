// The volunteers, and what their vehicles can carry.
import json { Json }
import time { Date }
import ./spans { Hours, Span }

// A driver's short name is also the name of their outbox, so it has to suit a folder.
pub type Name = Text
  where is_short_name(it), "has to be 1 to 255 lower-case letters, digits or hyphens, such as ann-t"

fn is_short_name(name: Str) -> Bool {
  1 <= name.size <= 255 and name.bytes.all(byte => byte is 'a'..='z' | '0'..='9' | '-')
}

// Text that a coordinator typed. It can't add a line to a message, or move a terminal's cursor.
pub type Line = Text where is_line(it), "has to be one line of text, and not blank"

fn is_line(text: Str) -> Bool {
  not text.is_blank() and not text.char_list().any(char => char.is_unsafe_to_print())
}

// The room that a vehicle has, or that a ride needs. A passenger in a wheelchair takes no seat.
pub data Room { seats: u8, wheelchairs: u8 }

pub Room is Shown {
  fn text(self) -> Text {
    seats = Int(@seats).with_noun("seat", "seats")
    wheelchairs = Int(@wheelchairs).with_noun("wheelchair", "wheelchairs")
    if @wheelchairs == 0 {
      seats
    } else if @seats == 0 {
      wheelchairs
    } else {
      "{seats}, {wheelchairs}"
    }
  }
}

// Returns the part of these needs that the vehicle meets.
pub fn Room.met_by(self, vehicle: Room) -> Room {
  Room { seats: min(@seats, vehicle.seats), wheelchairs: min(@wheelchairs, vehicle.wheelchairs) }
}

pub type Miles = u16

// `with_noun` would put commas in a large number.
pub fn miles_text(miles: Int) -> Text {
  if miles == 1 { "1 mile" } else { "{miles} miles" }
}

pub data Driver {
  phone: Line,
  vehicle: Room,
  free: Hours = Hours.none_yet(),
  busy: Hours = Hours.none_yet(),
  miles_by_day: Map<Date, Miles> = Map(),  // driving that wasn't on a ride
}

pub Room is Json
pub Driver is Json

pub const recent_days = 28

pub fn is_recent(date: Date, today: Date) -> Bool {
  0 <= time.days_between(date, today) < recent_days
}

// Returns the part of their recent mileage that wasn't on rides.
pub fn Driver.recent_other_miles(self, today: Date) -> Int {
  // It's all the miles of the 28 days that end today, and no others.
  claim result == @miles_by_day.entry_list().sum(entry => {
    if today.day_number() - 27 <= entry.key.day_number() <= today.day_number() {
      Int(entry.value)
    } else {
      0
    }
  })

  var total = 0
  for date, miles in @miles_by_day {
    if is_recent(date, today) { total += miles }
  }

  total
}

pub fn Driver.has_room_for(self, needs: Room) -> Bool {
  needs.seats <= @vehicle.seats and needs.wheelchairs <= @vehicle.wheelchairs
}

// No command leaves a moment both free and busy. If an edit by hand does, it's busy.
pub fn Driver.is_free_for(self, hours: Span) -> Bool {
  @free.covers(hours) and not @busy.overlaps(hours)
}

pub fn Driver.can_drive(self, hours: Span, needs: Room) -> Bool {
  @has_room_for(needs) and @is_free_for(hours)
}
