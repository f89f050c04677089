// The wording of the messages in drivers' outboxes.
import ./post { Message, News }
import ./rides { Ride }
import ./scheme { Scheme }
import ./uk_time { moment_text, span_text }

// Names sort in the order in which the messages were made.
pub fn file_name(message: Message) -> Text {
  "{message.number.zero_pad(8)}-ride-{message.ride + 1}-{label(message.news)}.txt"
}

table label(news: News) -> Str {
  :offer(_)  => "offer"
  :booked    => "booked"
  :declined  => "declined"
  :expired   => "expired"
  :withdrawn => "withdrawn"
  :cancelled => "cancelled"
}

// Only the driver who is booked is told who the passenger is.
pub fn opening(scheme: Scheme, message: Message) -> Text {
  request = scheme.rides[message.ride].request
  number = message.ride + 1
  match message.news {
    :offer(deadline) => "Can you drive ride {number}? Please answer by {moment_text(deadline)}."
    :booked => "Ride {number} is yours. The passenger is {request.passenger} ({request.phone})."
    :declined => "You have declined ride {number}. Please don't drive it."
    :expired => "The offer of ride {number} has run out. Please don't drive it."
    :withdrawn => "The offer of ride {number} is withdrawn. Please don't drive it."
    :cancelled => "Ride {number} is cancelled. Please don't drive it."
  }
}

// A ride's hours, as a driver is given them in a letter or on the phone.
pub fn hours_lines(ride: Ride, indent: Str = "") -> Text {
  when = "{indent}When: {span_text(ride.request.hours)}"
  earlier = ride.moved_from else return when
  "{when}\n{indent}Moved from: {span_text(earlier)}"
}

fn miles_line(ride: Ride, news: News) -> Text {
  if news is :offer(_) | :booked and ride.estimate is some(miles) {
    "Miles: about {miles}\n"
  } else {
    ""
  }
}

pub fn letter(scheme: Scheme, message: Message) -> Text {
  // Nobody is given a moved ride's hours without being told that it has moved.
  spec told = scheme.rides[message.ride]
  claim if told.moved_from is some(earlier) {
    result.contains("When: {span_text(told.request.hours)}\nMoved from: {span_text(earlier)}\n")
  } else {
    result.contains("When: {span_text(told.request.hours)}\nFrom: ")
  }

  ride = scheme.rides[message.ride]
  request = ride.request
  """
    Driver: {message.driver} ({scheme.drivers[message.driver].phone})

    {opening(scheme, message)}

    {hours_lines(ride)}
    From: {request.from}
    To: {request.to}
    Needs: {request.needs}
    {miles_line(ride, message.news)}
    """
}

// Unless it's a booking, a letter is the same in any two schemes that agree on the journey and on
// the driver's own phone. So it says nothing of this passenger, or of any other.
pub proof fn only_a_booking_names_the_passenger(a: Scheme, b: Scheme, message: Message) {
  require message.news is not :booked
  require a.rides.get(message.ride) is some(ours)
    and b.rides.get(message.ride) is some(theirs)
    and ours.request.hours == theirs.request.hours
    and ours.request.from == theirs.request.from
    and ours.request.to == theirs.request.to
    and ours.request.needs == theirs.request.needs
    and ours.moved_from == theirs.moved_from
    and ours.estimate == theirs.estimate
  require a.drivers.has(message.driver) and b.drivers.has(message.driver)
  require a.drivers[message.driver].phone == b.drivers[message.driver].phone

  claim letter(a, message) == letter(b, message)
}
