// The wording of the messages in drivers' outboxes.
import ./post { Message, News }
import ./scheme { Scheme }
import ./uk_time { moment_text, span_text }

// Names sort in the order in which the messages were made.
pub fn file_name(message: Message) -> Text {
  "{message.number.zero_pad(8)}-ride-{message.ride + 1}-{label(message.news)}.txt"
}

table label(news: News) -> Str {
  :offer(_)  => "offer"
  :booked    => "booked"
  :declined  => "declined"
  :expired   => "expired"
  :withdrawn => "withdrawn"
  :cancelled => "cancelled"
}

// Only the driver who is booked is told who the passenger is.
pub fn opening(scheme: Scheme, message: Message) -> Text {
  request = scheme.rides[message.ride].request
  number = message.ride + 1
  match message.news {
    :offer(deadline) => "Can you drive ride {number}? Please answer by {moment_text(deadline)}."
    :booked => "Ride {number} is yours. The passenger is {request.passenger} ({request.phone})."
    :declined => "You have declined ride {number}. Please don't drive it."
    :expired => "The offer of ride {number} has run out. Please don't drive it."
    :withdrawn => "The offer of ride {number} is withdrawn. Please don't drive it."
    :cancelled => "Ride {number} is cancelled. Please don't drive it."
  }
}

pub fn letter(scheme: Scheme, message: Message) -> Text {
  request = scheme.rides[message.ride].request
  """
    Driver: {message.driver} ({scheme.drivers[message.driver].phone})

    {opening(scheme, message)}

    When: {span_text(request.hours)}
    From: {request.from}
    To: {request.to}
    Needs: {request.needs}

    """
}
