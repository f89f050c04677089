// Messages that are owed to drivers. They're saved along with the change that caused them, and
// written to the outboxes afterward, so a crash can delay one but can't lose it.
import json { Json }
import ./drivers { Name }

pub type News = offer(deadline: Moment) | booked | declined | expired | withdrawn | cancelled

// `ride` is the ride's index.
pub data Message { number: Int, driver: Name, ride: Size, news: News }

pub type Post { last_number: Int = 0, pub readonly unsent: List<Message> = [] }
  // No number is used twice, or one letter could overwrite another or be marked sent in its place.
  claim @last_number >= 0
      and (every message in @unsent { 1 <= message.number <= @last_number })
      and every index in 1..@unsent.size { @unsent[index - 1].number < @unsent[index].number },
    "the messages are wrongly numbered"

pub Post is Json

// Post only compares neighbours, so that reading a scheme stays quick. The rest follows from that.
proof fn all_are_in_order(messages: [Message]) {
  require every index in 1..messages.size { messages[index - 1].number < messages[index].number }
  claim every later in 0..messages.size {
    every earlier in 0..later { messages[earlier].number < messages[later].number }
  }

  if messages.size > 1 { all_are_in_order(messages[..messages.size - 1]) }
}

pub fn Post.new() -> Post { Post {} }

// Half of an Int's range is far more than one command can use, and only an edit by hand leaves
// less.
pub fn Post.has_numbers_left(self) -> Bool { @last_number <= Int.max_value() / 2 }

// Drops any older news of that ride that the driver hasn't had yet, as it's no longer true.
pub fn Post.tell(edit self, driver: Name, ride: Size, news: News) {
  claim @unsent
    == (old @unsent).filter(message => not (message.ride == ride and message.driver == driver))
      + [Message { number: @last_number, driver, ride, news }]
  claim every message in @unsent {
    if message.ride == ride and message.driver == driver {
      message.news == news
    } else {
      (old @unsent).has(message)
    }
  }

  claim every name: Name {
    every index: Size {
      @owes(name, index) == ((old self).owes(name, index) or (name == driver and index == ride))
    }
  }

  proof all_are_in_order(@unsent)
  @unsent.retain(message => not (message.ride == ride and message.driver == driver))
  @last_number += 1
  @unsent.push(Message { number: @last_number, driver, ride, news })
}

pub fn Post.owes(self, driver: Name, ride: Size) -> Bool {
  claim result == any message in @unsent { message.driver == driver and message.ride == ride }

  @unsent.any(message => message.ride == ride and message.driver == driver)
}

pub fn Post.mark_sent(edit self, numbers: Set<Int>) {
  claim @unsent == (old @unsent).filter(message => not numbers.has(message.number))

  proof all_are_in_order(@unsent)
  @unsent.retain(message => not numbers.has(message.number))
}
