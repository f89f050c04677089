// Messages that are owed to drivers. They're saved along with the change that caused them, and
// written to the outboxes afterward, so a crash can delay one but can't lose it.
import json { Json }
import ./drivers { Name }

pub type News = offer(deadline: Moment) | booked | declined | expired | withdrawn | cancelled

// `ride` is the ride's index.
pub data Message { number: Int, driver: Name, ride: Size, news: News }

pub type Post { last_number: Int = 0, pub readonly unsent: List<Message> = [] }

pub Post is Json

pub fn Post.new() -> Post { Post {} }

// Drops any older news of that ride that the driver hasn't had yet, as it's no longer true.
pub fn Post.tell(edit self, driver: Name, ride: Size, news: News) {
  @unsent.retain(message => not (message.ride == ride and message.driver == driver))
  @last_number += 1
  @unsent.push(Message { number: @last_number, driver, ride, news })
}

pub fn Post.owes(self, driver: Name, ride: Size) -> Bool {
  @unsent.any(message => message.ride == ride and message.driver == driver)
}

pub fn Post.mark_sent(edit self, numbers: Set<Int>) {
  @unsent.retain(message => not numbers.has(message.number))
}
