// What a person has asked for since the last frame. The task that owns the world carries it out.
import ../world { Order }
import ./hints

var waiting: List<Order> = []

pub fn give(order: Order) {
  hints.hear(order)
  @waiting.push(order)
}

pub fn collect() -> List<Order> { replace(edit @waiting, []) }
