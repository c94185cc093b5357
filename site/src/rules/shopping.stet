// The shopping list, which is always worked out afresh from the kept bolts.
import ./bolt { Order }
import ./thread { Thread }
import ./tray { Kept }

pub data Item { kept: Kept, order: Order }

// Bolts that are bought together. `order` is the first one's, and each item has its own cut.
pub data Line { order: Order, items: List<Item> }

pub fn Line.quantity(self) -> Int { @items.sum(item => Int(item.kept.quantity)) }

pub data ShoppingList { to_order: List<Line> = [], not_ready: List<Kept> = [] }

// Two "other" heads needn't be alike.
fn can_share(a: Order, b: Order) -> Bool {
  a.thread == b.thread
    and a.supply.ordered().length == b.supply.ordered().length
    and a.head == b.head
    and a.head != :other
}

pub fn shopping_list(bolts: [Kept], known: [Thread]) -> ShoppingList {
  // Every kept bolt is on the list once, and nothing else is on it.
  claim every kept: Kept { result.times_listed(kept) == bolts.count(it => it == kept) }
  claim result.not_ready == bolts.filter(it => it.bolt.order(known) is none)
  claim every line in result.to_order { line.is_sound(known) }
  claim are_apart(result.to_order)

  var list = ShoppingList {}
  for done, kept in bolts {
    invariant every one: Kept {
      list.times_listed(one) == bolts[..done].count(it => it == one)
    }

    invariant list.not_ready == bolts[..done].filter(it => it.bolt.order(known) is none)
    invariant every line in list.to_order { line.is_sound(known) }
    invariant are_apart(list.to_order)

    if kept.bolt.order(known) is some(order) {
      item = Item { kept, order }
      if list.to_order.find_where(line => can_share(line.order, order)) is some(at) {
        list.to_order[at].items.push(item)
      } else {
        list.to_order.push(Line { order, items: [item] })
      }
    } else {
      list.not_ready.push(kept)
    }
  }

  list
}

spec fn ShoppingList.times_listed(self, kept: Kept) -> Int {
  @to_order.sum(line => line.items.count(item => item.kept == kept))
    + @not_ready.count(it => it == kept)
}

// Each bolt on the line is ordered just as its own readings, head and length say now.
spec fn Line.is_sound(self, known: [Thread]) -> Bool {
  @items.size >= 1
    and @items[0].order == @order
    and (@order.head != :other or @items.size == 1)
    and every item in @items {
      item.kept.bolt.order(known) == item.order and is_same_purchase(item.order, @order)
    }
}

// No two lines could have been one.
spec fn are_apart(lines: [Line]) -> Bool {
  every later in 0..lines.size {
    every earlier in 0..later {
      lines[later].order.head == :other
        or not is_same_purchase(lines[earlier].order, lines[later].order)
    }
  }
}

spec fn is_same_purchase(a: Order, b: Order) -> Bool {
  (a.thread, a.supply.ordered().length, a.head) == (b.thread, b.supply.ordered().length, b.head)
}
