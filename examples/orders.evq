event paid { order: number, amount: number }
event shipped { order: number }
event cancelled { order: number }

# Orders that were paid for, and then neither shipped nor cancelled within an hour.
query unshipped {
  paid(order as $order, amount as $amount)
  then no shipped(order == $order) or cancelled(order == $order) within 1h
}
