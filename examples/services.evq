log pay { time: time in ms, type: msg }
log depot { time: ts in s }

event `payment captured` from pay { orderId: text or number }
event shipped from depot when msg contains "shipped" { msg: text, order_id: text }

query unshipped {
  `payment captured`(orderId as $order)
  then no shipped(order_id == $order) within 1h
}
