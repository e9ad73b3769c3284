{"ts":1799227800.5,"msg":"order 1001 shipped","order_id":"1001"}
{"ts":1799227860,"msg":"order 1002 shipped","order_id":"1002"}
{"ts":1799227920,"msg":"order 01003 shipped","order_id":"01003"}
{"ts":1799227980,"msg":"payment captured","orderId":9}
{"ts":1799230200,"msg":"idle"}
