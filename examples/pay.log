{"time":1799226000123,"msg":"payment captured","orderId":1001}
{"time":1799226060000,"msg":"payment captured","orderId":1.002e3}
{"time":1799226300000,"msg":"payment captured","orderId":1003}
{"time":1799226400000,"msg":"receipt shipped","order_id":"1003"}
{"time":1799229720000,"msg":"payment captured","orderId":"A-7"}
