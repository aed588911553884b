stet 55

limits src/counting/main.stet
  may run nothing

limits src/http/main.stet
  may run nothing
  may connect to 127.0.0.1:9

limits src/busy/main.stet
  may run true
  may connect to 127.0.0.1:9
