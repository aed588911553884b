stet 55

limits src/main.stet
  may run nothing
  may connect to $DATABASE_URL
  nobody may use db.unchecked
