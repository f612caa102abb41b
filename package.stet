stet 55 sha384:26ddffcae810c9e652173bd82c143449b901fbec22662ef3d37be99e9c436ea6b13803723d2f2c6d0cbd96cded67af8a

// All that this program may access. If its code needs more, stet check says what to add.
limits src/main.stet
  may listen on ($HOST or 127.0.0.1):($PORT or 8080)
  may connect to $DATABASE_URL

  // One file says which rows a statement can reach. Plain SQL can reach any (stet doc POSTGRES).
  only src/access may use server/tables
  nobody may use db.unchecked

  // The claims in src/main.stet are about these modules' functions, so there's no way around them.
  only src/job_store may use src/access.entries
  only src/losses may use src/access.runs

  // Tokens are stored in one place, which claims who may be handed whose.
  only src/accounts may use src/access.accounts
