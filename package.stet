stet 55 sha384:26ddffcae810c9e652173bd82c143449b901fbec22662ef3d37be99e9c436ea6b13803723d2f2c6d0cbd96cded67af8a

// All that this program may access. If its code needs more, stet check says what to add.
limits src/main.stet
  may listen on ($HOST or 127.0.0.1):($PORT or 8080)
  may read $BACKUP_SENT
  // `including` lets an operator link a subfolder to another disk, which they name in MORE_DATA.
  may edit ($DATA or data) including $MORE_DATA
  // A change that skipped the proofs could leave rows that a report's proof doesn't allow for.
  nobody may use saved_state.Tx.skip_proof
  // The store's pager takes a damaged cursor for the first page, and src/paging refuses it.
  only src/paging may use store.Iter.page
  // Only a band's name, which is short and plain, may go in an error's message.
  only src/setting_routes may use error.any_text
