stet 55 sha384:26ddffcae810c9e652173bd82c143449b901fbec22662ef3d37be99e9c436ea6b13803723d2f2c6d0cbd96cded67af8a

// The first operand is the store, and the second is the folder to back up.
limits src/main.stet
  may edit $1, $--to
  may read $2
  only src/retention may use src/store.Store.remove_backups, src/store.Store.remove_contents
