stet 55 sha384:26ddffcae810c9e652173bd82c143449b901fbec22662ef3d37be99e9c436ea6b13803723d2f2c6d0cbd96cded67af8a

// All that this program may access. If its code needs more, stet check says what to add.
limits src/main.stet
  may listen on ($HOST or 127.0.0.1):($PORT or 8080)
  may read $BACKUP_SENT
  // `including` lets an operator link a subfolder to another disk, which they name in MORE_DATA.
  may edit ($DATA or data) including $MORE_DATA
  // So that every change is covered by the proofs of the rules in src/state.stet.
  nobody may use saved_state.Tx.skip_proof
  // So that a handler can't save or delete a route without going through src/catalog.stet's claims.
  only src/catalog may use src/state.State.routes_to_edit
  only src/accounts may use src/state.State.remove_member
  // So that a handler can't read someone's route the way that an index does.
  only src/state may use private_rows.Private.read_for_index
  // So that a handler can't make an account in a way that src/main.stet's claims don't cover.
  nobody may use members.sign_up, members.sign_up_with_identity, members.sign_up_as_guest
  nobody may use members.add_account, members.add_admin_from_env, members.add_admin_from_env_with
  // So that a handler can't change a password without asking for the current one.
  nobody may use members.set_password
