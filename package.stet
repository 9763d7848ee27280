stet 55 sha384:26ddffcae810c9e652173bd82c143449b901fbec22662ef3d37be99e9c436ea6b13803723d2f2c6d0cbd96cded67af8a

// All that this program may access. If its code needs more, stet check says what to add.
limits src/main.stet
  may listen on ($HOST or 127.0.0.1):($PORT or 8080)
  may read $BACKUP_SENT
  // `including` lets an operator link a subfolder to another disk, which they name in MORE_DATA.
  may edit ($DATA or data) including $MORE_DATA
  // That module keeps the operator's list of docks in step with their keys.
  only src/docks may use server/api_keys except api_keys.list
  // So no route can give anyone a role, or let a former operator back in.
  only src/operator may use members.allowed_by_app, members.add_admin_from_env_with
  nobody may use members.add_admin_from_env, members.set_role, members.enable
  nobody may use saved_state.Tx.skip_proof
