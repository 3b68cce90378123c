stet 55 sha384:26ddffcae810c9e652173bd82c143449b901fbec22662ef3d37be99e9c436ea6b13803723d2f2c6d0cbd96cded67af8a

// All that this program may access. If its code needs more, stet check says what to add.
limits src/main.stet
  may listen on ($HOST or 127.0.0.1):($PORT or 8080)
  may read $BACKUP_SENT
  // `including` lets an operator link a subfolder to another disk, which they name in MORE_DATA.
  may edit ($DATA or data) including $MORE_DATA
  // A grid holds the hidden breaks, so a route may only ask it what the board or the debrief shows.
  only src/game may use src/grid.stet except src/grid.Grid.new, src/grid.Grid.finding, src/grid.Grid.found_breaks, src/grid.Grid.is_restored, src/grid.Grid.unrepaired_breaks, src/grid.Grid.count_nearby_breaks, src/grid.Grid.close
  only src/game, src/secrecy may use src/grid.Grid.close
  // These two give away breaks that no patrol has found.
  only src/trainer may use src/grid.Grid.unrepaired_breaks
  only src/switchboard may use src/grid.Grid.count_nearby_breaks
  // A route that plays a drill has to take its turn. The others add or delete a drill or a seat, or
  // upgrade old drills before any route is served.
  only src/turns, test/run, test/job_limit, deps/server may use Clock.now
  only src/turns, src/drills, src/players, src/state, deps/server may use saved_state.Database.write, saved_state.Database.change
  only src/orders, src/trainer may use src/state.State.change_drill
  only src/main may use src/state.finish_upgrades
  only src/state may use src/drill.Drill.finish_upgrade
  only src/drill may use src/game.Game.played_by_old_rule
  // A name is only a label here, and no address is ever confirmed, so `by_name` would miss members.
  nobody may use members.Members.by_name
  nobody may use saved_state.Tx.skip_proof
