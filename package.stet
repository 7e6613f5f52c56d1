stet 55 sha384:26ddffcae810c9e652173bd82c143449b901fbec22662ef3d37be99e9c436ea6b13803723d2f2c6d0cbd96cded67af8a

// All that this program may access. If its code needs more, stet check says what to add.
limits src/main.stet
  may listen on ($HOST or 127.0.0.1):($PORT or 8080)
  may read $BACKUP_SENT
  // `including` lets an operator link a subfolder to another disk, which they name in MORE_DATA.
  may edit ($DATA or data) including $MORE_DATA
  nobody may use saved_state.Tx.skip_proof
  only src/accounts may use members.allowed_by_app, members.set_role

  // These reach a hidden condition, or a machine's fate, so a route can't try them on a copy.
  only src/workshop may use src/stock.stet, src/exercise.Lot.take_next, src/shipment.Shipment.settle
  only src/syllabus may use src/exercise.Lot.with_faults
  only src/saving, src/audit may use src/workshop.Workshop.finish_job
  only src/saving may use src/workshop.Workshop.settle
  only src/passing_time may use src/saving.finish_next_job, src/saving.settle
  only src/state may use src/shipment.Shipment.settles_at, src/audit.stet
  only src/audit may use src/shipment.Shipment.is_same_at_any_pace
  only src/state, src/workshop may use src/shipment.Shipment.goes_on_from
  only src/state, src/saving may use src/workshop.Workshop.goes_on_from
