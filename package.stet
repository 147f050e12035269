stet 55 sha384:26ddffcae810c9e652173bd82c143449b901fbec22662ef3d37be99e9c436ea6b13803723d2f2c6d0cbd96cded67af8a

// All that this program may access. If its code needs more, stet check says what to add.
limits src/main.stet
  may listen on ($HOST or 127.0.0.1):($PORT or 8080)
  may read $BACKUP_SENT
  // `including` lets an operator link a subfolder to another disk, which they name in MORE_DATA.
  may edit ($DATA or data) including $MORE_DATA

  // A report's intervals can only be read by way of a researcher's or a producer's question.
  only src/diaries may use src/viewing.Report.viewing
  only src/measuring may use src/diaries.stet
  only src/producers, src/promises, src/research may use src/measuring.measure
  only src/weeks may use src/measuring.measure_sample
  only src/promises, src/research may use src/weeks.measure
  only src/promises may use src/producers.summary_for

  // The store may cut off a long read, and src/questions then starts it again. The others here only
  // read a page of a list.
  only src/questions may use store.read_state
  only src/api_keys, src/homes, src/meters, src/programs may use saved_state.Database.read

  // So every figure is made where it's withheld.
  only src/results, src/weekly_results may use src/estimates.reach, src/estimates.average
  only src/results may use src/estimates.estimate
  only src/weekly_results may use src/weekly_means.mean_reach
  only src/weekly_means may use src/estimates.weigh_reached

  // A change that skipped its proof would leave a hole in those of `State.rules`.
  nobody may use saved_state.Tx.skip_proof

  // Each route has to say which roles may call it, by one of the checks in src/access.stet.
  nobody may use http.SignedIn.admit, http.Anyone.admit, http.IfSignedIn.admit
