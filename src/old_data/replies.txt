report {"lead_time":{"measured":{"count":1,"median_seconds":10800,"p90_seconds":10800,"max_seconds":10800},"unknown":0,"misdated":1,"stages_unknown":0,"releases_unknown":0},"stages":[{"environment":"production","wait":{"count":1,"median_seconds":10800,"p90_seconds":10800,"max_seconds":10800},"skipped":0}],"releases":{"total":3,"failed":1,"failed_share":0.3333333333333333,"failed_to_deploy":0,"rolled_back":1,"caused_incident":0},"recovery":{"recovered":{"count":1,"median_seconds":0,"p90_seconds":0,"max_seconds":0},"ongoing":1},"not_live":{"waiting":0,"unknown":0,"oldest_waiting_since":null}}
waiting {"total":0,"changes":[]}
failures {"total":2,"failures":[{"kind":"incident","incident":"i0","deployment":null,"started_at":"1970-01-01T00:00:00.000Z","recovered_at":null,"recovery_seconds":null},{"kind":"rollback","incident":null,"deployment":"d00","started_at":"1970-01-01T00:00:00.000Z","recovered_at":"1970-01-01T00:00:00.000Z","recovery_seconds":0}]}
deployments {"deployments":[{"id":"d1","environment":"production","commit":"b","status":"succeeded","finished_at":"2026-03-02T14:00:00.000Z"},{"id":"d00","environment":"production","commit":"a","status":"succeeded","finished_at":"1970-01-01T00:00:00.000Z"},{"id":"d0","environment":"production","commit":"a","status":"succeeded","finished_at":"1970-01-01T00:00:00.000Z"}],"next":null}
missing-commits {"total":0,"ids":[]}
commits/a {"id":"a","title":"","committed_at":"2026-03-02T09:00:00.000Z","status":"live","was_removed":false,"live_in":["production"],"lead_time":{"status":"misdated"}}
commits/b {"id":"b","title":"","committed_at":"2026-03-02T11:00:00.000Z","status":"live","was_removed":false,"live_in":["production"],"lead_time":{"status":"measured","deployment":"d1","seconds":10800,"stages":[{"environment":"production","seconds":10800}]}}
deployments/d0 {"deployment":{"id":"d0","environment":"production","commit":"a","status":"succeeded","finished_at":"1970-01-01T00:00:00.000Z"},"ancestry":"known","introduced":["a"],"possibly_introduced":[],"missing_commits":[]}
deployments/d1 {"deployment":{"id":"d1","environment":"production","commit":"b","status":"succeeded","finished_at":"2026-03-02T14:00:00.000Z"},"ancestry":"known","introduced":["b"],"possibly_introduced":[],"missing_commits":[]}
