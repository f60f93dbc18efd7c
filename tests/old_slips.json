{"design":{"groups":["a","b"],"traits":[{"name":"site","levels":["north","south"],"weight":1}],"bias":0.800000,"measure":"variance","run_in":20},"entries":[{"amended":{"design":{"groups":["a","b","c"],"traits":[{"name":"site","levels":["north","south"],"weight":1}],"bias":0.800000,"measure":"variance","run_in":20},"begins_stage":true}},{"assigned":{"subject":"s1 ","traits":{"site":"north"},"odds":[{"group":"a","score":"2","tickets":1},{"group":"b","score":"2","tickets":1},{"group":"c","score":"2","tickets":1}],"draw":0.100000000000000,"group":"a"}},{"assigned":{"subject":"","traits":{"site":"north"},"odds":[{"group":"a","score":"8","tickets":400000},{"group":"b","score":"2","tickets":1800000},{"group":"c","score":"2","tickets":1800000}],"draw":0.300000000000000,"group":"b"}}]}
