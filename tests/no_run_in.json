{"design":{"groups":["a","b"],"traits":[{"name":"site","levels":["north","south"],"weight":1}],"bias":0.800000,"measure":"variance"},"entries":[{"assigned":{"subject":"s1","traits":{"site":"north"},"odds":[{"group":"a","score":"1","tickets":1},{"group":"b","score":"1","tickets":1}],"draw":0.100000000000000,"group":"a"}},{"assigned":{"subject":"s2","traits":{"site":"north"},"odds":[{"group":"a","score":"4","tickets":200000},{"group":"b","score":"0","tickets":800000}],"draw":0.300000000000000,"group":"b"}}]}
