{"flights":[
{"number":101,"from":"SFO","to":"DEN","scheduled":390,"duration":150,"passengers":152,"aircraft":"N71LK","crew":"Okafor"},
{"number":102,"from":"DEN","to":"DFW","scheduled":595,"duration":110,"passengers":148,"aircraft":"N71LK","crew":"Lindqvist"},
{"number":103,"from":"DFW","to":"ATL","scheduled":770,"duration":120,"passengers":139,"aircraft":"N71LK","crew":"Lindqvist"},
{"number":104,"from":"ATL","to":"MIA","scheduled":965,"duration":110,"passengers":155,"aircraft":"N71LK","crew":"Baptiste"},
{"number":105,"from":"MIA","to":"ATL","scheduled":1170,"duration":115,"passengers":131,"aircraft":"N71LK","crew":"Baptiste"},
{"number":201,"from":"SFO","to":"SEA","scheduled":420,"duration":120,"passengers":144,"aircraft":"N72LK","crew":"Tanaka"},
{"number":202,"from":"SEA","to":"SLC","scheduled":595,"duration":120,"passengers":127,"aircraft":"N72LK","crew":"Tanaka"},
{"number":203,"from":"SLC","to":"DEN","scheduled":770,"duration":85,"passengers":118,"aircraft":"N72LK","crew":"Tanaka"},
{"number":204,"from":"DEN","to":"PHX","scheduled":925,"duration":110,"passengers":124,"aircraft":"N72LK","crew":"Reyes"},
{"number":205,"from":"PHX","to":"SFO","scheduled":1125,"duration":125,"passengers":129,"aircraft":"N72LK","crew":"Reyes"},
{"number":301,"from":"PHX","to":"DEN","scheduled":405,"duration":110,"passengers":133,"aircraft":"N73LK","crew":"Lindqvist"},
{"number":302,"from":"DEN","to":"MSP","scheduled":600,"duration":115,"passengers":141,"aircraft":"N73LK","crew":"Okafor"},
{"number":303,"from":"MSP","to":"ORD","scheduled":765,"duration":85,"passengers":150,"aircraft":"N73LK","crew":"Okafor"},
{"number":304,"from":"ORD","to":"DEN","scheduled":930,"duration":150,"passengers":157,"aircraft":"N73LK","crew":"Novak"},
{"number":305,"from":"DEN","to":"LAX","scheduled":1180,"duration":145,"passengers":146,"aircraft":"N73LK","crew":"Novak"},
{"number":401,"from":"BOS","to":"ORD","scheduled":450,"duration":160,"passengers":117,"aircraft":"N74LK","crew":"Haddad"},
{"number":402,"from":"ORD","to":"STL","scheduled":660,"duration":70,"passengers":96,"aircraft":"N74LK","crew":"Haddad"},
{"number":403,"from":"STL","to":"ORD","scheduled":775,"duration":70,"passengers":104,"aircraft":"N74LK","crew":"Haddad"},
{"number":404,"from":"ORD","to":"JFK","scheduled":895,"duration":140,"passengers":126,"aircraft":"N74LK","crew":"Whitfield"},
{"number":405,"from":"JFK","to":"BOS","scheduled":1080,"duration":75,"passengers":122,"aircraft":"N74LK","crew":"Moreau"},
{"number":406,"from":"BOS","to":"DCA","scheduled":1200,"duration":95,"passengers":109,"aircraft":"N74LK","crew":"Moreau"},
{"number":501,"from":"ATL","to":"MCO","scheduled":495,"duration":85,"passengers":158,"aircraft":"N75LK","crew":"Baptiste"},
{"number":502,"from":"MCO","to":"ATL","scheduled":640,"duration":90,"passengers":149,"aircraft":"N75LK","crew":"Baptiste"},
{"number":503,"from":"ATL","to":"JFK","scheduled":900,"duration":135,"passengers":136,"aircraft":"N75LK","crew":"Moreau"},
{"number":504,"from":"JFK","to":"MIA","scheduled":1135,"duration":185,"passengers":121,"aircraft":"N75LK","crew":"Whitfield"},
{"number":601,"from":"BOS","to":"DCA","scheduled":480,"duration":95,"passengers":71,"aircraft":"N76LK","crew":"Singh"},
{"number":602,"from":"DCA","to":"BOS","scheduled":620,"duration":90,"passengers":64,"aircraft":"N76LK","crew":"Singh"},
{"number":603,"from":"BOS","to":"JFK","scheduled":930,"duration":75,"passengers":69,"aircraft":"N76LK","crew":"Castillo"},
{"number":604,"from":"JFK","to":"DCA","scheduled":1125,"duration":80,"passengers":73,"aircraft":"N76LK","crew":"Castillo"},
{"number":701,"from":"DTW","to":"ORD","scheduled":750,"duration":75,"passengers":58,"aircraft":"N77LK","crew":"Amari"},
{"number":702,"from":"ORD","to":"BOS","scheduled":900,"duration":135,"passengers":74,"aircraft":"N77LK","crew":"Amari"},
{"number":703,"from":"BOS","to":"YUL","scheduled":1195,"duration":80,"passengers":62,"aircraft":"N77LK","crew":"Amari"},
{"number":801,"from":"DFW","to":"IAH","scheduled":450,"duration":70,"passengers":101,"aircraft":"N78LK","crew":"Dunne"},
{"number":802,"from":"IAH","to":"DFW","scheduled":565,"duration":70,"passengers":112,"aircraft":"N78LK","crew":"Dunne"},
{"number":803,"from":"DFW","to":"DEN","scheduled":710,"duration":120,"passengers":125,"aircraft":"N78LK","crew":"Dunne"},
{"number":804,"from":"DEN","to":"LAS","scheduled":885,"duration":115,"passengers":119,"aircraft":"N78LK","crew":"Petrov"},
{"number":805,"from":"LAS","to":"DEN","scheduled":1080,"duration":110,"passengers":108,"aircraft":"N78LK","crew":"Petrov"}
],"aircraft":[
{"tail":"N71LK","base":"SFO","seats":160,"range":330,"turnaround":40},
{"tail":"N72LK","base":"SFO","seats":160,"range":330,"turnaround":40},
{"tail":"N73LK","base":"PHX","seats":160,"range":330,"turnaround":40},
{"tail":"N74LK","base":"BOS","seats":130,"range":240,"turnaround":35},
{"tail":"N75LK","base":"ATL","seats":160,"range":330,"turnaround":40},
{"tail":"N76LK","base":"BOS","seats":76,"range":150,"turnaround":30},
{"tail":"N77LK","base":"DTW","seats":76,"range":150,"turnaround":30},
{"tail":"N78LK","base":"DFW","seats":130,"range":240,"turnaround":40},
{"tail":"N79LK","base":"DEN","seats":130,"range":240,"turnaround":35}
],"crews":[
{"name":"Okafor","changeover":35,"start":390,"end":1230},
{"name":"Lindqvist","changeover":35,"start":405,"end":1245},
{"name":"Baptiste","changeover":35,"start":495,"end":1335},
{"name":"Tanaka","changeover":35,"start":420,"end":1260},
{"name":"Reyes","changeover":35,"start":925,"end":1765},
{"name":"Novak","changeover":35,"start":930,"end":1770},
{"name":"Haddad","changeover":35,"start":450,"end":1290},
{"name":"Whitfield","changeover":35,"start":895,"end":1735},
{"name":"Moreau","changeover":35,"start":900,"end":1740},
{"name":"Singh","changeover":35,"start":480,"end":1320},
{"name":"Castillo","changeover":35,"start":930,"end":1770},
{"name":"Amari","changeover":35,"start":750,"end":1320},
{"name":"Dunne","changeover":35,"start":450,"end":1290},
{"name":"Petrov","changeover":35,"start":885,"end":1725},
{"name":"Ito","changeover":35,"base":"BOS","start":1200,"end":1680}
],"connections":[
{"inbound":101,"outbound":302,"passengers":9,"transfer":30,"is_held":false},
{"inbound":203,"outbound":804,"passengers":7,"transfer":30,"is_held":false},
{"inbound":303,"outbound":404,"passengers":23,"transfer":35,"is_held":true},
{"inbound":303,"outbound":702,"passengers":6,"transfer":35,"is_held":false},
{"inbound":803,"outbound":204,"passengers":18,"transfer":35,"is_held":true},
{"inbound":404,"outbound":405,"passengers":4,"transfer":25,"is_held":false},
{"inbound":404,"outbound":504,"passengers":8,"transfer":30,"is_held":false},
{"inbound":405,"outbound":703,"passengers":14,"transfer":30,"is_held":true}
],"disruptions":[
{"name":"Fog in San Francisco","kind":"fog","flights":[101,201],"until":510},
{"name":"Oil leak in Dallas","kind":"repair","flights":[],"grounding":{"tail":"N78LK","start":635},"until":800}
]}
