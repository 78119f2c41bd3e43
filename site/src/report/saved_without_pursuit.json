{"weather":{"wind_from":350,"wind_knots":9,"current_toward":80,"current_knots":0.3},"buoys":[{"id":0,"at":{"x":540,"y":540}},{"id":1,"at":{"x":480,"y":200}},{"id":2,"at":{"x":235,"y":420}}],"boats":[{"id":0,"sailor":"Dana","model":"Hansa 303","polar":{"closest_angle":50,"close_hauled":2.3,"beam_reach":3.2,"broad_reach":3.1,"run":2.6},"turn_seconds":12,"limit_minutes":60,"is_racing":true},{"id":1,"sailor":"Marcus","model":"Hansa Liberty","polar":{"closest_angle":47,"close_hauled":2.8,"beam_reach":3.9,"broad_reach":3.7,"run":3.1},"turn_seconds":10,"limit_minutes":45,"is_racing":true},{"id":2,"sailor":"Priya","model":"Martin 16","polar":{"closest_angle":43,"close_hauled":3.4,"beam_reach":4.6,"broad_reach":4.4,"run":3.7},"turn_seconds":10,"limit_minutes":60,"is_racing":true},{"id":3,"sailor":"Tom","model":"Challenger","polar":{"closest_angle":53,"close_hauled":3.6,"beam_reach":6.0,"broad_reach":5.8,"run":3.6},"turn_seconds":20,"limit_minutes":75,"is_racing":true}],"allowance":{"waiting_minutes":3,"margin_percent":15},"safety_boat":{"station":{"x":400,"y":400},"range":400,"knots":12},"bay":{"shore":[{"x":150,"y":700},{"x":135,"y":615},{"x":70,"y":545},{"x":60,"y":430},{"x":95,"y":320},{"x":65,"y":205},{"x":120,"y":95},{"x":250,"y":50},{"x":385,"y":75},{"x":505,"y":38},{"x":650,"y":62},{"x":735,"y":140},{"x":785,"y":225},{"x":885,"y":265},{"x":940,"y":350},{"x":910,"y":450},{"x":945,"y":535},{"x":1000,"y":580},{"x":1000,"y":700}],"shoals":[{"id":0,"name":"Heron Bank","corners":[{"x":160,"y":175},{"x":235,"y":125},{"x":195,"y":205}],"reach":28},{"id":1,"name":"The Knuckle","corners":[{"x":770,"y":420},{"x":805,"y":400},{"x":795,"y":455}],"reach":32},{"id":2,"name":"Mussel Bar","corners":[{"x":245,"y":625},{"x":320,"y":622},{"x":385,"y":655}],"reach":22}],"jetty":{"x":66,"y":480}},"wind_limit":15,"waypoints":[{"x":126,"y":488}]}
