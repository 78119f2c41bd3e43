/* The chart's colors follow a paper chart's: buff land, blue shallows and pale deep water. */
:root {
  --font-heading: "Iowan Old Style", Charter, Georgia, serif;
  --radius: 10px;

  --paper: light-dark(#f6f3ea, #0c161d);
  --navy: #10324a;
  --ink: light-dark(#16364b, #dcebf3);
  --water: light-dark(#f1f9fb, #0e2230);
  --shallow: light-dark(#a5d2e6, #1d506c);
  --land: light-dark(#efdfae, #3d3b2a);
  --coast: light-dark(#8c7a48, #9b9164);
  --sailing: light-dark(#12917f, #45cdb8);
  --route: light-dark(#5b3fa8, #c3adff);
  --hazard: light-dark(#c62828, #ff7b72);
  --caution: light-dark(#b36200, #ffc04d);
  --current: light-dark(#1b7fc2, #6fc1f7);
  --meeting: light-dark(#d98b00, #ffc04d);
  --buoy: #ff8a1f;
}

.boat-0 { --boat: light-dark(#1d5fd0, #74a9ff) }
.boat-1 { --boat: light-dark(#b4237a, #ff86c8) }
.boat-2 { --boat: light-dark(#28772b, #7fd77f) }
.boat-3 { --boat: light-dark(#96590a, #edb65a) }
.boat-4 { --boat: light-dark(#6a3fc4, #b79bff) }
.boat-5 { --boat: light-dark(#00788c, #5fd6e8) }
.boat-6 { --boat: light-dark(#4d5a66, #b9c5cf) }
.boat-7 { --boat: light-dark(#6f7400, #d3d95a) }
